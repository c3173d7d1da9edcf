// Counts courses toward the options that are further off. The search gives those nothing, since
// that can't bring the degree closer, but a student compares options by what each still needs.
import ./assignment { Assignment, pools_of }
import ./casting { find_role }
import ./catalog { CourseId }
import ./choices
import ./degree { Degree, Group, Placement, Pool, RequirementId }
import ./ledger { Ledger }
import ./plan { Plan }
import ./spare_courses

type Filler {
  degree: read Degree,
  plan: read Plan,
  closest: read Assignment,
  is_set_aside: List<Bool>,
  ledger: Ledger,
  added: List<Placement> = [],
}

// Returns the placements of `closest`, and then those that fill the options that it shows in full.
pub fn fill(
  degree: Degree,
  plan: Plan,
  closest: Assignment,
  is_within_reach: [Bool],
) -> List<Placement> {
  // No course leaves a place where it counts.
  claim every placed in closest.placements { result.has(placed) }

  var filler = Filler {
    degree,
    plan,
    closest,
    is_set_aside: choices.set_aside(degree, closest, closest, is_within_reach),
    ledger: Ledger.new(degree, plan.earned, closest.placements),
  }

  _ = filler.fill(degree.root())
  closest.placements + filler.added
}

// Returns whether the requirement ends up met.
fn Filler.fill(edit self, id: RequirementId) -> Bool {
  if @closest.is_met[id] or @is_set_aside[id] { return @closest.is_met[id] }
  match @degree.requirements[id].demand {
    :pool(pool) => @fill_pool(id, pool)
    :lines(list) => @fill_list(id, list)
    :group(group) => @fill_parts(id, group) == 0
  }
}

// Fills the parts in order, until enough are met. Returns how many are still missing.
fn Filler.fill_parts(edit self, id: RequirementId, group: Group) -> Int {
  var missing = group.needed - @closest.amounts[id]
  for part in group.parts {
    if missing > 0 and not @closest.is_met[part] and @fill(part) { missing -= 1 }
  }

  missing
}

fn Filler.fill_list(edit self, id: RequirementId, list: Group) -> Bool {
  var missing = @fill_parts(id, list)

  // Only now is it known which courses have their own lines filled, and so may stand in.
  for line in list.parts {
    var tried = Set<RequirementId>()
    if missing > 0 and @is_empty(line) and @fill_line(line, edit tried) { missing -= 1 }
  }

  missing == 0
}

// Gives an empty line a course that's free, or else one whose own line can then be filled again.
fn Filler.fill_line(edit self, id: RequirementId, edit tried: Set<RequirementId>) -> Bool {
  pool = @degree.pool(id)
  if pool.substitutions.is_empty() { return false }
  if @fill_pool(id, pool) { return true }
  for course in @plan.earned {
    counts_as = pool.roles_for(course).first() else continue
    own = @degree.own_place(id, course) else continue
    as_itself = Placement { course, pool: own, counts_as: course }
    at = @added.find(as_itself) else continue
    if not tried.add(own) { continue }
    @added[at] = Placement { course, pool: id, counts_as }
    if @fill_line(own, edit tried) { return true }
    @added[at] = as_itself
  }

  false
}

fn Filler.fill_pool(edit self, id: RequirementId, pool: Pool) -> Bool {
  // The search's courses keep their roles.
  fixed =
    Set.of(@closest.placements.filter(placed => placed.pool == id).map(placed => placed.counts_as))
  roles = Map.of(@plan.earned, course => (course, pool.roles_for(course)))
  var missing = pool.need.size - @closest.amounts[id], cast = Map<CourseId, CourseId>()
  for course in @plan.earned {
    worth = pool.need.unit.worth(@degree.course(course))
    if missing <= 0 or worth == 0 or roles[course].is_empty() { continue }
    if @degree.own_place(id, course) is some(own) and own != id and @is_empty(own) { continue }
    holders = @holders_of(course)
    if @ledger.terms(@degree, course, holders, id) is :refused { continue }
    var tried = copy fixed
    if not find_role(roles, course, edit cast, edit tried) { continue }
    missing -= worth
    @ledger.add(@degree, course, holders, id)
  }

  var taken = cast.map((counts_as, course) => Placement { course, pool: id, counts_as })
  if missing < 0 { taken = @without_spare_courses(taken) }
  @added += taken
  missing <= 0
}

// Returns those of a total's courses that it needs, and gives back what the rest used of the
// limits.
fn Filler.without_spare_courses(edit self, taken: [Placement]) -> List<Placement> {
  in_order = @plan.earned.filter_map(course => taken.first_where(each => each.course == course))
  needed = spare_courses.let_go(@degree, in_order)
  for spare in taken.filter(each => not needed.any(kept => kept.course == each.course)) {
    @ledger.remove(@degree, spare.course, @holders_of(spare.course), spare.pool)
  }

  needed
}

fn Filler.holders_of(self, course: CourseId) -> List<RequirementId> {
  pools_of(@closest.placements, course) + pools_of(@added, course)
}

fn Filler.is_empty(self, line: RequirementId) -> Bool {
  not @closest.is_met[line] and not @added.any(placed => placed.pool == line)
}
