// Counts courses toward the options that are further off. The search gives those nothing, since
// that can't bring the degree closer, but a student compares options by what each still needs.
import ./assignment { Assignment, Placement, limits_used, pools_of }
import ./catalog { CourseId }
import ./choices
import ./degree { Degree, Pool, RequirementId }
import ./free_courses { may_also_count }
import ./plan { Plan }

type Filler {
  degree: read Degree,
  plan: read Plan,
  closest: read Assignment,
  is_set_aside: List<Bool>,
  placements: List<Placement>,
  limits_used: List<Int>,  // one for each sharing rule
}

// Returns the placements of `closest`, and then those that fill the options that it shows in full.
pub fn fill(degree: Degree, plan: Plan, closest: Assignment) -> List<Placement> {
  // No course leaves a place where it counts.
  claim every placed in closest.placements { result.has(placed) }

  var filler = Filler {
    degree,
    plan,
    closest,
    is_set_aside: choices.set_aside(degree, closest, closest),
    placements: closest.placements,
    limits_used: limits_used(degree, plan, closest.placements),
  }

  _ = filler.fill(degree.root())
  take filler.placements
}

// Returns whether the requirement ends up met.
fn Filler.fill(edit self, id: RequirementId) -> Bool {
  claim every placed in old @placements { @placements.has(placed) }

  if @closest.is_met[id] or @is_set_aside[id] { return @closest.is_met[id] }
  match @degree.requirements[id].demand {
    :pool(pool) => @fill_pool(id, pool)
    :group(group) => {
      var missing = group.needed
      for part in group.parts {
        if missing > 0 and @fill(part) { missing -= 1 }
      }

      missing == 0
    }
  }
}

fn Filler.fill_pool(edit self, id: RequirementId, pool: Pool) -> Bool {
  // The search's courses keep their roles.
  fixed = Set.of(@placements.filter(placed => placed.pool == id).map(placed => placed.counts_as))
  var missing = pool.need.size - @closest.amounts[id], cast = Map<CourseId, CourseId>()
  for course in @plan.earned {
    worth = pool.need.unit.worth(@degree.course(course))
    if missing <= 0 or worth == 0 or pool.roles_for(course).is_empty() { continue }
    holders = pools_of(@placements, course)
    if not may_also_count(@degree, @limits_used, course, holders, id) { continue }
    var tried = copy fixed
    if not find_role(pool, course, edit cast, edit tried) { continue }
    missing -= worth
    for index, rule in @degree.sharing {
      @limits_used[index] += rule.charge(@degree.course(course), holders, id)
    }
  }

  for counts_as, course in cast { @placements.push(Placement { course, pool: id, counts_as }) }
  missing <= 0
}

// `cast` has the course that fills each role. A substitute that could stand in for several courses
// switches to another of them, if that makes room for this one.
fn find_role(
  pool: Pool,
  course: CourseId,
  edit cast: Map<CourseId, CourseId>,
  edit tried: Set<CourseId>,
) -> Bool {
  for role in pool.roles_for(course).sorted_by(role => cast.has(role)) {
    if not tried.add(role) { continue }
    if not cast.has(role) or find_role(pool, cast[role], edit cast, edit tried) {
      cast[role] = course
      return true
    }
  }

  false
}
