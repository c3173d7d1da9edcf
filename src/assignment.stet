// Decides whether a way of placing courses obeys the rules, and which requirements it meets. The
// search only proposes: every report is made from an Assignment, and only `check` makes one.
import ./catalog { CourseId }
import ./degree { Degree, Group, Placement, RequirementId, Sharing, Substitution }
import ./plan { Attempt, Plan }

// `amounts` and `is_met` have an item for each requirement.
pub type Assignment {
  pub readonly placements: List<Placement>,
  // the courses or credits in a pool, or a group's score
  pub readonly amounts: List<Int>,
  pub readonly is_met: List<Bool>,
}

// Each course is one that the student earns, and is in a pool that accepts it, lets it substitute
// or has it applied. What's waived or ruled out takes none.
pub spec fn all_belong(degree: Degree, plan: Plan, placements: [Placement]) -> Bool {
  every placed in placements {
    plan.earned.has(placed.course)
      and placed.course < degree.catalog.courses.size
      and placed.pool < degree.requirements.size
      and degree.requirements[placed.pool].standing is :usual | :chosen
      and degree.requirements[placed.pool].demand is :pool(pool)
      and ((pool.accepted.has(placed.course) and placed.counts_as == placed.course)
        or degree.applied.has(placed)
        or pool.substitutions.has(Substitution {
          course: placed.course,
          replaces: placed.counts_as,
        }))
  }
}

pub spec fn keeps_applied_courses(degree: Degree, placements: [Placement]) -> Bool {
  every applied in degree.applied { placements.has(applied) }
}

// A pool never counts both a course and its substitute, or two substitutes for one course.
pub spec fn fills_no_place_twice(placements: [Placement]) -> Bool {
  every i, later in placements {
    every earlier in placements[..i] {
      if earlier.pool == later.pool { earlier.counts_as != later.counts_as }
    }
  }
}

// Whether a rule speaks of these two pools, in either order.
spec fn joins(rule: Sharing, a: RequirementId, b: RequirementId) -> Bool {
  a != b and ((rule.left.has(a) and rule.right.has(b)) or (rule.right.has(a) and rule.left.has(b)))
}

// The requirement that a reader sees this pool as part of: a line's list, or else the pool itself.
spec fn seen_as(degree: Degree, id: RequirementId) -> RequirementId {
  if degree.requirements.get(id)?.line_of is some(list) { list } else { id }
}

// Whether two pools are one requirement to the reader, as the lines of `all of A, B` are.
spec fn are_one_requirement(degree: Degree, a: RequirementId, b: RequirementId) -> Bool {
  seen_as(degree, a) == seen_as(degree, b)
}

// Whether this pool, or another line of its requirement, accepts the course as itself. A line
// that's waived isn't an empty place.
spec fn has_own_place(degree: Degree, placed: Placement) -> Bool {
  any id, requirement in degree.requirements {
    are_one_requirement(degree, id, placed.pool)
      and requirement.standing is not :waived
      and requirement.demand is :pool(pool)
      and pool.accepted.has(placed.course)
  }
}

// A course never stands in for another while its own place in that requirement is empty.
pub spec fn leaves_no_own_place_empty(degree: Degree, placements: [Placement]) -> Bool {
  every placed in placements {
    if has_own_place(degree, placed) {
      any other in placements {
        other.counts_as == placed.course and are_one_requirement(degree, other.pool, placed.pool)
      }
    }
  }
}

// Whether the rule is `share within` the very requirement that this pool is seen as.
spec fn is_just_within(degree: Degree, rule: Sharing, id: RequirementId) -> Bool {
  rule.within == seen_as(degree, id)
}

// A course counts twice only in two different pools that some rule joins. If they're lines of one
// requirement, that rule has to name it.
pub spec fn shares_only_as_allowed(degree: Degree, placements: [Placement]) -> Bool {
  every i, later in placements {
    every earlier in placements[..i] {
      if earlier.course == later.course {
        any rule in degree.sharing {
          joins(rule, earlier.pool, later.pool)
            and (not are_one_requirement(degree, earlier.pool, later.pool)
              or is_just_within(degree, rule, earlier.pool))
        }
      }
    }
  }
}

spec fn counts_twice_under(rule: Sharing, placements: [Placement], course: CourseId) -> Bool {
  any a in placements {
    a.course == course
      and any b in placements { b.course == course and joins(rule, a.pool, b.pool) }
  }
}

// How much of the rule's limit one course uses.
pub spec fn use_of(
  degree: Degree,
  rule: Sharing,
  placements: [Placement],
  course: CourseId,
) -> Int {
  limit = rule.limit else return 0
  if not counts_twice_under(rule, placements, course) { return 0 }
  if limit.unit is :courses { 1 } else { hundredths_of(degree, course) }
}

pub spec fn total_use(degree: Degree, plan: Plan, rule: Sharing, placements: [Placement]) -> Int {
  plan.earned.sum(course => use_of(degree, rule, placements, course))
}

// Every limit holds, even where another rule would allow the same sharing.
pub spec fn keeps_limits(degree: Degree, plan: Plan, placements: [Placement]) -> Bool {
  every rule in degree.sharing {
    if rule.limit is some(limit) { limit.size >= total_use(degree, plan, rule, placements) }
  }
}

pub spec fn is_valid(degree: Degree, plan: Plan, placements: [Placement]) -> Bool {
  all_belong(degree, plan, placements)
    and keeps_applied_courses(degree, placements)
    and fills_no_place_twice(placements)
    and leaves_no_own_place_empty(degree, placements)
    and shares_only_as_allowed(degree, placements)
    and keeps_limits(degree, plan, placements)
}

// Whatever the adviser's rules say, no count or total has a course twice, or one that was never
// passed.
pub proof fn nothing_is_earned_unfairly(degree: Degree, plan: Plan, placements: [Placement]) {
  require is_valid(degree, plan, placements)
  claim every i, later in placements {
    every earlier in placements[..i] {
      earlier.pool != later.pool or earlier.course != later.course
    }
  }

  claim every placed in placements {
    plan.attempts.has(Attempt { course: placed.course, outcome: :passed })
  }
}

// No count, total or list shows a course twice, unless the adviser wrote `share within` that list.
pub proof fn no_requirement_counts_a_course_twice(
  degree: Degree,
  plan: Plan,
  placements: [Placement],
  id: RequirementId,
) {
  require is_valid(degree, plan, placements)
  require every rule in degree.sharing { rule.within != id }
  claim every i, later in placements {
    every earlier in placements[..i] {
      if seen_as(degree, earlier.pool) == id and seen_as(degree, later.pool) == id {
        earlier.course != later.course
      }
    }
  }
}

// No other placement would both obey the rules and add to this pool.
pub spec fn has_no_free_course(
  degree: Degree,
  plan: Plan,
  placements: [Placement],
  id: RequirementId,
) -> Bool {
  every extra: Placement {
    if extra.pool == id and is_valid(degree, plan, placements + [extra]) {
      adds_nothing(degree, extra)
    }
  }
}

// A course with no credits is no help to a credit total.
pub spec fn adds_nothing(degree: Degree, placed: Placement) -> Bool {
  degree.requirements.get(placed.pool)?.demand is some(:pool(pool))
    and pool.need.unit is :credits
    and hundredths_of(degree, placed.course) == 0
}

spec fn hundredths_of(degree: Degree, course: CourseId) -> Int {
  if degree.catalog.courses.get(course) is some(found) { found.credits.units } else { 0 }
}

pub spec fn is_chosen(degree: Degree, id: RequirementId) -> Bool {
  degree.requirements.get(id)?.standing is some(:chosen)
}

// Where options are chosen, the others add at most the places that are left.
spec fn score_of(degree: Degree, group: Group, is_met: [Bool]) -> Int {
  chosen = group.parts.count(part => is_chosen(degree, part))
  others = group.parts.count(part => is_met.get(part) == true and not is_chosen(degree, part))
  if chosen == 0 { return others }
  group.parts.count(part => is_met.get(part) == true and is_chosen(degree, part))
    + min(others, group.needed - chosen)
}

// What the placements give a requirement, given which of its parts they meet.
spec fn amount_in(
  degree: Degree,
  placements: [Placement],
  is_met: [Bool],
  id: RequirementId,
) -> Int {
  match degree.requirements.get(id)?.demand {
    none => 0
    some(:lines(group) | :group(group)) => score_of(degree, group, is_met)
    some(:pool(pool)) => match pool.need.unit {
      :courses => placements.count(placed => placed.pool == id)
      :credits => placements.sum(placed => if placed.pool == id {
        hundredths_of(degree, placed.course)
      } else {
        0
      })
    }
  }
}

spec fn meets(degree: Degree, placements: [Placement], is_met: [Bool], id: RequirementId) -> Bool {
  if degree.requirements.get(id)?.standing is some(:waived) { return true }
  amount = amount_in(degree, placements, is_met, id)
  match degree.requirements.get(id)?.demand {
    none => false
    some(:lines(group) | :group(group)) => amount >= group.needed
    some(:pool(pool)) => amount >= pool.need.size
  }
}

// No count or total has a course that it would be met without, unless that course is applied there.
pub spec fn has_no_spare_course(degree: Degree, placements: [Placement]) -> Bool {
  every at, placed in placements {
    degree.applied.has(placed) or not meets(degree, placements.without(at), [], placed.pool)
  }
}

// A requirement is marked if it's waived or the placements meet it, and only then. Its amount is
// what they give it.
pub spec fn is_marked_truly(degree: Degree, assignment: Assignment) -> Bool {
  assignment.is_met.size == degree.requirements.size
    and assignment.amounts.size == degree.requirements.size
    and every id, is_met in assignment.is_met {
      is_met == meets(degree, assignment.placements, assignment.is_met, id)
        and assignment.amounts[id]
          == amount_in(degree, assignment.placements, assignment.is_met, id)
    }
}

// No group is met without an option that's chosen in it, whatever its other options have.
pub proof fn no_chosen_option_is_done_without(
  degree: Degree,
  shown: Assignment,
  id: RequirementId,
) {
  require is_marked_truly(degree, shown)
  require id < shown.is_met.size, shown.is_met[id], not degree.requirements[id].is_waived()
  claim every part in degree.requirements[id].parts() {
    if is_chosen(degree, part) { shown.is_met[part] }
  }
}

// A waiver neither takes a course nor gives an amount to a count or a total.
pub proof fn a_waiver_earns_nothing(
  degree: Degree,
  plan: Plan,
  shown: Assignment,
  id: RequirementId,
) {
  require is_valid(degree, plan, shown.placements), is_marked_truly(degree, shown)
  require id < degree.requirements.size, degree.requirements[id].is_waived()
  claim every placed in shown.placements { placed.pool != id }
  claim if degree.requirements[id].demand is :pool(_) { shown.amounts[id] == 0 }
}

// Returns none if the placements break a rule.
pub fn check(degree: Degree, plan: Plan, placements: [Placement]) -> Assignment? {
  claim (result is not none) == is_valid(degree, plan, placements)
  claim if result is some(checked) {
    checked.placements == placements and is_marked_truly(degree, checked)
  }

  if not placements.all(placed => belongs(degree, plan, placed)) { return none }
  if not degree.applied.all(applied => placements.has(applied)) { return none }
  if not are_compatible(degree, placements) { return none }
  if placements.any(placed => empty_own_place(degree, placements, placed) is not none) {
    return none
  }

  if not degree.sharing.all(rule => is_within_limit(degree, plan, placements, rule)) { return none }
  tally(degree, placements)
}

fn belongs(degree: Degree, plan: Plan, placed: Placement) -> Bool {
  plan.earned.has(placed.course)
    and placed.course < degree.catalog.courses.size
    and placed.pool < degree.requirements.size
    and degree.requirements[placed.pool].takes_courses()
    and degree.requirements[placed.pool].demand is :pool(pool)
    and (pool.roles_for(placed.course).has(placed.counts_as) or degree.applied.has(placed))
}

fn are_compatible(degree: Degree, placements: [Placement]) -> Bool {
  proved require every placed in placements { placed.pool < degree.requirements.size }
  claim result == (fills_no_place_twice(placements) and shares_only_as_allowed(degree, placements))

  for i, later in placements {
    if not placements[..i].all(earlier => can_coexist(degree, earlier, later)) { return false }
  }

  true
}

fn can_coexist(degree: Degree, a: Placement, b: Placement) -> Bool {
  if a.pool == b.pool and a.counts_as == b.counts_as { return false }
  a.course != b.course or degree.allows_sharing(a.pool, b.pool)
}

// Returns the pool with the course's own place, if it stands in for another while that's empty.
pub fn empty_own_place(
  degree: Degree,
  placements: [Placement],
  placed: Placement,
) -> RequirementId? {
  if placed.counts_as == placed.course { return none }
  own = try degree.own_place(placed.pool, placed.course)
  is_filled = placements.any(other => {
    other.counts_as == placed.course and degree.whole_of(other.pool) == degree.whole_of(own)
  })

  if is_filled { none } else { own }
}

fn is_within_limit(degree: Degree, plan: Plan, placements: [Placement], rule: Sharing) -> Bool {
  limit = rule.limit else return true
  limit.size >= limit_use(degree, rule, plan.earned, placements).size
}

// The courses that count against a rule's limit, and how much of it they use together.
pub data LimitUse { courses: List<CourseId> = [], size: Int = 0 }

// Returns what these courses use of the rule's limit, which is nothing if it has none.
pub fn limit_use(
  degree: Degree,
  rule: Sharing,
  courses: [CourseId],
  placements: [Placement],
) -> LimitUse {
  claim result.size == courses.sum(course => use_of(degree, rule, placements, course))

  limit = rule.limit else return LimitUse {}
  shared = courses.filter(course => is_shared(rule, placements, course))
  LimitUse { size: shared.sum(course => limit.unit.worth(degree.course(course))), courses: shared }
}

// Returns whether the course counts on both sides of the rule.
fn is_shared(rule: Sharing, placements: [Placement], course: CourseId) -> Bool {
  claim result == counts_twice_under(rule, placements, course)

  placements.any(a => {
    a.course == course and placements.any(b => b.course == course and rule.covers(a.pool, b.pool))
  })
}

fn tally(degree: Degree, placements: [Placement]) -> Assignment {
  claim result.placements == placements and is_marked_truly(degree, result)

  var amounts = List<Int>(), is_met = List<Bool>()
  for id, requirement in degree.requirements {
    invariant amounts.size == id and is_met.size == id
    invariant every done in 0..id {
      amounts[done] == amount_in(degree, placements, is_met, done)
        and is_met[done] == meets(degree, placements, is_met, done)
    }

    amount = match requirement.demand {
      :lines(group) | :group(group) => group.score(degree.requirements, is_met)
      :pool(pool) => placements.sum(placed => {
        if placed.pool == id { pool.need.unit.worth(degree.course(placed.course)) } else { 0 }
      })
    }

    amounts.push(amount)
    is_met.push(requirement.is_waived() or amount >= requirement.need())
  }

  Assignment { placements: copy placements, amounts, is_met }
}

pub fn Assignment.is_complete(self) -> Bool { @is_met.last() == true }

pub fn pools_of(placements: [Placement], course: CourseId) -> List<RequirementId> {
  placements.filter(placed => placed.course == course).map(placed => placed.pool)
}
