// Keeps account of the sharing limits while courses are placed one at a time. The search, the
// filling of longer options and the reading of decisions all ask it what a placement would cost.
//
// In every function here, `holders` are the pools in which the course counts already.
import ./assignment { limit_use, use_of }
import ./catalog { Course, CourseId }
import ./degree { Degree, Placement, RequirementId, Sharing }

// For each sharing rule, how much of its limit is used, which is 0 if it has none.
pub type Ledger { pub readonly used: List<Int> }

// The terms on which a course may count in one more pool.
pub type Terms =
  | free     // no limit has a say
  | charged  // it counts against a limit that has room for it
  | refused  // no rule allows it, or a limit has no room

// `courses` has each course of the placements once, and may have others.
pub fn Ledger.new(degree: Degree, courses: [CourseId], placements: [Placement]) -> Ledger {
  claim result.used.size == degree.sharing.size
  claim every index, rule in degree.sharing {
    result.used[index] == courses.sum(course => use_of(degree, rule, placements, course))
  }

  Ledger { used: degree.sharing.map(rule => limit_use(degree, rule, courses, placements).size) }
}

// Returns how much of the rule's limit the course would use by going in `pool` too. A course is
// charged just once, when it first counts on both of the rule's sides, so otherwise this is none.
pub fn charge(
  rule: Sharing,
  course: Course,
  holders: [RequirementId],
  pool: RequirementId,
) -> Size? {
  limit = try rule.limit
  if not holders.any(holder => rule.covers(holder, pool)) { return none }
  if holders.any(a => holders.any(b => rule.covers(a, b))) { return none }
  limit.unit.worth(course)
}

pub fn Ledger.terms(
  self,
  degree: Degree,
  course: CourseId,
  holders: [RequirementId],
  pool: RequirementId,
) -> Terms {
  if holders.is_empty() { return :free }
  if not holders.all(holder => degree.allows_sharing(holder, pool)) { return :refused }
  var terms = Terms.free
  for index, rule in degree.sharing {
    limit = rule.limit else continue
    cost = charge(rule, degree.course(course), holders, pool) else continue
    if @used[index] + cost > limit.size { return :refused }
    terms = :charged
  }

  terms
}

// Records that the course now counts in `pool` too.
pub fn Ledger.add(
  edit self,
  degree: Degree,
  course: CourseId,
  holders: [RequirementId],
  pool: RequirementId,
) {
  for index, rule in degree.sharing {
    if charge(rule, degree.course(course), holders, pool) is some(cost) { @used[index] += cost }
  }
}

// Undoes an `add` that had the same arguments.
pub fn Ledger.remove(
  edit self,
  degree: Degree,
  course: CourseId,
  holders: [RequirementId],
  pool: RequirementId,
) {
  for index, rule in degree.sharing {
    if charge(rule, degree.course(course), holders, pool) is some(cost) { @used[index] -= cost }
  }
}
