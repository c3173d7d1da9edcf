// Tells which requirements can still be finished. A count, a total or a list of courses is within
// reach if the courses assigned to it, and all that the student hasn't passed, could meet it. Each
// is judged by itself, as if nothing else wanted those courses or used up a limit.
import ./casting { Roles, find_role }
import ./catalog { CourseId }
import ./degree { Amount, Degree, Placement, RequirementId }

// A count, a total or a list that the courses still to come can't meet alone.
type Prospect {
  need: Amount,
  contenders: Roles,  // those of the courses that a substitution names, which compete for places
  future_contenders: List<CourseId>,
  future_worth: Int,      // of the other courses to come, which each have a place to themselves
  limits: List<Amount>?,  // on courses that fill several lines, or none if no course may
}

pub type Reach {
  passed: Set<CourseId> = Set(),
  prospects: Map<RequirementId, Prospect> = Map(),       // anything else is always within reach
  judged_in: Map<RequirementId, RequirementId> = Map(),  // the prospect that each pool is part of
}

// Returns a Reach that has everything within it.
pub fn Reach.ignored() -> Reach { Reach {} }

pub fn Reach.new(degree: Degree, passed: [CourseId]) -> Reach {
  var reach = Reach { passed: Set.of(passed) }
  is_met_by_waivers = degree.met_by_waivers()
  for id, requirement in degree.requirements {
    if is_met_by_waivers[id] or not requirement.takes_courses() { continue }
    match requirement.demand {
      :pool(pool) if not requirement.is_line() =>
        reach.add_prospect(degree, id, [id], pool.need.size)
      :lines(list) => {
        lines = list.parts.filter(line => not is_met_by_waivers[line])
        waived = list.parts.size - lines.size
        reach.add_prospect(degree, id, lines, list.needed - waived)
      }
      // A line is judged with its list, and a group by its parts.
      :pool(_) | :group(_) => {}
    }
  }

  reach
}

// Notes that the requirement needs `size` from these pools, unless the courses to come are enough.
fn Reach.add_prospect(
  edit self,
  degree: Degree,
  id: RequirementId,
  pools: [RequirementId],
  size: Size,
) {
  prospect = Prospect.new(degree, @passed, pools, size)
  if prospect.gap(degree, []) == 0 { return }
  @prospects[id] = prospect
  for pool in pools { @judged_in[pool] = id }
}

// Returns, for each requirement, whether these placements keep it within reach.
pub fn Reach.of_each(self, degree: Degree, placements: [Placement]) -> List<Bool> {
  var assigned = List.filled(degree.requirements.size, List<CourseId>())
  for placed in placements {
    if @prospect_of(placed) is some(id) { assigned[id].push(placed.course) }
  }

  var is_within = List<Bool>()
  for id, requirement in degree.requirements {
    is_within.push(
      if requirement.demand is :group(group) {
        group.score(degree.requirements, is_within) >= group.needed
      } else {
        @gap(degree, id, assigned[id]) == 0
      }
    )
  }

  is_within
}

// Returns the requirement that the placement could bring within reach. A course that isn't passed
// is counted on already, wherever it's placed.
pub fn Reach.prospect_of(self, placed: Placement) -> RequirementId? {
  if @passed.has(placed.course) { @judged_in.get(placed.pool) } else { none }
}

// Returns how far the requirement is from being within reach, with these passed courses in it.
pub fn Reach.gap(self, degree: Degree, id: RequirementId, assigned: [CourseId]) -> Int {
  prospect = @prospects.get(id) else return 0
  prospect.gap(degree, assigned)
}

// Returns whether what the course does for this prospect depends on which other courses are in it.
pub fn Reach.is_contender(self, id: RequirementId, course: CourseId) -> Bool {
  @prospects[id].contenders.has(course)
}

fn Prospect.new(
  degree: Degree,
  passed: Set<CourseId>,
  pools: [RequirementId],
  size: Size,
) -> Prospect {
  unit = degree.pool(pools[0]).need.unit
  accepted = Set.of(pools.flat_map(id => degree.pool(id).accepted.keys()))
  var contenders = Roles()
  for each in pools.flat_map(id => degree.pool(id).substitutions) {
    // An applied course keeps its own place, so it's in no contest.
    if degree.is_applied(each.course, pools[0]) or degree.is_applied(each.replaces, pools[0]) {
      continue
    }

    for course in [each.course, each.replaces] {
      if not contenders.has(course) {
        contenders[course] = if accepted.has(course) { [course] } else { [] }
      }
    }

    contenders[each.course].push(each.replaces)
  }

  others = accepted.keys().filter(course => not passed.has(course) and not contenders.has(course))
  Prospect {
    need: Amount { unit, size },
    future_contenders: contenders.keys().filter(course => not passed.has(course)),
    future_worth: others.sum(course => unit.worth(degree.course(course))),
    limits: limits_among(degree, pools),
    contenders,
  }
}

// A rule that covers two lines of a list covers them all.
fn limits_among(degree: Degree, lines: [RequirementId]) -> List<Amount>? {
  [a, b, ..] = lines else return none
  if not degree.allows_sharing(a, b) { return none }
  degree.sharing.filter(rule => rule.covers(a, b)).filter_map(rule => rule.limit)
}

// Returns how much would still be missing with these passed courses and all that are to come. A
// course is in `assigned` once for each line that it fills. It's never counted on for more, since
// no course to come could make up for a limit that's spent elsewhere.
fn Prospect.gap(self, degree: Degree, assigned: [CourseId]) -> Int {
  others = assigned.filter(course => not @contenders.has(course))
  missing = @need.size - @future_worth - others.sum(course => @worth(degree, course))
  if missing <= 0 { return 0 }

  var lines_for = Map<CourseId, Int>()
  for course in assigned {
    if @contenders.has(course) { lines_for.increment(course) }
  }

  for course in @future_contenders { lines_for[course] = @contenders[course].size }
  var sharers =
    lines_for.keys().filter(course => lines_for[course] > 1 and @can_share(degree, [course]))
  sharers.sort_by(course => degree.course(course).credits.units)
  max(missing - @most_by_sharing(degree, lines_for, edit sharers, 0), 0)
}

fn Prospect.worth(self, degree: Degree, course: CourseId) -> Int {
  @need.unit.worth(degree.course(course))
}

fn Prospect.can_share(self, degree: Degree, courses: [CourseId]) -> Bool {
  limits = @limits else return false
  limits.all(limit => courses.sum(course => limit.unit.worth(degree.course(course))) <= limit.size)
}

// Returns the most that the courses could add, if the first `kept` of `sharers` fill several lines,
// and so do any of the rest that the limits allow. `sharers` has its smallest courses first.
fn Prospect.most_by_sharing(
  self,
  degree: Degree,
  lines_for: Map<CourseId, Int>,
  edit sharers: List<CourseId>,
  kept: Size,
) -> Int {
  unlimited = @most(degree, lines_for, sharers)
  if kept == sharers.size or @can_share(degree, sharers) { return unlimited }
  var room = 0
  while @can_share(degree, sharers[..kept + room + 1]) { room += 1 }
  least = @most(degree, lines_for, sharers[..kept])
  if room == 0 { return least }

  // With this bound, courses that are all alike aren't tried in every combination.
  gains = sharers[kept..].map(course => lines_for[course] - 1).sorted().last_items(room).sum()
  with_next = @most_by_sharing(degree, lines_for, edit sharers, kept + 1)
  if with_next == min(unlimited, least + gains) { return with_next }
  next = sharers.remove(kept)
  without_next = @most_by_sharing(degree, lines_for, edit sharers, kept)
  sharers.insert(kept, next)
  max(with_next, without_next)
}

// Casting the largest courses first gives the most, since a course that has a role always keeps
// one.
fn Prospect.most(self, degree: Degree, lines_for: Map<CourseId, Int>, shared: [CourseId]) -> Int {
  var cast = Map<CourseId, CourseId>(), total = 0
  for course in lines_for.keys().sorted_by(course => -@worth(degree, course)) {
    for _ in 0..if shared.has(course) { lines_for[course] } else { 1 } {
      var tried = Set<CourseId>()
      if find_role(@contenders, course, edit cast, edit tried) { total += @worth(degree, course) }
    }
  }

  total
}
