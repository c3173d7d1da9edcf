// Lays out the search's decisions as one list of steps. The order doesn't change how good the
// answer is. It breaks ties, and it keeps few goals open at once, which keeps the search small.
//
// A goal is what the search fills with courses. That's a pool, except that `2 of A, B, C` is one
// goal, since its lines all weigh the same and it matters only how many are filled. Applied courses
// are in place before the first step.
import ./assignment { pools_of }
import ./catalog { CourseId }
import ./degree { Degree, Placement, RequirementId }

// A place where a course could count, and how much it would add there.
pub data Offer {
  placement: Placement,
  goal: RequirementId,
  worth: Size,
  is_contested: Bool,   // whether a substitution lets two courses compete for this same place
  has_own_place: Bool,  // whether the course stands in here, though this requirement accepts it too

  // The rest depend on the offers that come later, so they're set once the order is known.
  supply: Size = 0,  // its worth, or 0 if it rules out its course's later offer to the same goal
  rivals: List<RequirementId> = [],  // the goals of its course's later offers that it could cost
  is_last_of_course: Bool = false,
  is_last_for_place: Bool = false,  // whether no later step offers a course for this same place
}

pub type Step =
  // Whether to pursue this part of its group. `has_offers` says whether any course fits in it.
  | pick(part: RequirementId, group: RequirementId, has_offers: Bool)
  | hold(List<RequirementId>)  // the course that's offered next is applied to these pools
  | place(Offer)               // whether the course goes there
  | close(RequirementId)       // no later step changes this requirement

// Returns whether the search stops at this requirement, and picks nothing inside it.
pub fn is_goal(degree: Degree, id: RequirementId) -> Bool {
  requirement = degree.requirements[id]
  match requirement.demand {
    :pool(_) => true
    :lines(_) => requirement.is_choice()
    :group(_) => false
  }
}

fn goal_of(degree: Degree, pool: RequirementId) -> RequirementId {
  whole = degree.whole_of(pool)
  if is_goal(degree, whole) { whole } else { pool }
}

// Returns how many courses the goal accepts.
fn breadth_of(degree: Degree, goal: RequirementId) -> Size {
  match degree.requirements[goal].demand {
    :pool(pool) => pool.accepted.size
    :lines(list) => list.parts.count(line => degree.requirements[line].takes_courses())
    :group(_) => panic("a group in braces isn't a goal")
  }
}

// Returns a course's offers, narrowest goal first, since a narrow goal has the fewest other hopes.
pub fn offers_for(degree: Degree, course: CourseId) -> List<Offer> {
  var offers = unordered_offers(degree, course)

  // Within a goal, a course's own place comes first, whichever line that is.
  offers.sort_by(offer => {
    (breadth_of(degree, offer.goal), offer.goal, offer.placement.counts_as != course)
  })

  for at in 0..offers.size { offers[at].look_ahead(degree, offers[at + 1..]) }
  offers
}

fn unordered_offers(degree: Degree, course: CourseId) -> List<Offer> {
  var offers = List<Offer>()
  holders = pools_of(degree.applied, course)
  for id, requirement in degree.requirements {
    :pool(pool) = requirement.demand else continue
    worth = pool.need.unit.worth(degree.course(course))
    if worth == 0 or not requirement.takes_courses() { continue }
    if not holders.all(holder => degree.allows_sharing(holder, id)) { continue }
    for counts_as in pool.roles_for(course) {
      if degree.is_applied(counts_as, id) { continue }
      own = if counts_as == course { none } else { degree.own_place(id, course) }
      if own is some(place) and not can_leave(degree, course, place, id) { continue }
      offers.push(Offer {
        placement: Placement { course, pool: id, counts_as },
        goal: goal_of(degree, id),
        worth,
        is_contested: pool.has_substitute_for(counts_as),
        has_own_place: own is not none,
      })
    }
  }

  offers
}

// Sets the fields that depend on the same course's later offers.
fn Offer.look_ahead(edit self, degree: Degree, later: [Offer]) {
  pool = @placement.pool
  is_repeated = later.any(other => {
    other.goal == @goal and not degree.allows_sharing(pool, other.placement.pool)
  })

  @supply = if is_repeated { 0 } else { @worth }
  @rivals = later.filter_map(other => {
    if shares_freely(degree, pool, other.placement.pool) { none } else { other.goal }
  })

  @is_last_of_course = later.is_empty()
}

// Returns whether the course's own place could be filled while it stands in for another in `pool`.
fn can_leave(degree: Degree, course: CourseId, own: RequirementId, pool: RequirementId) -> Bool {
  degree.allows_sharing(own, pool) or degree.pool(own).has_substitute_for(course)
}

fn shares_freely(degree: Degree, a: RequirementId, b: RequirementId) -> Bool {
  degree.allows_sharing(a, b)
    and degree.sharing.all(rule => rule.limit is none or not rule.covers(a, b))
}

// Returns, for each requirement, whether it holds a place in its group whatever the search does. A
// chosen option has to, and no option could be a better pick than one that needs no course.
pub fn always_pursued(degree: Degree) -> List<Bool> {
  is_met = degree.met_by_waivers()
  List.filled_by(is_met.size, id => is_met[id] or degree.requirements[id].is_chosen())
}

// What's known about one requirement while the steps are laid out.
data Entry {
  group: RequirementId? = none,
  waiting: List<CourseId> = [],  // the courses with an offer here that has no step yet
  has_offers: Bool = false,      // here or in any part below
  is_picked: Bool = false,
}

type Builder { entries: List<Entry>, is_always_pursued: List<Bool>, steps: List<Step> = [] }

// Each goal, and each group above one, is picked after its own group and before its offers, and is
// closed once. One that's always pursued has no step for its pick.
pub fn steps_for(degree: Degree, courses: [CourseId]) -> List<Step> {
  offers = Map.of(courses, course => (course, offers_for(degree, course)))
  var builder = Builder.new(degree, offers)
  builder.add_pick(degree, degree.root())
  while builder.next_course() is some(course) { builder.add_course(degree, course, offers[course]) }

  var places = Set<(RequirementId, CourseId)>()
  for at in reverse 0..builder.steps.size {
    :place(offer) = edit builder.steps[at] else continue
    offer.is_last_for_place = places.add((offer.goal, offer.placement.counts_as))
  }

  take builder.steps
}

fn Builder.new(degree: Degree, offers: Map<CourseId, List<Offer>>) -> Builder {
  var entries = List.filled(degree.requirements.size, Entry {})
  for offer in offers.values().flat_map(each => each) {
    entries[offer.goal].waiting.push(offer.placement.course)
  }

  for id, requirement in degree.requirements {
    for part in requirement.parts() { entries[part].group = id }
    entries[id].has_offers =
      entries[id].waiting.size > 0 or requirement.parts().any(part => entries[part].has_offers)
  }

  Builder { entries, is_always_pursued: always_pursued(degree) }
}

// Returns a course of the goal that's nearest to being closed.
fn Builder.next_course(self) -> CourseId? {
  nearest = try @entries.min_by(entry => (entry.waiting.is_empty(), entry.waiting.size))
  nearest.waiting.first()
}

fn Builder.add_course(edit self, degree: Degree, course: CourseId, offers: [Offer]) {
  for offer in offers { @add_pick(degree, offer.goal) }
  holders = pools_of(degree.applied, course)
  if holders.size > 0 { @steps.push(:hold(holders)) }
  for offer in offers {
    @steps.push(:place(offer))
    edit waiting = @entries[offer.goal].waiting
    waiting.remove(waiting.find(course) else panic("each offer is waiting until it has a step"))
    if waiting.is_empty() { @steps.push(:close(offer.goal)) }
  }
}

fn Builder.add_pick(edit self, degree: Degree, id: RequirementId) {
  if @entries[id].group is some(group) { @add_pick(degree, group) }
  if @entries[id].is_picked { return }
  @entries[id].is_picked = true
  if @entries[id].group is some(group) {
    if not @is_always_pursued[id] { @steps.push(:pick(id, group, @entries[id].has_offers)) }
    if degree.requirements[group].parts().all(part => @entries[part].is_picked) {
      @steps.push(:close(group))
    }
  }

  // No course will lead to a requirement that has no offers, so it's dealt with now.
  if is_goal(degree, id) {
    if not @entries[id].has_offers { @steps.push(:close(id)) }
    return
  }

  for part in degree.requirements[id].parts() {
    if not @entries[part].has_offers { @add_pick(degree, part) }
  }
}
