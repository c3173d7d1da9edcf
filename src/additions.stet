// Finds each course that would make progress if it alone were added to the plan.
import ./agenda { Offer }
import ./assignment { Assignment, has_no_spare_course, is_marked_truly, is_valid }
import ./catalog { CourseId }
import ./degree { Degree, Placement, RequirementId }
import ./own_places
import ./plan { Plan }
import ./proposals
import ./reach { Reach }
import ./search { Search }
import ./shortfall { Scale }

// A course, with the best assignment that was found for the plan plus that course.
pub data Addition { course: CourseId, assignment: Assignment, shortfall: Int }

pub data Additions {
  helpful: List<Addition> = [],
  unjudged: List<CourseId> = [],  // those whose search stopped before it found any progress
}

// All that the search can tell about a course. Courses that look the same need only one search.
data Look { credits: Int, places: List<(RequirementId, CourseId?)> }

data Candidate { course: CourseId, offers: List<Offer> }

// With the course added, the assignment obeys the rules and is nearer to the degree than `closest`.
spec fn makes_progress(
  degree: Degree,
  plan: Plan,
  scale: Scale,
  reach: Reach,
  closest: Assignment,
  addition: Addition,
) -> Bool {
  is_valid(degree, plan.plus(addition.course), addition.assignment.placements)
    and is_marked_truly(degree, addition.assignment)
    and scale.shortfall(degree, reach, addition.assignment) is some(after)
    and scale.shortfall(degree, reach, closest) is some(before)
    and after < before
}

// `closest` has to be the result of a finished `search.best`.
pub fn find(
  degree: Degree,
  plan: Plan,
  closest: Assignment,
  edit search: Search,
  tries: Size,
) -> Additions {
  claim every addition in result.helpful {
    makes_progress(degree, plan, old search.scale, old search.reach, closest, addition)
      and has_no_spare_course(degree, addition.assignment.placements)
  }

  scale = copy search.scale
  reach = copy search.reach
  to_beat =
    scale.shortfall(degree, reach, closest) else panic("the search left the degree out of reach")
  groups = lookalikes(degree, plan)
  var additions = Additions {}, tries_left = tries
  for at, group in groups {
    // Half of the tries are kept for the groups to come, so that a hard one can't starve the rest.
    kept = tries / 2 / groups.size * (groups.size - at - 1)
    found = search.best_with(group[0].offers, closest.is_met, to_beat, tries_left - kept)
    tries_left -= found.tries_used
    for candidate in group {
      invariant every addition in additions.helpful {
        makes_progress(degree, plan, scale, reach, closest, addition)
          and has_no_spare_course(degree, addition.assignment.placements)
      }

      if found.placements is some(tried) {
        // This course may have a place of its own where its lookalike has none.
        placements = own_places.restore(degree, candidate.in_place_of(group[0], tried))
        additions.helpful.push(
          checked_addition(degree, plan, scale, reach, to_beat, candidate.course, placements)
        )
      } else if not found.is_finished {
        additions.unjudged.push(candidate.course)
      }
    }
  }

  additions.helpful.sort_by(addition => addition.course)
  additions.unjudged.sort()
  additions
}

// Returns every course that the plan doesn't earn, grouped by look.
fn lookalikes(degree: Degree, plan: Plan) -> List<List<Candidate>> {
  var groups = Map<Look, List<Candidate>>()
  for course in 0..degree.catalog.courses.size {
    if plan.earned.has(course) { continue }
    offers = agenda.offers_for(degree, course)
    groups.get_or_insert(look_of(degree, course, offers), []).push(Candidate { course, offers })
  }

  groups.values()
}

fn look_of(degree: Degree, course: CourseId, offers: [Offer]) -> Look {
  places = offers.map(offer => {
    contested: CourseId? = if offer.is_contested { offer.placement.counts_as } else { none }
    (offer.goal, contested)
  })

  Look { credits: degree.course(course).credits.units, places }
}

// Returns the placements that were found for a lookalike, with this course in its place.
fn Candidate.in_place_of(self, lookalike: Candidate, placements: [Placement]) -> List<Placement> {
  placements.map(placed => {
    at = lookalike.offers.find_where(offer => offer.placement == placed) else return placed
    @offers[at].placement
  })
}

fn checked_addition(
  degree: Degree,
  plan: Plan,
  scale: Scale,
  reach: Reach,
  to_beat: Int,
  course: CourseId,
  placements: [Placement],
) -> Addition {
  claim is_valid(degree, plan.plus(course), result.assignment.placements)
  claim is_marked_truly(degree, result.assignment)
  claim has_no_spare_course(degree, result.assignment.placements)
  claim result.course == course
    and scale.shortfall(degree, reach, result.assignment) is some(shortfall)
    and shortfall < to_beat

  checked = proposals.accept(degree, plan.plus(course), placements)
  shortfall = scale.shortfall(degree, reach, checked)
    else panic("the search proposed an addition that leaves the degree out of reach")
  if shortfall >= to_beat {
    panic("the search proposed an addition that makes no progress")
  }

  Addition { course, assignment: checked, shortfall }
}
