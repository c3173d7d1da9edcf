// Finds each course that would make progress if it alone were added to the plan.
import ./agenda { Offer }
import ./assignment { Assignment, has_no_spare_course, is_marked_truly, is_valid }
import ./catalog { CourseId }
import ./degree { Degree, Placement, RequirementId }
import ./distance { Scale }
import ./own_places
import ./plan { Plan }
import ./proposals
import ./reach { Reach }
import ./search { Search }

// A course, with the best assignment that was found for the plan plus that course.
pub data Suggestion { course: CourseId, assignment: Assignment, distance: Int }

pub data Suggestions {
  helpful: List<Suggestion> = [],
  unjudged: List<CourseId> = [],  // those whose search stopped before it found any progress
}

// All that the search can tell about a course. Courses that look the same need only one search.
data Look { credits: Int, places: List<(RequirementId, CourseId?)> }

data Candidate { course: CourseId, offers: List<Offer> }

// With the course added, the assignment obeys the rules and is nearer to the degree than `closest`.
spec fn makes_progress(
  degree: Degree,
  plan: Plan,
  scale: Scale,
  reach: Reach,
  closest: Assignment,
  suggestion: Suggestion,
) -> Bool {
  is_valid(degree, plan.plus(suggestion.course), suggestion.assignment.placements)
    and is_marked_truly(degree, suggestion.assignment)
    and scale.distance(degree, reach, suggestion.assignment) is some(after)
    and scale.distance(degree, reach, closest) is some(before)
    and after < before
}

// `closest` has to be the result of a finished `search.best`.
pub fn find(
  degree: Degree,
  plan: Plan,
  closest: Assignment,
  edit search: Search,
  tries: Size,
) -> Suggestions {
  claim every suggestion in result.helpful {
    makes_progress(degree, plan, old search.scale, old search.reach, closest, suggestion)
      and has_no_spare_course(degree, suggestion.assignment.placements)
  }

  scale = copy search.scale
  reach = copy search.reach
  to_beat =
    scale.distance(degree, reach, closest) else panic("the search left the degree out of reach")
  groups = lookalikes(degree, plan)
  var suggestions = Suggestions {}, tries_left = tries
  for at, group in groups {
    // Half of the tries are kept for the groups to come, so that a hard one can't starve the rest.
    kept = tries / 2 / groups.size * (groups.size - at - 1)
    found = search.best_with(group[0].offers, closest.is_met, to_beat, tries_left - kept)
    tries_left -= found.tries_used
    for candidate in group {
      invariant every suggestion in suggestions.helpful {
        makes_progress(degree, plan, scale, reach, closest, suggestion)
          and has_no_spare_course(degree, suggestion.assignment.placements)
      }

      if found.placements is some(tried) {
        // This course may have a place of its own where its lookalike has none.
        placements = own_places.restore(degree, candidate.in_place_of(group[0], tried))
        suggestions.helpful.push(
          checked_suggestion(degree, plan, scale, reach, to_beat, candidate.course, placements)
        )
      } else if not found.is_finished {
        suggestions.unjudged.push(candidate.course)
      }
    }
  }

  suggestions.helpful.sort_by(suggestion => suggestion.course)
  suggestions.unjudged.sort()
  suggestions
}

// Returns every course that the plan doesn't earn, grouped by look.
fn lookalikes(degree: Degree, plan: Plan) -> List<List<Candidate>> {
  var groups = Map<Look, List<Candidate>>()
  for course in 0..degree.catalog.courses.size {
    if plan.earned.has(course) { continue }
    offers = agenda.offers_for(degree, course)
    groups.get_or_insert(look_of(degree, course, offers), []).push(Candidate { course, offers })
  }

  groups.values()
}

fn look_of(degree: Degree, course: CourseId, offers: [Offer]) -> Look {
  places = offers.map(offer => {
    contested: CourseId? = if offer.is_contested { offer.placement.counts_as } else { none }
    (offer.goal, contested)
  })

  Look { credits: degree.course(course).credits.units, places }
}

// Returns the placements that were found for a lookalike, with this course in its place.
fn Candidate.in_place_of(self, lookalike: Candidate, placements: [Placement]) -> List<Placement> {
  placements.map(placed => {
    at = lookalike.offers.find_where(offer => offer.placement == placed) else return placed
    @offers[at].placement
  })
}

fn checked_suggestion(
  degree: Degree,
  plan: Plan,
  scale: Scale,
  reach: Reach,
  to_beat: Int,
  course: CourseId,
  placements: [Placement],
) -> Suggestion {
  claim is_valid(degree, plan.plus(course), result.assignment.placements)
  claim is_marked_truly(degree, result.assignment)
  claim has_no_spare_course(degree, result.assignment.placements)
  claim result.course == course
    and scale.distance(degree, reach, result.assignment) is some(distance)
    and distance < to_beat

  checked = proposals.accept(degree, plan.plus(course), placements)
  distance = scale.distance(degree, reach, checked)
    else panic("the search proposed a suggestion that leaves the degree out of reach")
  if distance >= to_beat {
    panic("the search proposed a suggestion that makes no progress")
  }

  Suggestion { course, assignment: checked, distance }
}
