// Finds each course that would make progress if it alone were added to the plan.
import ./agenda { Offer }
import ./assignment { Assignment, Placement, is_marked_truly, is_valid }
import ./catalog { CourseId }
import ./degree { Degree, RequirementId }
import ./plan { Plan }
import ./search { Found, Search }
import ./shortfall { Scale }

// A course, with the best assignment that was found for the plan plus that course.
pub data Addition { course: CourseId, assignment: Assignment, shortfall: Int }

pub data Additions {
  helpful: List<Addition> = [],
  unsettled: List<CourseId> = [],  // those whose search stopped before it found any progress
}

// All that the search can tell about a course. Courses that look the same need only one search.
data Look { credits: Int, places: List<(RequirementId, CourseId?)> }

// What the search found for the first course with some look.
data Trial { offers: List<Offer>, found: Found }

// `best` has to be the result of a finished `search.best`.
pub fn find(
  degree: Degree,
  plan: Plan,
  scale: Scale,
  best: Assignment,
  edit search: Search,
  tries: Size,
) -> Additions {
  to_beat = scale.shortfall(degree, best)
  var additions = Additions {}, trials = Map<Look, Trial>(), tries_left = tries
  for course in 0..degree.catalog.courses.size {
    if plan.earned.has(course) { continue }
    offers = agenda.offers_for(degree, course)
    trial = trials.get_or_insert_by(look_of(degree, course, offers), () => {
      found = search.best_with(offers, best.is_met, to_beat, tries_left)
      tries_left -= found.tries_used
      Trial { offers, found }
    })

    if trial.placements_for(offers) is some(placements) {
      additions.helpful.push(checked_addition(degree, plan, scale, to_beat, course, placements))
    } else if not trial.found.is_finished {
      additions.unsettled.push(course)
    }
  }

  additions
}

fn look_of(degree: Degree, course: CourseId, offers: [Offer]) -> Look {
  places = offers.map(offer => {
    contested: CourseId? = if offer.is_contested { offer.placement.counts_as } else { none }
    (offer.placement.pool, contested)
  })

  Look { credits: degree.course(course).credits.units, places }
}

// Returns the trial's placements, with these offers in place of the matching ones that were tried.
fn Trial.placements_for(self, offers: [Offer]) -> List<Placement>? {
  (try @found.placements).map(placed => {
    at = @offers.find_where(tried => tried.placement == placed) else return placed
    offers[at].placement
  })
}

fn checked_addition(
  degree: Degree,
  plan: Plan,
  scale: Scale,
  to_beat: Int,
  course: CourseId,
  placements: [Placement],
) -> Addition {
  claim is_valid(degree, plan.plus(course), result.assignment.placements)
  claim is_marked_truly(degree, result.assignment)
  claim result.course == course and result.shortfall < to_beat

  checked = assignment.check(degree, plan.plus(course), placements)
    else panic("the search proposed an addition that breaks the rules")
  shortfall = scale.shortfall(degree, checked)
  if shortfall >= to_beat {
    panic("the search proposed an addition that makes no progress")
  }

  Addition { course, assignment: checked, shortfall }
}
