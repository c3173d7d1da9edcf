// The one way from placements that the search or the filler proposes to an assignment that may be
// shown. Neither of those is proved, so a mistake in one stops the program here, with no report.
import ./assignment { Assignment, has_no_spare_course, is_marked_truly, is_valid }
import ./degree { Degree, Placement }
import ./plan { Plan }
import ./spare_courses

pub fn accept(degree: Degree, plan: Plan, placements: [Placement]) -> Assignment {
  claim result.placements == placements
  claim is_valid(degree, plan, placements) and is_marked_truly(degree, result)
  claim has_no_spare_course(degree, placements)

  checked =
    assignment.check(degree, plan, placements) else panic("a proposed assignment breaks the rules")
  if not spare_courses.has_none(degree, checked) {
    panic("a proposed assignment leaves a total with a spare course")
  }

  checked
}
