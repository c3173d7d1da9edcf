// Writes how much of each sharing limit is used, which is often why a course didn't count twice.
import ./assignment { Assignment, is_shared }
import ./degree { Degree }
import ./layout { hanging }
import ./plan { Plan }

// Returns no text if the degree has no limits.
pub fn text(degree: Degree, plan: Plan, assignment: Assignment) -> Text {
  var lines = ""
  for rule in degree.sharing {
    limit = rule.limit else continue
    courses = plan.earned.filter(course => is_shared(rule, assignment.placements, course))
    used = limit.unit.number(courses.sum(course => limit.unit.worth(degree.course(course))))
    var line = "{rule.description} ({used} of at most {limit.unit.phrase(limit.size)})"
    if courses.size > 0 {
      line += ": {courses.map(course => degree.course(course).code).join(", ")}"
    }

    lines += hanging("  ", line)
  }

  lines
}
