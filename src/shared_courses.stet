// Writes how much of each sharing limit is used, which is often why a course didn't count twice.
import ./assignment { Assignment, LimitUse, limit_use }
import ./degree { Degree }
import ./layout { hanging }
import ./plan { Plan }

// Returns no text if the degree has no limits.
pub fn text(degree: Degree, plan: Plan, shown: Assignment) -> Text {
  var lines = ""
  for rule in degree.sharing {
    limit = rule.limit else continue
    LimitUse { courses, size } = limit_use(degree, rule, plan.earned, shown.placements)
    used = limit.unit.number(size)
    var line = "{rule.description} ({used} of at most {limit.unit.phrase(limit.size)})"
    if courses.size > 0 {
      line += ": {courses.map(course => degree.course(course).code).join(", ")}"
    }

    lines += hanging("  ", line)
  }

  lines
}
