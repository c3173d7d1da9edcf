// Writes where each course of the plan went, and where else it might have been expected to count.
import unicode
import ./assignment { pools_of }
import ./audit { Audit }
import ./catalog { CourseId }
import ./degree { Degree, RequirementId }
import ./layout { hanging, listed }
import ./plan { Plan }

pub fn text(degree: Degree, plan: Plan, audit: Audit) -> Text {
  courses = Set.of(plan.attempts.map(attempt => attempt.course)).keys()
  code_width = courses.map(course => degree.course(course).code.size).max()
    else return "  The plan has no courses.\n"

  var lines = ""
  for course in courses {
    lead = "  {unicode.pad_end(degree.course(course).code, code_width)}  "
    lines += hanging(lead, notes_on(degree, plan, audit, course).join("\n"))
  }

  lines
}

fn notes_on(degree: Degree, plan: Plan, audit: Audit, course: CourseId) -> List<Text> {
  attempts = plan.attempts.filter(attempt => attempt.course == course)
  if not plan.earned.has(course) {
    return ["earns nothing ({attempts.map(attempt => attempt.outcome.name).join(", ")})"]
  }

  pools = pools_of(audit.shown.placements, course)
  is_decided = audit.verdict is not :undecided
  var notes = List<Text>()
  if pools.size > 0 {
    notes.push("counts toward {listed(degree.names(pools))}")
  } else {
    notes.push(if is_decided { "isn't used" } else { "hasn't been placed" })
  }

  others = other_fits(degree, course, pools)
  if is_decided and others.size > 0 {
    notes.push("fits but isn't counted in {listed(others, "or")}")
  }

  if attempts.size > 1 {
    notes.push("is listed {attempts.size} times, and earns its credits once")
  }

  notes
}

// Every course fits an open pool, so there's no news in naming one.
fn other_fits(degree: Degree, course: CourseId, counted_in: [RequirementId]) -> List<Text> {
  var others = List<RequirementId>()
  for id, requirement in degree.requirements {
    :pool(pool) = requirement.demand else continue
    if not pool.is_open and pool.roles_for(course).size > 0 { others.push(id) }
  }

  counted_names = degree.names(counted_in)
  degree.names(others).filter(name => not counted_names.has(name))
}
