// Writes the suggestions, most helpful first. Courses that would do the same are listed together.
import ./assignment { Assignment, pools_of }
import ./audit { Audit }
import ./catalog { CourseId }
import ./degree { Degree, RequirementId }
import ./layout { hanging, listed }
import ./plan { Plan }
import ./reach { Reach }
import ./suggestions { Suggestion }

// A catalog can have thousands of courses, so a brief report stops at these, and says that it has.
const brief_effects = 10
const brief_courses = 12

pub type Detail = brief | full

// Returns no text unless the plan is incomplete.
pub fn text(degree: Degree, plan: Plan, audit: Audit, detail: Detail) -> Text {
  suggestions = audit.suggestions else return ""
  var by_effect = Map<Text, List<CourseId>>()
  for suggestion in suggestions.helpful.sorted_by(each => each.distance) {
    effect = effect_of(degree, plan, audit, suggestion)
    by_effect.get_or_insert(effect, []).push(suggestion.course)
  }

  var lines = "", shown = 0, left_out = 0
  for effect, courses in by_effect {
    if detail is :brief and shown == brief_effects {
      left_out += courses.size
    } else {
      lines += hanging("  ", course_list(degree, courses, detail)) + hanging("      ", effect)
      shown += 1
    }
  }

  if left_out > 0 {
    lines += hanging("  ", "{left_out.with_noun("other course")} would help too (see --all).")
  }

  if suggestions.unjudged.size > 0 {
    courses = course_list(degree, suggestions.unjudged, detail)
    warning = "The search stopped before it could tell whether these would help: {courses}."
    lines += hanging("  ", "{warning} A larger --tries lets it search for longer.")
  }

  if lines.is_empty() { "  No single course in the catalog would.\n" } else { lines }
}

fn course_list(degree: Degree, courses: [CourseId], detail: Detail) -> Text {
  if courses is [only] {
    return "{degree.course(only).code} {degree.course(only).title}"
  }

  var codes = courses.map(course => degree.course(course).code)
  if detail is :brief and codes.size > brief_courses {
    codes.truncate(brief_courses)
    codes.push("{(courses.size - brief_courses).with_commas()} more (see --all)")
  }

  listed(codes, "or")
}

// Compares the suggestion's assignment, which is `then`, with the audit's.
fn effect_of(degree: Degree, plan: Plan, audit: Audit, suggestion: Suggestion) -> Text {
  shown = audit.shown
  then = suggestion.assignment
  var advanced = List<RequirementId>()
  for id, requirement in degree.requirements {
    is_advanced = not shown.is_met[id] and then.amounts[id] > shown.amounts[id]
    if is_advanced and requirement.demand is :pool(_) { advanced.push(id) }
  }

  if advanced.is_empty() { advanced = brought_within_reach(degree, plan, shown, then) }
  var lines: List<Text> = ["advances {listed(degree.names(advanced))}"]
  lines += plan.earned.filter_map(course => move_of(degree, shown, then, course))
  if then.is_complete() { lines.push("and that completes the degree") }
  lost = no_longer_met(degree, audit.closest, then, degree.root())
  if lost.size > 0 {
    lines.push("but {listed(degree.names(lost))} would no longer be met")
  }

  lines.join("\n")
}

// Returns the counts, totals and lists in this requirement that `closest` meets, and that `then`
// leaves unmet and still needs. What's ticked only in a longer option isn't met in `closest`. A
// group in braces is never the innermost, since it's lost only if one of its parts is.
fn no_longer_met(
  degree: Degree,
  closest: Assignment,
  then: Assignment,
  id: RequirementId,
) -> List<RequirementId> {
  if then.is_met[id] { return [] }
  match degree.requirements[id].demand {
    :pool(_) | :lines(_) => if closest.is_met[id] { [id] } else { [] }
    :group(group) => group.parts.flat_map(part => no_longer_met(degree, closest, then, part))
  }
}

// An option can come within reach by exchanging one course for another, with no more to show.
fn brought_within_reach(
  degree: Degree,
  plan: Plan,
  shown: Assignment,
  then: Assignment,
) -> List<RequirementId> {
  reach = Reach.new(degree, plan.earned)
  was_within = reach.of_each(degree, shown.placements)
  var ids = List<RequirementId>()
  for id, is_within in reach.of_each(degree, then.placements) {
    if is_within and not was_within[id] and degree.requirements[id].demand is not :group(_) {
      ids.push(id)
    }
  }

  ids
}

// Returns none unless the course would count somewhere new. Another line of `all of A, B` isn't
// that.
fn move_of(degree: Degree, shown: Assignment, then: Assignment, course: CourseId) -> Text? {
  before = degree.names(pools_of(shown.placements, course))
  after = degree.names(pools_of(then.placements, course))
  gained = after.filter(name => not before.has(name))
  if gained.is_empty() { return none }
  lost = before.filter(name => not after.has(name))
  code = degree.course(course).code
  if lost.is_empty() { return "with {code} then counting toward {listed(gained)}" }
  "with {code} moving from {listed(lost)} to {listed(gained)}"
}
