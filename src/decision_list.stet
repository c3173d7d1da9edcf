// Writes the decisions that a report lists, in the words of a decisions file.
import ./degree { Decision, Degree, RequirementId }
import ./layout { hanging }

// Returns no text if there are no decisions.
pub fn text(degree: Degree) -> Text {
  degree.decisions.map(decision => hanging("  ", wording(degree, decision))).join("")
}

pub fn wording(degree: Degree, decision: Decision) -> Text {
  match decision {
    :choose(option) => "choose {quoted(degree, option)}"
    :waive(id) => "waive {quoted(degree, id)}"
    :waive_line(course, list) => "waive {degree.course(course).code} in {quoted(degree, list)}"
    :waive_amount(amount, pool) =>
      "waive {amount.unit.phrase(amount.size)} in {quoted(degree, pool)}"
    :apply(course, pool) => "apply {degree.course(course).code} to {quoted(degree, pool)}"
    :substitute(substitution, inside) => {
      course = degree.course(substitution.course).code
      replaces = degree.course(substitution.replaces).code
      place = inside.map(id => " in {quoted(degree, id)}") else ""
      "substitute {course} for {replaces}{place}"
    }
  }
}

fn quoted(degree: Degree, id: RequirementId) -> Text { "\"{degree.requirements[id].name}\"" }
