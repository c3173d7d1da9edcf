// Puts the whole report together.
import ./advice { Detail }
import ./audit { Audit, Verdict }
import ./checklist
import ./decision_list
import ./degree { Degree }
import ./layout { hanging }
import ./plan { Plan }
import ./shared_courses
import ./whereabouts

fn conclusion(verdict: Verdict, has_decisions: Bool) -> Text {
  match verdict {
    :complete if has_decisions =>
      "Complete: these courses and decisions meet every requirement, as shown above."
    :incomplete if has_decisions =>
      "Not complete yet: no other assignment that keeps these decisions comes closer."
    :complete => "Complete: these courses meet every requirement, as shown above."
    :incomplete => "Not complete yet: no other way of assigning these courses comes closer."
    :undecided => "Undecided: the search stopped before it had tried everything, which says "
      + "nothing against this plan. Requirements marked [x] are met as shown, and those marked "
      + "[?] may be met too. A larger --tries lets it search for longer."
  }
}

// Returns the line that goes straight after the conclusion, given the verdict on other tracks.
pub fn other_tracks_line(verdict: Verdict) -> Text {
  match verdict {
    :complete => "Without the choose decisions, this plan would complete the degree.\n"
    :incomplete => "Without the choose decisions, this plan would still fall short.\n"
    :undecided => "Without the choose decisions, the search didn't finish. Try a larger --tries.\n"
  }
}

pub fn text(degree: Degree, plan: Plan, audit: Audit, detail: Detail) -> Text {
  sections: List<Text> = [
    checklist.text(degree, audit),
    section("Decisions", decision_list.text(degree)),
    section("Where each course went", whereabouts.text(degree, plan, audit)),
    section("Limits on counting twice", shared_courses.text(degree, plan, audit.shown)),
    section("One more course that would make progress", advice.text(degree, plan, audit, detail)),
    hanging("", conclusion(audit.verdict, degree.decisions.size > 0)),
  ]

  sections.filter(each => not each.is_empty()).join("\n")
}

fn section(heading: Str, body: Str) -> Text {
  if body.is_empty() { "" } else { "{heading}\n{body}" }
}
