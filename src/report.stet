// Puts the whole report together.
import ./audit { Audit, Verdict }
import ./checklist
import ./degree { Degree }
import ./layout { hanging }
import ./plan { Plan }
import ./whereabouts

fn conclusion(verdict: Verdict) -> Text {
  match verdict {
    :complete => "Complete: these courses meet every requirement, as shown above."
    :incomplete => "Not complete yet: no other way of assigning these courses comes closer."
    :undecided => "Undecided: the search stopped before it had tried everything, which says "
      + "nothing against this plan. Requirements marked [x] are met as shown, and those marked "
      + "[?] may be met too. A larger --tries lets it search for longer."
  }
}

pub fn text(degree: Degree, plan: Plan, audit: Audit) -> Text {
  sections: List<Text> = [
    checklist.text(degree, audit),
    "Where each course went\n{whereabouts.text(degree, plan, audit)}",
    hanging("", conclusion(audit.verdict)),
  ]

  sections.join("\n")
}
