// Tells a student who falls short whether the same plan would do without the `choose` decisions.
// This stays out of `audit.run`, so that nothing else in the report can depend on it.
import ./assignment { Assignment, is_marked_truly, is_valid }
import ./audit { Audit, Verdict, judge }
import ./decisions { has_choose, keeps_other_decisions, without_choose }
import ./degree { Degree }
import ./plan { Plan }
import ./search { Search }

// Whether some assignment obeys the rules and meets the whole degree.
spec fn completes(degree: Degree, plan: Plan) -> Bool {
  any checked: Assignment {
    is_valid(degree, plan, checked.placements)
      and is_marked_truly(degree, checked)
      and checked.is_met.last() == true
  }
}

// Returns none, and does no work, unless the plan is incomplete and there's a `choose` to leave
// out.
pub fn verdict(degree: Degree, plan: Plan, audit: Audit, tries: Size) -> Verdict? {
  claim (result is not none) == (audit.verdict is :incomplete and has_choose(degree))

  // I'm told that my plan would complete the degree only if it would, with my other decisions kept.
  claim if result is some(:complete) {
    any other: Degree {
      keeps_other_decisions(degree, other) and completes(other, plan)
    }
  }

  // An unfinished search is never presented as the student's failure.
  claim if result is some(:incomplete) {
    any Search.completion returned found { found.is_finished }
  }

  if audit.verdict is not :incomplete or not has_choose(degree) { return none }
  other = without_choose(degree)
  var search = Search.new(other, plan.earned)
  judge(other, plan, search.completion(tries)).1
}
