// Runs the search, checks its answer, and decides what may be said about the plan.
import ./assignment { Assignment, is_marked_truly, is_valid }
import ./degree { Degree }
import ./plan { Plan }
import ./search
import ./shortfall { Scale }

pub type Verdict = complete | incomplete | undecided

pub type Audit { pub readonly assignment: Assignment, pub readonly verdict: Verdict }
  // A degree is called complete just when the assignment that goes with the verdict completes it.
  claim (@verdict is :complete) == @assignment.is_complete()

pub fn run(degree: Degree, plan: Plan, tries: Size) -> Audit {
  claim is_valid(degree, plan, result.assignment.placements)
  claim is_marked_truly(degree, result.assignment)

  // An unfinished search is never presented as the student's failure.
  claim if result.verdict is :incomplete {
    any search.best_for returned found { found.is_finished }
  }

  found = search.best_for(degree, Scale.new(degree), plan.earned, tries)
  checked = assignment.check(degree, plan, found.placements)
    else panic("the search proposed an assignment that breaks the rules")
  Audit { verdict: verdict_on(checked.is_complete(), found.is_finished), assignment: checked }
}

table verdict_on(is_complete: Bool, is_finished: Bool) -> Verdict {
  true  | _     => :complete
  false | true  => :incomplete
  false | false => :undecided
}
