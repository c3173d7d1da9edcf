// Tells a student who falls short whether the same plan would do without the `choose` decisions.
// This stays out of `audit.run`, so that nothing else in the report can depend on it.
import ./assignment
import ./audit { Audit, Verdict, verdict_on }
import ./decisions_file { has_choose, without_choose }
import ./degree { Degree }
import ./plan { Plan }
import ./search { Search }
import ./shortfall { Scale }

// Returns none, and does no work, unless the plan is incomplete and there's a `choose` to leave
// out.
pub fn verdict(degree: Degree, plan: Plan, audit: Audit, tries: Size) -> Verdict? {
  if audit.verdict is not :incomplete or not has_choose(degree) { return none }
  verdict_for(without_choose(degree), plan, tries)
}

fn verdict_for(degree: Degree, plan: Plan, tries: Size) -> Verdict {
  scale = Scale.new(degree)
  var search = Search.new(degree, scale, plan.earned)
  found = search.completion(tries)
  checked = assignment.check(degree, plan, found.placements else degree.applied)
    else panic("the search proposed an assignment that breaks the rules")
  verdict_on(checked.is_complete(), found.is_finished)
}
