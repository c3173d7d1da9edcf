import ./case_files
import ./degree_file
import ./samples { plan_of }
import ./small_cases

// Takes the agenda a step at a time, keeping every state that the search could be in.
fn expect_outlooks_tell_states_apart(seed: Int) {
  case = small_cases.random_case(seed)
  degree = degree_file.parse(case_files.degree_text(case))
  scale = Scale.new(degree)
  steps = agenda.steps_for(degree, plan_of(degree, case_files.plan_text(case)).earned)
  var states: List<Partial> = [Partial.new(degree, steps)]
  for step in steps {
    var by_outlook = Map<List<u8>, Partial>()
    for state in states {
      for is_yes in [true, false] {
        if state.answers(degree, step) == if is_yes { Answers.no } else { Answers.yes } { continue }
        var next = copy state
        next.apply(degree, scale, step, is_yes)
        next.lost = 0
        expect by_outlook.get_or_insert(next.outlook(degree), next) == next
      }
    }

    states = by_outlook.values()
  }
}

// A search that confused two states could call a complete plan incomplete, but only rarely.
test "two states with one outlook differ only in what they've lost" {
  for seed in 0..2_000 { expect_outlooks_tell_states_apart(seed) }
}
