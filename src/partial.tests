import ./case_files
import ./degree_file
import ./model { Case }
import ./planted_cases
import ./samples { model_number, model_uses, plan_of }
import ./small_cases

// Takes the agenda a step at a time, keeping every state that the search could be in.
fn expect_outlooks_tell_states_apart(case: Case) {
  degree = degree_file.parse(case_files.degree_text(case))
  scale = Scale.new(degree)
  steps = agenda.steps_for(degree, plan_of(degree, case_files.plan_text(case)).earned)
  var states: List<Partial> = [Partial.new(degree, steps)]
  for step in steps {
    var by_outlook = Map<List<u8>, Partial>()
    for state in states {
      for is_yes in [true, false] {
        if state.answers(degree, step) == if is_yes { Answers.no } else { Answers.yes } { continue }
        var next = copy state
        next.apply(degree, scale, step, is_yes)
        next.lost = 0
        expect by_outlook.get_or_insert(next.outlook(degree), next) == next
      }
    }

    states = by_outlook.values()
  }
}

// A search that confused two states could call a complete plan incomplete, but only rarely.
test "two states with one outlook differ only in what they've lost" {
  for seed in 0..2_000 {
    expect_outlooks_tell_states_apart(small_cases.random_case(seed))
  }
}

test "the same holds with choices among listed courses" {
  for seed in 0..500 {
    expect_outlooks_tell_states_apart(small_cases.random_case_with_course_lists(seed))
  }
}

// Answers as the known assignment does, except at the steps where the search tries only one answer.
fn expect_complete_path_is_kept(seed: Int) {
  planted = planted_cases.random_case(seed)
  degree = degree_file.parse(case_files.degree_text(planted.case))
  scale = Scale.new(degree)
  steps = agenda.steps_for(degree, plan_of(degree, case_files.plan_text(planted.case)).earned)
  nodes = planted.case.root.family()
  var state = Partial.new(degree, steps)
  for step in steps {
    is_planted = match step {
      :pick(part, _, _) => planted.case.is_met(nodes[model_number(degree, part)], planted.uses)
      :place(offer) => planted.uses.has(model_uses(degree, [offer.placement])[0])
      :close(_) => true
    }

    answers = state.answers(degree, step)
    state.apply(degree, scale, step, answers is :yes or (answers is :either and is_planted))
    expect state.least_shortfall(degree, scale) == 0
  }
}

// This needs no tries, so it covers the plans that a whole search would leave undecided.
test "no shortcut or bound rules out an assignment that completes a four-year degree" {
  set_time_limit(120s)
  for seed in 0..300 { expect_complete_path_is_kept(seed) }
}

test "nor one that completes a new degree" (seed: Int) { expect_complete_path_is_kept(seed) }
