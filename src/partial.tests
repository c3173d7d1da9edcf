import ./decided_cases
import ./model { Case }
import ./planted_cases
import ./samples { model_number, model_uses, read_case }
import ./small_cases

// Takes the agenda a step at a time, keeping every state that the search could be in.
fn expect_outlooks_tell_states_apart(case: Case) {
  (degree, plan) = read_case(case)
  scale = Scale.new(degree)
  steps = agenda.steps_for(degree, plan.earned)
  reach = Reach.new(degree, plan.earned)

  // The search keeps what it learns with and without reach in one place.
  var states: List<Partial> = [
    Partial.new(degree, reach, steps),
    Partial.new(degree, Reach.ignored(), steps),
  ]
  for step in steps {
    var by_outlook = Map<List<u8>, Partial>()
    for state in states {
      for is_yes in [true, false] {
        if state.answers(degree, step) == if is_yes { Answers.no } else { Answers.yes } { continue }
        var next = copy state
        next.apply(degree, scale, reach, step, is_yes)
        next.lost = 0
        expect by_outlook.get_or_insert(next.outlook(degree) + next.gaps(), next) == next
      }
    }

    states = by_outlook.values()
  }
}

// A search that confused two states could call a complete plan incomplete, but only rarely.
test "two states with one outlook differ only in what they've lost" {
  for seed in 0..2_000 {
    expect_outlooks_tell_states_apart(small_cases.random_case(seed))
  }
}

test "an outlook tells states apart, with choices among listed courses" {
  for seed in 0..500 {
    expect_outlooks_tell_states_apart(small_cases.random_case_with_course_lists(seed))
  }
}

test "an outlook tells states apart, where options are out of reach" {
  for seed in 0..500 {
    expect_outlooks_tell_states_apart(small_cases.random_case_with_dead_ends(seed))
  }
}

test "an outlook tells states apart, under an adviser's decisions" {
  for seed in 0..1_000 {
    expect_outlooks_tell_states_apart(decided_cases.random_case(seed))
  }
}

// Returns whether some answers to the steps end within reach, and notes that for each state.
fn can_end_within_reach(
  degree: Degree,
  reach: Reach,
  steps: [Step],
  state: Partial,
  edit known: Map<(Int, List<u8>), Bool>,
) -> Bool {
  [step, ..] = steps else return not state.has_gaps()
  var can_end = false
  for is_yes in [true, false] {
    if state.answers(degree, step) == if is_yes { Answers.no } else { Answers.yes } { continue }
    var next = copy state
    next.apply(degree, Scale.new(degree), reach, step, is_yes)
    if can_end_within_reach(degree, reach, steps[1..], next, edit known) { can_end = true }
  }

  expect known.get_or_insert((steps.size, state.reach_outlook(degree)), can_end) == can_end
  can_end
}

test "two states with one reach outlook can both end within reach, or neither can" {
  set_time_limit(120s)
  for seed in 0..500 {
    cases = [
      small_cases.random_case(seed),
      small_cases.random_case_with_dead_ends(seed),
      decided_cases.random_case(seed),
    ]
    for case in cases {
      (degree, plan) = read_case(case)
      steps = agenda.steps_for(degree, plan.earned)
      reach = Reach.new(degree, plan.earned)
      var known = Map<(Int, List<u8>), Bool>()
      start = Partial.new(degree, reach, steps)
      expect can_end_within_reach(degree, reach, steps, start, edit known)
        == case.can_stay_within_reach()
    }
  }
}

// Answers as the known assignment does, except at the steps where the search tries only one answer.
fn expect_complete_path_is_kept(seed: Int) {
  planted = planted_cases.random_case(seed)
  (degree, plan) = read_case(planted.case)
  scale = Scale.new(degree)
  steps = agenda.steps_for(degree, plan.earned)
  reach = Reach.new(degree, plan.earned)
  nodes = planted.case.root.family()
  var state = Partial.new(degree, reach, steps)
  for step in steps {
    is_planted = match step {
      :pick(part, _, _) => planted.case.is_met(nodes[model_number(degree, part)], planted.uses)
      :place(offer) => planted.uses.has(model_uses(degree, [offer.placement])[0])
      :hold(_) | :close(_) => true
    }

    answers = state.answers(degree, step)
    state.apply(degree, scale, reach, step, answers is :yes or (answers is :either and is_planted))
    expect state.least_distance(degree, scale) == 0
  }
}

// This needs no tries, so it covers the plans that a whole search would leave undecided.
test "no shortcut or bound rules out an assignment that completes a four-year degree" {
  set_time_limit(120s)
  for seed in 0..300 { expect_complete_path_is_kept(seed) }
}

test "no shortcut or bound rules out an assignment that completes a new degree" (seed: Int) {
  expect_complete_path_is_kept(seed)
}
