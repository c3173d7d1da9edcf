// Draws an adviser's decisions for the small cases.
import random { Rng }
import ./draws { one_of }
import ./model { Case, Decision, Substitute }
import ./small_cases { max_ways }

// Returns a small case of any kind, with a few decisions that can all be kept.
pub fn random_case(seed: Int) -> Case {
  with_decisions(match seed.floor_mod(5) {
    0 => small_cases.random_case(seed)
    1 => small_cases.random_case_with_course_lists(seed)
    2 => small_cases.random_case_with_dead_ends(seed)
    3 => small_cases.random_case_with_shared_lines(seed)
    else => small_cases.random_case_with_ladders(seed)
  })
}

// No decision takes the case past the size at which the model can try every assignment.
pub fn with_decisions(take case: Case) -> Case {
  var rng = random.new(case.spelling)
  most_ways = max(case.all_ways().size, max_ways)
  wanted = rng.between(1, 5)
  for _ in 0..40 {
    if case.decisions.size == wanted { break }
    decision = any_decision(edit rng, case)
    if not case.can_keep(decision) { continue }
    case.decisions.push(decision)
    if case.all_ways().size > most_ways { case.decisions.pop() }
  }

  case
}

// The decision may well be one that has to be refused.
pub fn any_decision(edit rng: Rng, case: Case) -> Decision {
  node = draws.named_part(edit rng, case.root)
  course = rng.below(case.catalog.size)
  match rng.below(17) {
    0 | 1 => :waive_courses(node, one_of(edit rng, [0, 1, 1, 1, 2]))
    2 => :waive_credits(node, one_of(edit rng, [0, 25, 100, 150, 300, 400]))
    3 => :waive(node)
    4..=7 => :waive_line(course, node)
    8..=10 => :choose(node)
    11..=13 => :apply(course, node)
    // An applied course is often applied again, so that sharing rules and limits come into it.
    14 | 15 => :apply(rng.choice(case.applied())?.course else course, node)
    else => :stand_in(Substitute { course, replaces: rng.below(case.catalog.size), inside: node })
  }
}
