// Draws an adviser's decisions for the model's cases.
import random { Rng }
import ./draws { one_of }
import ./model { Case, Decision, Substitute }
import ./planted_cases { Planted, Program }
import ./small_cases { max_ways }

// Returns a small case of any kind, with a few decisions that can all be kept.
pub fn random_case(seed: Int) -> Case {
  with_decisions(match seed.floor_mod(5) {
    0 => small_cases.random_case(seed)
    1 => small_cases.random_case_with_course_lists(seed)
    2 => small_cases.random_case_with_dead_ends(seed)
    3 => small_cases.random_case_with_shared_lines(seed)
    else => small_cases.random_case_with_ladders(seed)
  })
}

// No decision takes the case past the size at which the model can try every assignment.
pub fn with_decisions(take case: Case) -> Case {
  var rng = random.new(case.spelling)
  most_ways = max(case.all_ways().size, max_ways)
  wanted = rng.between(1, 5)
  for _ in 0..40 {
    if case.decisions.size == wanted { break }
    decision = any_decision(edit rng, case)
    if not case.can_keep(decision) { continue }
    case.decisions.push(decision)
    if case.all_ways().size > most_ways { case.decisions.pop() }
  }

  case
}

// Returns a full-size case with an assignment that keeps its decisions and completes its degree.
pub fn planted_case(seed: Int, program: Program) -> Planted {
  var planted = planted_cases.random_case(seed, program), rng = random.new(seed)
  nodes = planted.case.root.family()
  for _ in 0..24 {
    use = one_of(edit rng, planted.uses)
    is_applied = rng.chance(0.3) and nodes[use.node].line_of is none
    decision: Decision = if is_applied {
      :apply(use.course, nodes[use.node])
    } else {
      any_decision(edit rng, planted.case)
    }

    if not planted.case.can_keep(decision) { continue }
    case = Case { ..planted.case, decisions: planted.case.decisions + [decision] }
    uses = planted.uses.filter(each => not case.is_waived(nodes[each.node]))
    if uses.size > 0 and case.is_legal(uses) and case.is_met(case.root, uses) {
      planted = Planted { case, uses }
    }
  }

  // Without the courses that a waiver has freed, the plan has no more slack than before.
  planted.without(
    planted.case.passed().filter(course => not planted.uses.any(use => use.course == course))
  )
}

// The decision may well be one that has to be refused.
pub fn any_decision(edit rng: Rng, case: Case) -> Decision {
  node = draws.named_part(edit rng, case.root)
  course = rng.below(case.catalog.size)
  match rng.below(17) {
    0 | 1 => :waive_courses(node, one_of(edit rng, [0, 1, 1, 1, 2]))
    2 => :waive_credits(node, one_of(edit rng, [0, 25, 100, 150, 300, 400]))
    3 => :waive(node)
    4..=7 => :waive_line(course, node)
    8..=10 => :choose(node)
    11..=13 => :apply(course, node)
    // An applied course is often applied again, so that sharing rules and limits come into it.
    14 | 15 => :apply(rng.choice(case.applied())?.course else course, node)
    else => :stand_in(Substitute { course, replaces: rng.below(case.catalog.size), inside: node })
  }
}
