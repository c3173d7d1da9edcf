// Draws degrees and plans that are small enough for the model to try every assignment.
import random { Rng }
import ./model { Case, Limit, Node, Share, Substitute, course_count }

// The model may try every subset of the ways to use a plan's courses, so there can't be many.
const max_ways = 16

pub fn random_case(seed: Int) -> Case {
  var rng = random.new(seed), next_number = 0
  credits = random_credits(edit rng)
  root = random_node(edit rng, credits, edit next_number, 0)
  var case = random_case_on(edit rng, credits, root)
  while case.all_ways().size > max_ways { case.passed.pop() }
  case
}

// Returns a case with a choice between a long option and one course that hasn't been passed. It may
// be too large for `least_distance`.
pub fn random_case_with_long_option(seed: Int) -> Case {
  var rng = random.new(seed), next_number = 3
  credits = random_credits(edit rng)
  var long_parts = List.filled_by(2, _ => random_node(edit rng, credits, edit next_number, 1))
  long_parts.push(Node { number: next_number, ask: :courses(1, [0]) })
  long_parts.push(Node { number: next_number + 1, ask: :courses(1, [0]) })
  long = Node { number: 2, ask: :parts(4, long_parts) }
  short = Node { number: next_number + 2, ask: :courses(1, [0]) }
  next_number += 3
  choice = Node { number: 1, ask: :parts(1, [long, short]) }
  other = random_node(edit rng, credits, edit next_number, 1)
  var case = random_case_on(edit rng, credits, Node { number: 0, ask: :parts(2, [choice, other]) })
  case.passed.retain(course => course != 0)
  case
}

fn random_credits(edit rng: Rng) -> List<Int> {
  List.filled_by(course_count, _ => [0, 1, 3, 3, 3, 4, 4][rng.below(7)])
}

fn random_case_on(edit rng: Rng, credits: [Int], root: Node) -> Case {
  passed = List.filled_by(rng.below(9), _ => rng.below(course_count))
  failed = List.filled_by(rng.below(3), _ => rng.below(course_count))
  shares =
    List.filled_by(rng.below(6), _ => random_share(edit rng, root)).filter_map(share => share)
  substitutes = List
    .filled_by(rng.below(5), _ => random_substitute(edit rng, root))
    .filter_map(substitute => substitute)
  Case { credits, root, shares, substitutes, passed, failed }
}

// Returns none if the rule that it drew isn't one that the language allows.
fn random_share(edit rng: Rng, root: Node) -> Share? {
  a = try rng.choice(root.family())
  b = try rng.choice(root.family())
  limit = match rng.below(4) {
    0 => Limit.unlimited
    1 => Limit.most_credits(rng.below(8))
    else => Limit.most_courses(rng.below(3))
  }

  if rng.chance(0.15) { return Share { reach: :everything(a), limit: :unlimited } }
  if not a.contains(b.number) and not b.contains(a.number) {
    return Share { reach: :between(a, b), limit }
  }

  if a.ask is :parts(_, _) { Share { reach: :inside(a), limit } } else { none }
}

fn random_substitute(edit rng: Rng, root: Node) -> Substitute? {
  inside = try rng.choice(root.family())
  replaces = try rng.choice(inside.family().flat_map(node => node.listed()))
  course = rng.below(course_count)
  if course == replaces { none } else { Substitute { course, replaces, inside } }
}

fn random_courses(edit rng: Rng) -> List<Int> {
  size = [1, 2, 2, 3, 3, 4, course_count][rng.below(7)]
  rng.sample(List.filled_by(course_count, course => course), size)
}

fn random_node(edit rng: Rng, credits: [Int], edit next_number: Int, depth: Int) -> Node {
  number = next_number
  next_number += 1
  if next_number < 7 and rng.chance([0.95, 0.35, 0.2, 0.0][depth]) {
    parts = List.filled_by(rng.between(2, 3), _ => {
      random_node(edit rng, credits, edit next_number, depth + 1)
    })

    count = if rng.chance(if depth == 0 { 0.8 } else { 0.3 }) {
      parts.size
    } else {
      rng.between(1, parts.size)
    }

    return Node { number, ask: :parts(count, parts) }
  }

  from = random_courses(edit rng)
  offered = from.sum(course => credits[course])
  if offered > 0 and rng.chance(0.4) {
    Node { number, ask: :credits(rng.between(1, min(offered, 8)), from) }
  } else {
    Node { number, ask: :courses(rng.between(1, min(from.size, 2)), from) }
  }
}
