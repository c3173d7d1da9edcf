// Draws full-size plans that are known to complete their degree. They're far too large to try every
// assignment, so an assignment is drawn first, and the degree is then made to ask for just that
// much.
import random { Rng }
import ./draws { one_of }
import ./model { Attempt, Case, Course, Node, Share, Use }

// The search can nearly always finish with a minor, so there a fault shows as a wrong verdict.
pub table Program | catalog_size: Size | min_sections: Int | min_passed: Int {
  minor           | 24                 | 1                 | 12
  four_years      | 60                 | 3                 | 30
}

// `uses` is one legal assignment.
pub data Planted { case: Case, uses: List<Use> }

// Returns a case with an assignment that completes its degree.
pub fn random_case(seed: Int, program: Program = :four_years) -> Planted {
  var rng = random.new(seed)
  loop {
    planted = plant(edit rng, loose_case(edit rng, program)) else continue
    if planted.case.passed().size >= program.min_passed { return planted }
  }
}

pub fn Planted.without(self, courses: [Int]) -> Planted {
  attempts = @case.attempts.filter(attempt => not courses.has(attempt.course))
  Planted {
    case: Case { ..@case, attempts },
    uses: @uses.filter(use => not courses.has(use.course)),
  }
}

// Returns a degree whose amounts and limits are still to be set. It ends with a credit total.
fn loose_case(edit rng: Rng, program: Program) -> Case {
  catalog = draws.catalog(edit rng, program.catalog_size)
  var next_number = 1
  var parts = List.filled_by(
    program.min_sections + rng.below(2),
    _ => random_node(edit rng, catalog, edit next_number, 0),
  )
  total = Node { number: next_number, ask: :credits(1, model.select(catalog, [:any_course])) }
  parts.push(total)
  root = Node { number: 0, ask: :parts(parts.size, parts) }
  shares: List<Share> = [Share { reach: :everything(total), limit: :unlimited }]
  var case = Case {
    catalog,
    root,
    shares,
    substitutes: [],
    attempts: [],
    spelling: rng.below(1_000_000),
  }

  for _ in 0..rng.between(2, 8) {
    if draws.share(edit rng, root) is some(share) { case.shares.push(share) }
    case.substitutes += draws.substitutes(edit rng, case)
  }

  case
}

fn random_node(edit rng: Rng, catalog: [Course], edit next_number: Int, depth: Int) -> Node {
  number = next_number
  next_number += 1
  if rng.chance([1.0, 0.3, 0.2, 0.0][depth]) {
    size = if depth == 0 { rng.between(3, 5) } else { rng.between(2, 3) }
    parts = List.filled_by(size, _ => random_node(edit rng, catalog, edit next_number, depth + 1))
    is_choice = rng.chance(if depth == 1 { 0.8 } else { 0.2 })
    return Node {
      number,
      ask: :parts(if is_choice { rng.between(1, size - 1) } else { size }, parts),
    }
  }

  if rng.chance(0.2) {
    lines = draws.lines(edit rng, catalog, rng.between(2, 4), number)
    next_number += lines.size
    return Node { number, ask: :parts(lines.size - one_of(edit rng, [0, 0, 1]), lines) }
  }

  from = draws.selection(edit rng, catalog)
  offered = from.accepted.sum(course => catalog[course].credits)
  if offered > 0 and rng.chance(0.4) {
    Node { number, ask: :credits(min(offered, 600), from) }
  } else {
    Node { number, ask: :courses(min(from.accepted.size, 2), from) }
  }
}

// Returns none if some requirement was left with no course.
fn plant(edit rng: Rng, loose: Case) -> Planted? {
  unlimited = Case {
    ..loose,
    shares: loose.shares.map(share => Share { ..share, limit: :unlimited }),
  }

  course_count = loose.catalog.size
  var pools = pursued(edit rng, loose.root), uses = List<Use>()
  total = try pools.pop()
  for pool in pools.sorted_by(pool => pool.selection()?.accepted.size else 0) {
    var courses = List.filled_by(course_count, course => Int(course))
    rng.shuffle(edit courses)

    // A course that can be shared is, so that the degree can't be met without its sharing rules.
    courses.sort_by(course => not uses.any(use => use.course == course))
    wanted = if pool.line_of is none { rng.between(1, 4) } else { 1 }
    if place(unlimited, pool, courses, wanted, edit uses) == 0 { return none }
  }

  passed = Set.of(uses.map(use => use.course)).keys()
  _ = place(unlimited, total, passed, passed.size, edit uses)

  // A few courses are retaken, or aren't needed.
  var attempts = passed.map(course => Attempt { course }) + draws.setbacks(edit rng, course_count)
  for _ in 0..rng.below(4) { attempts.push(Attempt { course: rng.below(course_count) }) }
  rng.shuffle(edit attempts)
  root = tightened(loose, loose.root, uses)
  shares = loose.shares.map(share => used_up(loose, share, uses))
  Planted { case: Case { ..loose, root, shares, attempts }, uses }
}

// Returns the counts and totals of one way through the choices, in the checklist's order.
fn pursued(edit rng: Rng, node: Node) -> List<Node> {
  :parts(count, parts) = node.ask else return [node]
  chosen = rng.sample(parts, count).sorted_by(part => part.number)
  chosen.flat_map(part => pursued(edit rng, part))
}

// Counts up to `wanted` of the courses toward the pool, and returns how many it did.
fn place(case: Case, pool: Node, courses: [Int], wanted: Int, edit uses: List<Use>) -> Int {
  var placed = 0
  for course in courses {
    if placed == wanted or not case.adds_to(pool, course) { continue }
    for use in case.ways_to_use(course, pool) {
      if uses.all(other => case.can_coexist(use, other)) and case.fills_own_places(uses + [use]) {
        uses.push(use)
        placed += 1
      }
    }
  }

  placed
}

// Makes each count and total that has courses ask for all that it has.
fn tightened(case: Case, node: Node, uses: [Use]) -> Node {
  here = uses.filter(use => use.node == node.number).map(use => use.course)
  match node.ask {
    :parts(count, parts) => Node {
      ..node,
      ask: :parts(count, parts.map(part => tightened(case, part, uses))),
    }
    _ if here.is_empty() => node
    :courses(_, from) => Node { ..node, ask: :courses(here.size, from) }
    // A substitute may bring more credits than the list offers, which a degree can't ask for.
    :credits(_, from) => Node {
      ..node,
      ask: :credits(min(case.credits(here), case.credits(from.accepted)), from),
    }
  }
}

// Makes a rule's limit just what the assignment uses.
fn used_up(case: Case, share: Share, uses: [Use]) -> Share {
  courses = share.courses_in(uses)
  match share.limit {
    :unlimited => share
    :most_courses(_) => Share { ..share, limit: :most_courses(courses.size) }
    :most_credits(_) => Share { ..share, limit: :most_credits(case.credits(courses)) }
  }
}
