// Draws degrees and plans that are small enough for the model to try every assignment.
import random { Rng }
import ./draws { one_of }
import ./model { Ask, Attempt, Case, Course, Node, Share, Substitute }

const course_count = 6

// The model may try every subset of the ways to use a plan's courses, so there can't be many.
pub const max_ways = 16

pub fn random_case(seed: Int) -> Case {
  var rng = random.new(seed), next_number = 0
  catalog = draws.catalog(edit rng, course_count)
  root = random_node(edit rng, catalog, edit next_number, 0)
  cut_to_size(random_case_on(edit rng, catalog, root))
}

// Returns a case with a choice between a long option and one course that hasn't been passed. It may
// be too large for `least_distance`.
pub fn random_case_with_long_option(seed: Int) -> Case {
  var rng = random.new(seed), next_number = 3
  catalog = draws.catalog(edit rng, course_count)
  first_course = Ask.courses(1, model.select(catalog, [draws.code_item(edit rng, catalog[0])]))
  var long_parts = List.filled_by(2, _ => random_node(edit rng, catalog, edit next_number, 1))
  long_parts.push(Node { number: next_number, ask: first_course })
  long_parts.push(Node { number: next_number + 1, ask: first_course })
  long = Node { number: 2, ask: :parts(4, long_parts) }
  short = Node { number: next_number + 2, ask: first_course }
  next_number += 3
  choice = Node { number: 1, ask: :parts(1, [long, short]) }
  other = random_node(edit rng, catalog, edit next_number, 1)
  var case = random_case_on(edit rng, catalog, Node { number: 0, ask: :parts(2, [choice, other]) })
  case.attempts.retain(attempt => attempt != Attempt { course: 0 })
  case
}

// Returns a case with two choices such as `2 of A, B, C, D`, which may themselves be options.
pub fn random_case_with_course_lists(seed: Int) -> Case {
  var rng = random.new(seed), next_number = 1, parts = List<Node>()
  catalog = draws.catalog(edit rng, course_count)
  for _ in 0..2 {
    lines = draws.lines(edit rng, catalog, rng.between(2, 5), next_number)
    parts.push(Node { number: next_number, ask: :parts(rng.between(1, lines.size - 1), lines) })
    next_number += 1 + lines.size
  }

  parts.push(random_node(edit rng, catalog, edit next_number, 1))
  root = Node { number: 0, ask: :parts(one_of(edit rng, [1, 2, 3, 3]), parts) }
  cut_to_size(random_case_on(edit rng, catalog, root))
}

// Returns a case whose options often need a course that's passed, and is wanted elsewhere.
pub fn random_case_with_dead_ends(seed: Int) -> Case {
  var rng = random.new(seed), next_number = 2
  catalog = draws.catalog(edit rng, course_count)
  first_course = Ask.courses(1, model.select(catalog, [draws.code_item(edit rng, catalog[0])]))
  var parts: List<Node> = [Node { number: 1, ask: first_course }]
  for _ in 0..rng.between(1, 2) {
    number = next_number
    next_number += 1
    options =
      List.filled_by(rng.between(2, 3), _ => short_list(edit rng, catalog, edit next_number))
    parts.push(Node { number, ask: :parts(rng.between(1, options.size - 1), options) })
  }

  var case = random_case_on(edit rng, catalog, Node { number: 0, ask: :parts(parts.size, parts) })
  case.attempts.truncate(rng.between(1, 4))
  case.attempts.insert(0, Attempt { course: 0 })
  case.shares.truncate(rng.below(3))
  cut_to_size(if rng.chance(0.3) { with_ladders(case) } else { case })
}

// Returns a count, a total or a list that needs all or most of its few courses.
fn short_list(edit rng: Rng, catalog: [Course], edit next_number: Int) -> Node {
  number = next_number
  next_number += 1
  size = rng.between(1, 3)
  count = max(size - one_of(edit rng, [0, 0, 1]), 1)
  if rng.chance(0.4) {
    next_number += size
    return Node { number, ask: :parts(count, draws.lines(edit rng, catalog, size, number)) }
  }

  listed = rng.sample(catalog, size)
  from = model.select(catalog, listed.map(course => draws.code_item(edit rng, course)))
  credits = listed[..count].sum(course => course.credits)
  Node {
    number,
    ask: if credits > 0 and rng.chance(0.5) {
      :credits(credits, from)
    } else {
      :courses(count, from)
    },
  }
}

// Returns a case with a limit on sharing that a new course could put to better use, so that taking
// it often unticks something. Its choices often have an option that's begun and could be dropped.
pub fn random_case_with_trade_offs(seed: Int) -> Case {
  var rng = random.new(seed), next_number = 1
  catalog = draws.catalog(edit rng, course_count)
  sides = List.filled_by(2, _ => short_lists(edit rng, catalog, edit next_number, 2))
  var case = random_case_on(edit rng, catalog, Node { number: 0, ask: :parts(2, sides) })
  case.attempts.truncate(rng.between(1, 4))
  case.shares.truncate(rng.below(2))
  case.shares.push(Share { reach: :between(sides[0], sides[1]), limit: :most_courses(1) })
  cut_to_size(case)
}

// Returns a group of short lists, or of further groups, down to this depth.
fn short_lists(edit rng: Rng, catalog: [Course], edit next_number: Int, depth: Int) -> Node {
  number = next_number
  next_number += 1
  parts = List.filled_by(rng.between(2, 3), _ => if depth > 1 and rng.chance(0.3) {
    short_lists(edit rng, catalog, edit next_number, depth - 1)
  } else {
    short_list(edit rng, catalog, edit next_number)
  })

  Node { number, ask: :parts(parts.size - rng.below(2), parts) }
}

// Returns a case with a list whose substitutes may each fill several lines, up to some limit.
pub fn random_case_with_shared_lines(seed: Int) -> Case {
  var rng = random.new(seed)
  catalog = draws.catalog(edit rng, course_count)
  lines = draws.lines(edit rng, catalog, rng.between(2, 5), 2)
  list = Node { number: 2, ask: :parts(lines.size - rng.below(2), lines) }
  var next_number = 3 + lines.size
  choice = Node {
    number: 1,
    ask: :parts(1, [list, short_list(edit rng, catalog, edit next_number)]),
  }

  other = short_list(edit rng, catalog, edit next_number)
  var case = random_case_on(edit rng, catalog, Node { number: 0, ask: :parts(2, [choice, other]) })
  case.shares.push(Share { reach: :inside(list), limit: draws.any_limit(edit rng) })
  for _ in 0..rng.between(2, 5) {
    course = rng.below(course_count)
    for from in rng.sample(lines, 2).filter_map(line => line.selection()) {
      replaces = from.accepted[0]
      if replaces != course {
        case.substitutes.push(Substitute { course, replaces, inside: list })
      }
    }
  }

  cut_to_size(case)
}

// Returns the case with substitutions among the courses that one requirement lists.
pub fn with_ladders(take case: Case) -> Case {
  var rng = random.new(case.spelling)
  for _ in 0..4 { case.substitutes += draws.ladder(edit rng, case) }
  case
}

pub fn random_case_with_ladders(seed: Int) -> Case {
  case = if seed % 2 == 0 { random_case(seed) } else { random_case_with_course_lists(seed) }
  cut_to_size(with_ladders(case))
}

// Drops attempts until the model can try every assignment.
fn cut_to_size(take case: Case) -> Case {
  while case.all_ways().size > max_ways { case.attempts.pop() }
  case
}

fn random_case_on(edit rng: Rng, catalog: [Course], root: Node) -> Case {
  var attempts = List.filled_by(rng.below(9), _ => Attempt { course: rng.below(course_count) })
  attempts += draws.setbacks(edit rng, course_count)
  rng.shuffle(edit attempts)
  shares = List.filled_by(rng.below(6), _ => draws.share(edit rng, root)).filter_map(share => share)
  var case = Case {
    catalog,
    root,
    shares,
    substitutes: [],
    attempts,
    spelling: rng.below(1_000_000),
  }

  for _ in 0..rng.below(6) { case.substitutes += draws.substitutes(edit rng, case) }

  case
}

fn random_node(edit rng: Rng, catalog: [Course], edit next_number: Int, depth: Int) -> Node {
  number = next_number
  next_number += 1
  if next_number < 7 and rng.chance([0.95, 0.35, 0.2, 0.0][depth]) {
    parts = List.filled_by(rng.between(2, 3), _ => {
      random_node(edit rng, catalog, edit next_number, depth + 1)
    })

    count = if rng.chance(if depth == 0 { 0.8 } else { 0.3 }) {
      parts.size
    } else {
      rng.between(1, parts.size)
    }

    return Node { number, ask: :parts(count, parts) }
  }

  if rng.chance(0.2) {
    lines = draws.lines(edit rng, catalog, rng.between(2, 3), number)
    next_number += lines.size
    return Node { number, ask: :parts(lines.size - one_of(edit rng, [0, 0, 1]), lines) }
  }

  from = draws.selection(edit rng, catalog)
  offered = from.accepted.sum(course => catalog[course].credits)
  if offered > 0 and rng.chance(0.4) {
    hundredths =
      100 * rng.between(1, min(offered.ceil_div(100), 8)) - one_of(edit rng, [0, 0, 0, 25, 50])
    Node { number, ask: :credits(min(hundredths, offered), from) }
  } else {
    Node { number, ask: :courses(rng.between(1, min(from.accepted.size, 2)), from) }
  }
}
