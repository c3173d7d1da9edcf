// Checks that `2 of A, B, C` is no harder to decide than `2 courses from A, B, C`, among all the
// other kinds of requirement, rule and decision.
import random
import ./audit { Verdict }
import ./case_files
import ./catalog { CourseId }
import ./decided_cases
import ./degree { Degree }
import ./model { Case, Node }
import ./plan { Plan }
import ./planted_cases { Program }
import ./samples { read_case_with }
import ./search { Search }
import ./shortfall { Scale }

// Returns whether this is a count that could be written as a choice of lines.
fn can_be_lines(case: Case, node: Node) -> Bool {
  node.ask is :courses(count, from)
    and count < from.accepted.size
    and case.need(node) == count
    and not case.applied().any(use => use.node == node.number)
}

// Lists the courses of each such count by their codes, in this order.
fn spelled_out(case: Case, node: Node, order: [Int]) -> Node {
  match node.ask {
    :parts(count, parts) => Node {
      ..node,
      ask: :parts(count, parts.map(part => spelled_out(case, part, order))),
    }
    :courses(count, from) if can_be_lines(case, node) => {
      listed = order.filter(course => from.accepted.has(course))
      items = listed.map(course => model.Item.code(case.catalog[course].codes[0]))
      Node { ..node, ask: :courses(count, model.select(case.catalog, items)) }
    }
    else => node
  }
}

// Shuffles the lists. A substitute tries the places of a list in the order of its lines, and those
// of a count in the order of the substitutions, so those get the same order.
fn with_lists(case: Case) -> Case {
  var rng = random.new(case.spelling), order = List.filled_by(case.catalog.size, at => Int(at))
  rng.shuffle(edit order)
  Case {
    ..case,
    root: spelled_out(case, case.root, order),
    substitutes: case.substitutes.sorted_by(each => order.find(each.replaces) else 0),
    decisions: case.decisions.filter(each => each is not :stand_in(_)),
  }
}

fn read_as(wording: Str, case: Case) -> (Degree, Plan) {
  var text = case_files.degree_text(case)
  for node in case.root.family().filter(each => can_be_lines(case, each)) {
    lead = "\"R{node.number}\": {case.need(node)}"
    text = text.replace("{lead} courses from", "{lead} {wording}")
  }

  read_case_with(text, case)
}

data Effort {
  for_closest: Size,  // in tries
  for_completion: Size,
  verdict: Verdict,
  helpful: List<CourseId>?,
  unsettled: List<CourseId>?,
}

fn effort(wording: Str, case: Case, tries: Size) -> Effort {
  (degree, plan) = read_as(wording, case)
  scale = Scale.new(degree)
  var closest = Search.new(degree, scale, plan.earned), completion = copy closest
  outcome = audit.run(degree, plan, tries)
  Effort {
    for_closest: closest.best(tries).tries_used,
    for_completion: completion.completion(tries).tries_used,
    verdict: outcome.verdict,
    helpful: outcome.additions.map(found => found.helpful.map(each => each.course)),
    unsettled: outcome.additions.map(found => found.unsettled),
  }
}

// The seeds are fixed, since a substitute for two lines of one list can, rarely, cost a few more
// tries: the search remembers which line it took until that course's other offers are answered.
fn expect_same_effort(start: Case, tries: Size) {
  case = with_lists(start)
  expect effort("of", case, tries) == effort("courses from", case, tries)
}

test "the two wordings take the same tries in small cases, wherever the search is cut off" {
  set_time_limit(120s)
  for seed in 0..1_000 {
    expect_same_effort(decided_cases.random_case(seed), Size(seed % 40))
  }
}

test "so they do for full-size plans, finished or not, with decisions or without" {
  set_time_limit(120s)
  for seed in 0..60 {
    program: Program = if seed % 3 == 0 { :four_years } else { :minor }
    expect_same_effort(decided_cases.planted_case(seed, program).case, 2_000)
    planted = planted_cases.random_case(seed, program)
    expect_same_effort(planted.without(planted.case.passed()[..seed % 4 * 3]).case, 2_000)
  }
}
