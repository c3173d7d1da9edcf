// Checks that `2 of A, B, C` is no harder to decide than `2 courses from A, B, C`, among all the
// other kinds of requirement, rule and decision.
import random
import server/scenarios
import ./audit { Audit, Verdict }
import ./case_files
import ./catalog { CourseId }
import ./command { run_decisions, with_degree }
import ./decided_cases
import ./degree { Degree }
import ./degree_file
import ./model { Case, Node }
import ./plan { Plan }
import ./planted_cases { Program }
import ./samples { audit_of, read_case_with }
import ./search { Search }

// Returns whether this is a count that could be written as a choice of lines.
fn can_be_lines(case: Case, node: Node) -> Bool {
  node.ask is :courses(count, from)
    and count < from.accepted.size
    and case.need(node) == count
    and not case.applied().any(use => use.node == node.number)
}

// Lists the courses of each such count by their codes, in this order.
fn spelled_out(case: Case, node: Node, order: [Int]) -> Node {
  match node.ask {
    :parts(count, parts) => Node {
      ..node,
      ask: :parts(count, parts.map(part => spelled_out(case, part, order))),
    }
    :courses(count, from) if can_be_lines(case, node) => {
      listed = order.filter(course => from.accepted.has(course))
      items = listed.map(course => model.Item.code(case.catalog[course].codes[0]))
      Node { ..node, ask: :courses(count, model.select(case.catalog, items)) }
    }
    else => node
  }
}

// Shuffles the lists. A substitute tries the places of a list in the order of its lines, and those
// of a count in the order of the substitutions, so those get the same order.
fn with_lists(case: Case) -> Case {
  var rng = random.new(case.spelling), order = List.filled_by(case.catalog.size, at => Int(at))
  rng.shuffle(edit order)
  Case {
    ..case,
    root: spelled_out(case, case.root, order),
    substitutes: case.substitutes.sorted_by(each => order.find(each.replaces) else 0),
    decisions: case.decisions.filter(each => each is not :stand_in(_)),
  }
}

fn read_as(wording: Str, case: Case) -> (Degree, Plan) {
  var text = case_files.degree_text(case)
  for node in case.root.family().filter(each => can_be_lines(case, each)) {
    lead = "\"R{node.number}\": {case.need(node)}"
    text = text.replace("{lead} courses from", "{lead} {wording}")
  }

  read_case_with(text, case)
}

data Effort {
  for_closest: Size,  // in tries
  for_completion: Size,
  verdict: Verdict,
  helpful: List<CourseId>?,
  unjudged: List<CourseId>?,
}

fn effort(wording: Str, case: Case, tries: Size) -> Effort {
  (degree, plan) = read_as(wording, case)
  var closest = Search.new(degree, plan.earned), completion = copy closest
  outcome = audit.run(degree, plan, tries)
  Effort {
    for_closest: closest.best(tries).tries_used,
    for_completion: completion.completion(tries).tries_used,
    verdict: outcome.verdict,
    helpful: outcome.suggestions.map(found => found.helpful.map(each => each.course)),
    unjudged: outcome.suggestions.map(found => found.unjudged),
  }
}

// The seeds are fixed, since a substitute for two lines of one list can, rarely, cost a few more
// tries: the search remembers which line it took until that course's other offers are answered.
fn expect_same_effort(start: Case, tries: Size) {
  case = with_lists(start)
  expect effort("of", case, tries) == effort("courses from", case, tries)
}

test "the two wordings take the same tries in small cases, wherever the search is cut off" {
  set_time_limit(120s)
  for seed in 0..1_000 {
    expect_same_effort(decided_cases.random_case(seed), Size(seed % 40))
  }
}

test "the two wordings take the same tries for full-size plans, with decisions or without" {
  set_time_limit(120s)
  for seed in 0..60 {
    program: Program = if seed % 3 == 0 { :four_years } else { :minor }
    expect_same_effort(decided_cases.planted_case(seed, program).case, 2_000)
    planted = planted_cases.random_case(seed, program)
    expect_same_effort(planted.without(planted.case.passed()[..seed % 4 * 3]).case, 2_000)
  }
}

// Audits a degree whose areas are each `2 {wording} A, B, C…`. The lists are all as long, and they
// and the plan are in the catalog's order, so that the wording has no tie to break differently.
fn audit_of_areas(seed: Int, wording: Str, tries: Size) -> Audit {
  var rng = random.new(seed), catalog = "", areas = List<Text>()
  codes = List.filled_by(60, number => "C{number + 100}")
  for code in codes { catalog += "course {code} 3 \"Course\"\n" }
  list_size = rng.between(4, 30)
  for area in 0..rng.between(4, 9) {
    listed = rng.sample(codes, list_size).sorted().join(", ")
    areas.push("\"Area {area}\": {rng.between(1, 3)} {wording} {listed}\n")
  }

  track = "\"Track\": {rng.between(1, 3)} of \{ {areas[..3].join("")} }"
  degree = degree_file.parse("""
    {catalog} degree "D": all of \{ {track} {areas[3..].join("")} }
    share within "D" up to {rng.below(3)} courses
    """)
  audit_of(degree, rng.sample(codes, rng.below(20)).sorted().join(" "), tries)
}

test "`2 of A, B, C` is decided in as few tries as `2 courses from A, B, C`" (
  seed: Int,
  tries: u8,
) {
  lines = audit_of_areas(seed, "of", Int(tries) * 10)
  count = audit_of_areas(seed, "courses from", Int(tries) * 10)
  expect lines.verdict == count.verdict
  expect lines.suggestions.map(found => found.unjudged)
    == count.suggestions.map(found => found.unjudged)
  expect lines.suggestions.map(found => found.helpful.map(each => each.course))
    == count.suggestions.map(found => found.helpful.map(each => each.course))
}

test "a second-year plan gets its answer, where each area is 2 of a long list" {
  var catalog = "", areas = "", plan_text = ""
  for number in 0..100 { catalog += "course C{number} 3 \"Course\"\n" }
  for area in 0..8 {
    listed = List.filled_by(30, at => "C{(11 * area + 3 * at) % 100}")
    areas += "\"Area {area}\": 2 of {listed.join(", ")}\n"
  }

  for number in 0..12 { plan_text += "C{7 * number} " }
  degree = degree_file.parse("{catalog} degree \"D\": all of \{ {areas} }")
  outcome = audit_of(degree, plan_text, 20_000)
  expect outcome.verdict == :incomplete
  expect outcome.suggestions?.unjudged.size == 0
}

// Returns a degree of eight majors and thirteen areas, as the track that's beside a thesis. Its 42
// courses just complete it.
fn thirteen_areas(wording: Str) -> Text {
  numbers = List.filled_by(42, at => at + 1)
  var text = numbers.map(c => "course C{c} 3 \"T\"\n").join(""), parts = ""
  for m in 0..8 {
    parts += "\"M{m}\": 2 courses from C{3 * m + 1}..C{3 * m + 3}\n"
  }

  for a in 1..=13 {
    listed = numbers.filter(c => (c * c * a + c + a * a) % 73 < 27).map(c => "C{c}")
    parts += "\"A{a}\": 2 {wording} {listed.join(", ")}\n"
  }

  text + """
    course THES400 6 "Thesis"
    degree "Route": 1 of \{ "By thesis": THES400  "By courses": all of \{ {parts} } }
    """
}

test "a plan of 42 courses is soon found complete, however its areas are worded" with scenarios {
  with_degree(thirteen_areas(each("courses from", "of")), () => {
    plan_text = List.filled_by(42, at => "C{at + 1}").join(", ")
    expect run_decisions(plan_text, `choose "By courses"`, "--tries 100").exit_code == 0

    other_track = run_decisions(plan_text, `choose "By thesis"`, "--tries 100")
    expect other_track.exit_code == 1
    expect other_track.stdout.ends_with("this plan would complete the degree.\n")
  })
}
