import ./decided_cases
import ./degree_file
import ./model { Case }
import ./planted_cases { Program }
import ./samples { audit_case, degree_of, model_number, model_uses, placements_text, plan_of }
import ./small_cases

test "the verdict is complete, incomplete or, with too few tries, undecided" {
  degree = degree_of(`"X": 1 course from A1, B1  "Y": 1 course from A1, C1, D1`)
  expect run(degree, plan_of(degree, "A1 B1"), 100).verdict == :complete
  expect run(degree, plan_of(degree, "A1"), 100).verdict == :incomplete
  expect run(degree, plan_of(degree, "A1"), 0).verdict == :undecided
  expect run(degree, plan_of(degree, ""), 0).verdict == :incomplete
}

// Wherever the search is cut off, its marks are true and the plan isn't blamed.
fn expect_honest(case: Case, tries: Size) {
  (degree, _, audit) = audit_case(case, tries)
  uses = model_uses(degree, audit.shown.placements)
  expect case.is_legal(uses)
  for id, is_met in audit.shown.is_met {
    expect is_met == case.is_met(case.root.family()[model_number(degree, id)], uses)
  }

  // Applied courses come first, so what they meet takes no other.
  applied = case.applied()
  expect uses.all(use => applied.has(use) or not case.is_met(case.root.family()[use.node], applied))

  match audit.verdict {
    :complete => expect case.is_met(case.root, uses)
    :incomplete =>
      expect case.distance(uses, case.future()) == case.least_distance(case.future()) > 0
    :undecided => expect not case.is_met(case.root, uses)
  }
}

test "a search that's cut off at any point gives an honest audit" {
  for seed in 0..150 {
    for tries in [0, 1, 2, 3, 5, 8, 13, 21, 34, 1_000] {
      expect_honest(small_cases.random_case(seed), tries)
      expect_honest(small_cases.random_case_with_dead_ends(seed), tries)
    }
  }
}

test "new small cases get an honest audit" (seed: Int, tries: u8) {
  expect_honest(small_cases.random_case(seed), tries)
}

test "cases with decisions get an honest audit, which keeps them even if it's undecided" {
  set_time_limit(120s)
  for seed in 0..400 {
    for tries in [0, 1, 3, 8, 1_000] { expect_honest(decided_cases.random_case(seed), tries) }
  }
}

const core = `"Core": all of A1, B1  "X": 1 course from C1, D1`
const for_both = "substitute D1 for A1  substitute D1 for B1"

test "a substitute for two lines of one requirement fills just one, though it may be shared" {
  degree = degree_of(core, "{for_both}  share within \"Degree\"")
  alone = run(degree, plan_of(degree, "D1"), 100)
  expect alone.verdict == :incomplete
  expect placements_text(degree, alone.shown.placements) == "D1:X D1=A1:Core"
  expect run(degree, plan_of(degree, each("D1 A1", "D1 B1")), 100).verdict == :complete
}

test "a substitute fills two lines if the rule is to share within that very requirement" {
  degree = degree_of(core, "{for_both}  share within \"Core\"")
  expect run(degree, plan_of(degree, "C1 D1"), 100).verdict == :complete
}

fn audit_text(parts: Str, rules: Str, plan_text: Str) -> Text {
  degree = degree_of(parts, rules)
  audit = run(degree, plan_of(degree, plan_text), 100)
  "{audit.verdict.name} {placements_text(degree, audit.shown.placements)}"
}

const ladder = "substitute B1 for A1  substitute C1 for B1"

test "a listed course stands in alike in every kind of requirement, and nothing chains" {
  parts = each(
    `"X": all of A1, B1`,
    `"X": 2 of A1, B1, E1`,
    `"X": 2 courses from A1, B1`,
    `"X": 6 credits from A1, B1`,
  )
  expect audit_text(parts, ladder, each("B1 C1", "C1 B1")) == "complete B1=A1:X C1=B1:X"
  expect audit_text(parts, ladder, "B1") == "incomplete B1:X"
  expect audit_text(parts, ladder, "C1") == "incomplete C1=B1:X"
  expect audit_text(parts, ladder, "B1 A1 C1") == "complete A1:X B1:X"
}

test "a listed course fills its own line and another only by share within that requirement" {
  expect audit_text(core, "{ladder}  share within \"Core\"", "B1")
    == "incomplete B1:Core B1=A1:Core"
  expect audit_text(core, "{ladder}  share within \"Degree\"", "B1") == "incomplete B1:Core"
}

test "two courses that substitute for each other keep their own places" {
  rules = "substitute B1 for A1  substitute A1 for B1"
  expect audit_text(each(`"X": all of A1, B1`, `"X": 2 courses from A1, B1`), rules, "B1 A1")
    == "complete A1:X B1:X"
}

test "a long ladder of substitutions gets its answer, in any kind of requirement" {
  codes = List.filled_by(31, number => "C{number}")
  var text = codes.map(code => "course {code} 3 \"Course\"\n").join("")
  wording = each("all of", "30 courses from", "90 credits from")
  text += "degree \"D\": {wording} {codes[..30].join(", ")}\n"
  for number in 0..30 { text += "substitute C{number + 1} for C{number}\n" }
  degree = degree_file.parse(text)
  expect run(degree, plan_of(degree, codes[1..].join(" ")), 20_000).verdict == :complete
  halfway = run(degree, plan_of(degree, codes[1..15].join(" ")), 5_000)
  expect halfway.suggestions?.unjudged.size == 0
}

// Returns the verdict, once the model has agreed that the assignment is legal and that it's
// complete just if the verdict says so. With it comes the distance to the degree.
fn judged(case: Case, tries: Size) -> (Verdict, Int) {
  (degree, _, audit) = audit_case(case, tries)
  uses = model_uses(degree, audit.shown.placements)
  expect case.is_legal(uses)
  expect (audit.verdict is :complete) == case.is_met(case.root, uses)
  (audit.verdict, case.distance(uses, case.not_passed()))
}

fn verdict_on_planted(seed: Int, program: Program, tries: Size) -> Verdict {
  planted = planted_cases.random_case(seed, program)
  case = planted.case
  expect case.is_legal(planted.uses) and case.is_met(case.root, planted.uses)
  judged(case, tries).0
}

test "a minor of a dozen courses or more is found to be complete, with the default tries" {
  set_time_limit(120s)
  for seed in 0..500 {
    expect verdict_on_planted(seed, :minor, 5_000_000) == :complete
  }
}

// These plans have no slack, so some take far more tries than a test can afford.
test "a four-year plan that completes its degree is never called incomplete" {
  set_time_limit(120s)
  verdicts = List.filled_by(200, seed => verdict_on_planted(seed, :four_years, 10_000))
  expect not verdicts.has(:incomplete)
  expect verdicts.count(verdict => verdict is :complete) >= 135  // A slower search would show here.
}

test "a new complete plan isn't called incomplete, at any cutoff" (
  seed: Int,
  program: Program,
  tries: u8,
) {
  expect verdict_on_planted(seed, program, Int(tries) * 10) is not :incomplete
}

test "a plan is never called incomplete if an assignment that keeps its decisions completes it" {
  set_time_limit(120s)
  for seed in 0..200 {
    expect judged(decided_cases.planted_case(seed, :minor).case, 5_000_000).0 == :complete
  }

  for seed in 0..60 {
    expect judged(decided_cases.planted_case(seed, :four_years).case, 10_000).0 is not :incomplete
  }
}

test "no known assignment of a four-year plan with gaps comes closer than the audit's" {
  set_time_limit(120s)
  var compared = 0
  for seed in 0..60 {
    planted = planted_cases.random_case(seed)
    short = planted.without(planted.case.passed()[..1 + seed % 4 * 6])
    (verdict, distance) = judged(short.case, 10_000)
    if verdict is not :incomplete { continue }
    expect distance <= short.case.distance(short.uses, short.case.not_passed()) < model.out_of_reach

    // The search meets the courses in another order, but has to end up just as close.
    (other_verdict, other_distance) =
      judged(Case { ..short.case, attempts: short.case.attempts.reversed() }, 10_000)
    if other_verdict is :undecided { continue }
    expect other_distance == distance
    compared += 1
  }

  expect compared >= 20  // Giving up on every plan would pass otherwise.
}
