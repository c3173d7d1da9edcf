import ./case_files
import ./degree_file
import ./samples { degree_of, model_number, model_uses, placements_text, plan_of }
import ./small_cases

test "the verdict is complete, incomplete or, with too few tries, undecided" {
  degree = degree_of(`"X": 1 course from A1, B1  "Y": 1 course from A1, C1, D1`)
  expect run(degree, plan_of(degree, "A1 B1"), 100).verdict == :complete
  expect run(degree, plan_of(degree, "A1"), 100).verdict == :incomplete
  expect run(degree, plan_of(degree, "A1"), 0).verdict == :undecided
  expect run(degree, plan_of(degree, ""), 0).verdict == :incomplete
}

// Wherever the search is cut off, its marks are true and the plan isn't blamed.
fn expect_honest(seed: Int, tries: Size) {
  case = small_cases.random_case(seed)
  degree = degree_file.parse(case_files.degree_text(case))
  audit = run(degree, plan_of(degree, case_files.plan_text(case)), tries)
  uses = model_uses(degree, audit.assignment.placements)
  expect case.is_legal(uses)
  for id, is_met in audit.assignment.is_met {
    expect is_met == case.is_met(case.root.family()[model_number(degree, id)], uses)
  }

  match audit.verdict {
    :complete => expect case.is_met(case.root, uses)
    :incomplete => expect case.distance(uses) == case.least_distance() > 0
    :undecided => expect not case.is_met(case.root, uses)
  }
}

test "a search that's cut off at any point gives an honest audit" {
  for seed in 0..150 {
    for tries in [0, 1, 2, 3, 5, 8, 13, 21, 34, 1_000] { expect_honest(seed, tries) }
  }
}

test "new small cases get an honest audit" (seed: Int, tries: u8) { expect_honest(seed, tries) }

const core = `"Core": all of A1, B1  "X": 1 course from C1, D1`
const for_both = "substitute D1 for A1  substitute D1 for B1"

test "a substitute for two lines of one requirement fills just one, though it may be shared" {
  degree = degree_of(core, "{for_both}  share within \"Degree\"")
  alone = run(degree, plan_of(degree, "D1"), 100)
  expect alone.verdict == :incomplete
  expect placements_text(degree, alone.assignment.placements) == "D1:X D1=A1:Core"
  expect run(degree, plan_of(degree, each("D1 A1", "D1 B1")), 100).verdict == :complete
}

test "it fills both lines if the rule is to share within that very requirement" {
  degree = degree_of(core, "{for_both}  share within \"Core\"")
  expect run(degree, plan_of(degree, "C1 D1"), 100).verdict == :complete
}
