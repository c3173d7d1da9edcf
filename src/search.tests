import ./decided_cases
import ./degree_file
import ./model { Case }
import ./plan { Plan }
import ./samples { degree_of, model_uses, placements_text, plan_of, read_case }
import ./small_cases

fn best_placements(degree: Degree, plan: Plan) -> List<Placement> {
  var search = Search.new(degree, plan.earned)
  found = search.best(100_000)
  expect found.is_finished
  found.placements else panic("a finished search has an answer")
}

fn placed(parts: Str, plan_text: Str, rules: Str = "") -> Text {
  degree = degree_of(parts, rules)
  placements_text(degree, best_placements(degree, plan_of(degree, plan_text)))
}

test "a course that fits three requirements counts toward one" {
  expect placed(
    `"X": 1 course from A1, B1  "Y": 1 course from A1, C1  "Z": 1 course from A1, D1`,
    "A1",
  ) == "A1:X"
}

test "an earlier assignment is revised when a later requirement needs the course more" {
  expect placed(`"X": 1 course from A1, B1  "Y": 1 course from A1, C1, D1`, each("A1 B1", "B1 A1"))
    == "A1:Y B1:X"
}

test "credits are packed so that both totals are reached" {
  expect placed(`"X": 6 credits from any  "Y": 5 credits from any`, "D1 A1 E1 B1")
    == "A1:X B1:X D1:Y E1:Y"
}

test "a choice gives up an option that would starve another requirement" {
  expect placed(`"G": 1 of { "X": A1  "Y": all of B1, C1 }  "Z": 1 course from A1, D1`, "A1 B1 C1")
    == "A1:Z B1:Y C1:Y"
}

test "of two options that are equally near, the one that's begun is shown" {
  expect placed(`"G": 1 of { "X": C1  "Y": 2 courses from A1, B1 }`, "A1") == "A1:Y"
}

test "free electives get only what's left over" {
  expect placed(`"Free": 8 credits from any  "X": 4 credits from A1, B1, D1`, "A1 B1 C1")
    == "A1:X B1:X C1:Free"
}

test "a required course isn't spent on an elective" {
  expect placed(`"X": 1 course from A1, B1  "Y": A1`, "A1") == "A1:Y"
}

test "a limited share goes to the course that gains most by it" {
  parts = `"X": all of A1, D1  "Y": 4 credits from A1, B1, D1`
  expect placed(parts, "A1 D1", `share "X" with "Y" up to 1 course`) == "A1:X D1:X D1:Y"
  expect placed(parts, "A1 D1", `share "X" with "Y" up to 3 credits`) == "A1:X A1:Y D1:X"
}

test "a substitute goes where the course that it replaces isn't" {
  parts = `"X": 2 courses from A1, B1  "Y": 1 course from A1, C1, E1`
  expect placed(parts, "A1 B1 D1", `substitute D1 for A1 in "X"`) == "A1:Y B1:X D1=A1:X"
  expect placed(`"X": 2 courses from A1, B1`, "A1 D1", "substitute D1 for A1") == "A1:X"
}

test "a course goes where it keeps the degree within reach, though it would do more elsewhere" {
  parts = `"X": 3 credits from A1, B1  "Y": 7 credits from A1, D1`
  expect placed(parts, "A1") == "A1:Y"
}

test "courses that are alike don't make the search try every order of them" {
  var text = "", parts = "", plan_text = ""
  for number in 0..30 { text += "course C{number} 3 \"Course\"\n" }
  for number in 0..4 { parts += "\"R{number}\": 6 courses from C0..C29\n" }
  for number in 0..23 { plan_text += "C{number} " }
  degree = degree_file.parse("{text} degree \"D\": all of \{ {parts} }")
  expect best_placements(degree, plan_of(degree, plan_text)).size == 23
}

fn expect_as_good_as_model(case: Case) {
  (degree, plan) = read_case(case)
  uses = model_uses(degree, best_placements(degree, plan))
  expect case.is_legal(uses)
  future = case.future()
  expect case.distance(uses, future) == case.least_distance(future)
}

test "no assignment beats the search's, in a fixed set of small cases" {
  for seed in 0..1_000 { expect_as_good_as_model(small_cases.random_case(seed)) }
}

test "no assignment beats the search's, in new small cases" (seed: Int) {
  expect_as_good_as_model(small_cases.random_case(seed))
  expect_as_good_as_model(small_cases.random_case_with_dead_ends(seed))
}

test "no assignment beats the search's, with choices among listed courses" {
  for seed in 0..1_000 {
    expect_as_good_as_model(small_cases.random_case_with_course_lists(seed))
  }
}

test "no assignment beats the search's, where listed courses stand in for each other" {
  for seed in 0..1_000 {
    expect_as_good_as_model(small_cases.random_case_with_ladders(seed))
  }
}

test "no assignment beats the search's, where options are out of reach" {
  set_time_limit(120s)
  for seed in 0..1_000 {
    expect_as_good_as_model(small_cases.random_case_with_dead_ends(seed))
    expect_as_good_as_model(small_cases.random_case_with_shared_lines(seed))
  }
}

test "no assignment that keeps the decisions beats the search's" {
  set_time_limit(120s)
  for seed in 0..2_000 { expect_as_good_as_model(decided_cases.random_case(seed)) }
}

test "no assignment that keeps new decisions beats the search's" (seed: Int) {
  expect_as_good_as_model(decided_cases.random_case(seed))
}
