import ./decided_cases
import ./degree_file
import ./model { Case }
import ./planted_cases
import ./samples { audit_case, audit_of, degree_of, model_uses, placements_text, plan_of }
import ./small_cases

// Returns each helpful course's whole assignment.
fn helpful(parts: Str, plan_text: Str, rules: Str = "") -> List<Text> {
  degree = degree_of(parts, rules)
  found = audit_of(degree, plan_text).suggestions else return []
  expect found.unjudged.is_empty()
  found.helpful.map(suggestion => placements_text(degree, suggestion.assignment.placements))
}

test "a course helps if it frees one that another requirement needs" {
  parts = `"X": 1 course from A1, B1  "Y": 1 course from A1, C1, D1`
  expect helpful(parts, "A1") == ["A1:Y B1:X", "A1:X C1:Y", "A1:X D1:Y"]
}

test "a suggestion moves no course that could stay where it is" {
  parts = `"X": 1 course from A1, B1  "Y": 1 course from A1, C1  "Total": 9 credits from any`
  expect helpful(parts, "A1 C1", `share "Total" with everything`)[0]
    == "A1:Total A1:X B1:Total C1:Total C1:Y"
}

test "a course that's earned doesn't help again, but one that was failed does" {
  expect helpful(`"X": 2 courses from A1, B1`, "A1, B1 failed") == ["A1:X B1:X"]
}

test "a course doesn't help a requirement that's met, or an option that stays further off" {
  parts = `"X": 1 course from A1, B1  "G": 1 of { "Y": C1  "Z": all of D1, E1 }`
  expect helpful(parts, "A1") == ["A1:X C1:Y"]
}

test "a course that only brings a longer option level doesn't help, whatever the credits" {
  credits = each("3", "3.5", "7", "2.75", "3.33", "4.25")
  degree = degree_file.parse("""
    course A1 3 "Alpha"  course B1 3 "Beta"  course C1 {credits} "Gamma"
    degree "D": 1 of \{ "Two": all of A1, B1  "One": {credits} credits from C1 }
    """)
  found = audit_of(degree, "").suggestions else panic("it's incomplete")
  expect found.helpful.map(suggestion => degree.course(suggestion.course).code) == ["C1"]
}

test "a suggested course is still counted on by every requirement that needs it" {
  expect helpful(`"X": A1  "G": 1 of { "Y": A1  "Z": all of B1, C1 }`, "") == ["A1:X"]
}

test "a substitute helps, unless the course that it replaces is already there" {
  parts = `"X": 2 courses from A1, B1`
  rules = "substitute C1 for A1  substitute D1 for B1"
  expect helpful(parts, "A1", rules) == ["A1:X B1:X", "A1:X D1=B1:X"]
}

test "a missing course and its substitute each help in their own way" {
  expect helpful(`"X": A1`, "", "substitute B1 for A1") == ["A1:X", "B1=A1:X"]
}

test "a course that's hard to judge doesn't use up the tries of those after it" {
  var text = `course H1 3 "Hard"`, parts = "", plan_text = ""
  for number in 0..12 { text += " course C{number} 3 \"Course\"" }
  for number in 0..12 { plan_text += "C{number} " }
  for number in 0..5 { parts += "\"R{number}\": 3 courses from C0..C11, H1\n" }
  degree =
    degree_file.parse("{text} course E1 3 \"Easy\" degree \"D\": all of \{ {parts} \"E\": E1 }")
  plan = plan_of(degree, plan_text)
  var search = Search.new(degree, plan.earned)
  closest = try assignment.check(degree, plan, try search.best(1_000_000).placements)
  found = find(degree, plan, closest, edit search, 120)
  expect found.helpful.any(suggestion => degree.course(suggestion.course).code == "E1")
}

// With enough tries, exactly the courses that help are found. With fewer, none is dropped silently.
fn expect_like_model(case: Case, tries: Size) {
  (degree, _, outcome) = audit_case(case, tries)
  found = outcome.suggestions else return
  has_enough = tries >= 10_000
  if has_enough { expect found.unjudged.is_empty() }

  // The added course is still among those to come.
  future = case.future()
  distance = case.least_distance(future)
  for course in 0..case.catalog.size {
    larger = case.plus(course)
    if found.helpful.first_where(each => each.course == course) is some(suggestion) {
      uses = model_uses(degree, suggestion.assignment.placements)
      expect larger.is_legal(uses) and larger.distance(uses, future) < distance
      if has_enough {
        expect larger.distance(uses, future) == larger.least_distance(future)
      }
    } else {
      expect found.unjudged.has(course) or larger.least_distance(future) == distance
    }
  }
}

test "the suggestions are the model's, in a fixed set of small cases" {
  for seed in 0..500 { expect_like_model(small_cases.random_case(seed), 10_000) }
}

test "when tries run out, a course that might help is called unjudged" {
  for seed in 0..200 {
    for tries in [0, 3, 12] { expect_like_model(small_cases.random_case(seed), tries) }
  }
}

test "the suggestions are the model's, in new small cases" (seed: Int) {
  expect_like_model(small_cases.random_case(seed), 10_000)
}

test "the suggestions are the model's, with choices among listed courses" {
  for seed in 0..500 {
    expect_like_model(small_cases.random_case_with_course_lists(seed), 10_000)
  }
}

test "the suggestions are the model's, where listed courses stand in for each other" {
  set_time_limit(120s)
  for seed in 0..300 {
    expect_like_model(small_cases.random_case_with_ladders(seed), 10_000)
  }
}

test "the suggestions are the model's, where options are out of reach" {
  set_time_limit(120s)
  for seed in 0..400 {
    expect_like_model(small_cases.random_case_with_dead_ends(seed), 10_000)
    expect_like_model(small_cases.random_case_with_dead_ends(seed), Size(seed % 16))
  }

  for seed in 0..100 {
    expect_like_model(small_cases.random_case_with_shared_lines(seed), 10_000)
  }
}

test "the suggestions are the model's, under an adviser's decisions" {
  set_time_limit(120s)
  for seed in 0..600 {
    expect_like_model(decided_cases.random_case(seed), 10_000)
    expect_like_model(decided_cases.random_case(seed), Size(seed % 16))
  }
}

test "the one course that a four-year plan lacks is suggested, or else called unjudged" {
  set_time_limit(120s)
  var suggested = 0
  for seed in 0..80 {
    planted = planted_cases.random_case(seed)
    lacking = planted.uses[seed % planted.uses.size].course
    case = planted.without([lacking]).case
    (degree, _, outcome) = audit_case(case, 10_000)
    found = outcome.suggestions else continue
    future = case.not_passed()
    distance = case.distance(model_uses(degree, outcome.shown.placements), future)
    expect distance < model.out_of_reach
    for suggestion in found.helpful {
      uses = model_uses(degree, suggestion.assignment.placements)
      expect case.plus(suggestion.course).is_legal(uses) and case.distance(uses, future) < distance
    }

    if found.unjudged.has(lacking) { continue }
    expect found.helpful.any(suggestion => suggestion.course == lacking)
    suggested += 1
  }

  expect suggested >= 30  // Calling every course unjudged would pass otherwise.
}
