import random
import ./agenda
import ./assignment { check }
import ./decided_cases
import ./model { Case }
import ./own_places
import ./samples { degree_of, model_number, model_uses, placements_of, plan_of, read_case }
import ./small_cases

// Returns the names of the requirements that are out of reach.
fn out_of_reach(parts: Str, plan_text: Str, placed: Str = "", rules: Str = "") -> Text {
  degree = degree_of(parts, rules)
  reach = Reach.new(degree, plan_of(degree, plan_text).earned)
  var names = List<Text>()
  for id, is_within in reach.of_each(degree, placements_of(degree, placed)) {
    if not is_within { names.push(degree.requirements[id].name) }
  }

  names.join(" ")
}

test "a passed course is counted on only where it's assigned, and a failed one everywhere" {
  parts = `"X": 2 courses from A1, B1  "Y": 6 credits from A1, C1, E1  "Z": all of A1, D1`
  expect out_of_reach(parts, "A1", "A1:X") == "Y Z Degree"
  expect out_of_reach(parts, "A1", "A1:Y") == "X Z Degree"
  expect out_of_reach(parts, "A1 failed") == ""
}

test "a group is out of reach if too few of its parts are within it" {
  parts = `"G": 2 of { "X": A1  "Y": B1  "Z": C1 }`
  expect out_of_reach(parts, "A1") == "X"
  expect out_of_reach(parts, "A1 B1") == "X Y G Degree"
}

test "a substitute to come fills one place, with its own credits" {
  parts = each(`"X": all of A1, B1`, `"X": 2 of A1, B1, C1`, `"X": 6 credits from A1, B1`)
  for_both = "substitute D1 for A1  substitute D1 for B1"
  expect out_of_reach(parts, "A1 C1", rules: for_both) == ""
  expect out_of_reach(parts, "A1 B1 C1", rules: for_both) == "X Degree"
  expect out_of_reach(`"X": 3 credits from A1`, "A1", rules: "substitute E1 for A1") == "X Degree"
}

test "an assigned course may change its role, or give way to a larger one" {
  for_both = "substitute D1 for A1  substitute D1 for B1"
  expect out_of_reach(`"X": 2 courses from A1, B1`, "B1 D1", "D1=A1:X", for_both) == ""
  expect out_of_reach(`"X": 3 credits from A1`, "E1", "E1=A1:X", "substitute E1 for A1") == ""
}

test "substitutes to come fill several lines only as far as share within allows" {
  parts = `"X": all of A1, B1, C1, Z1`
  rules = """
    substitute D1 for A1  substitute D1 for B1  substitute E1 for C1  substitute E1 for Z1
    share within
    """
  for allowed in [`"X"`, `"X" up to 2 courses`, `"X" up to 5 credits`] {
    expect out_of_reach(parts, "A1 B1 C1 Z1", rules: "{rules} {allowed}") == ""
  }

  for refused in [`"Degree"`, `"X" up to 1 course`, `"X" share within "Degree" up to 4 credits`] {
    expect out_of_reach(parts, "A1 B1 C1 Z1", rules: "{rules} {refused}") == "X Degree"
  }
}

test "a passed substitute is counted on for just the lines that it fills" {
  rules = `substitute D1 for A1  substitute D1 for B1  share within "X"`
  expect out_of_reach(`"X": all of A1, B1`, "A1 B1 D1", "D1=A1:X", rules) == "X Degree"
}

// Places the courses at random, with one that isn't passed, and compares after each placement.
fn expect_like_model(case: Case) {
  (degree, plan) = read_case(case)
  reach = Reach.new(degree, plan.earned)
  var rng = random.new(case.spelling), placements = copy degree.applied
  larger = plan.plus(rng.below(case.catalog.size))
  var offers = larger.earned.flat_map(course => agenda.offers_for(degree, course))
  rng.shuffle(edit offers)
  nodes = case.root.family()
  for offer in offers {
    uses = model_uses(degree, placements)
    for id, is_within in reach.of_each(degree, placements) {
      expect is_within
        == case.is_within_reach(nodes[model_number(degree, id)], uses, case.not_passed())
    }

    more = own_places.restore(degree, placements + [offer.placement])
    if check(degree, larger, more) is not none { placements = more }
  }
}

test "what's within reach is what the model says, in a fixed set of small cases" {
  set_time_limit(120s)
  for seed in 0..500 {
    expect_like_model(small_cases.random_case_with_dead_ends(seed))
    expect_like_model(small_cases.random_case_with_ladders(seed))
    expect_like_model(small_cases.random_case_with_shared_lines(seed))
  }
}

test "what's within reach is what the model says, under an adviser's decisions" {
  set_time_limit(120s)
  for seed in 0..1_500 { expect_like_model(decided_cases.random_case(seed)) }
}
