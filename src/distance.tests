import ./assignment { check }
import ./degree_file
import ./samples { decided, degree_of, placements_of, plan_of }

fn distance_in(degree: Degree, checked: Assignment) -> Int {
  Scale.new(degree).distance(degree, Reach.ignored(), checked) else panic("reach is ignored")
}

// Returns the distance in hundredths of an ordinary course.
fn percent_left(parts: Str, placed: Str, decisions: Str = "") -> Int {
  degree = decided(degree_of(parts), decisions)
  checked = check(degree, plan_of(degree, "A1 B1 C1 D1 E1"), placements_of(degree, placed))
    else panic("the placements are valid")
  ordinary_course = Urgency.ordinary.weight * points_for_a_course(degree)
  distance_in(degree, checked) * 100 / ordinary_course
}

test "missing credits count as a fraction of the largest course that could supply them" {
  expect percent_left(`"X": 6 credits from A1, B1, D1`, "") == 150
  expect percent_left(`"X": 6 credits from A1, B1, D1`, "A1:X") == 75
  expect percent_left(`"X": 6 credits from A1, B1, D1`, "A1:X D1:X") == 0
}

test "a choice is as far off as its nearest options" {
  choice = `"G": 1 of { "X": 3 courses from any  "Y": all of D1, E1 }`
  expect percent_left(choice, "") == 200
  expect percent_left(choice, "A1:X") == 200
  expect percent_left(choice, "A1:X B1:X") == 100
}

test "a choice goes by its nearest options that are within reach, if it has enough" {
  degree = degree_of(`"G": 1 of { "X": A1  "Y": all of B1, C1 }`)
  nothing = check(degree, plan_of(degree, ""), []) else panic("no placements are valid")
  distances = ["", "A1", "A1 B1"].map(passed => {
    Scale.new(degree).distance(degree, Reach.new(degree, plan_of(degree, passed).earned), nothing)
  })

  expect distances == [100, 200, none]
}

test "a required course weighs most, and free electives least" {
  expect percent_left(`"X": A1`, "") == 10_000
  expect percent_left(`"X": 1 course from A1, B1`, "") == 100
  expect percent_left(`"X": 1 course from any`, "") == 1
}

test "a chosen option weighs as if outside any choice, and the others still as options" {
  choice = `"G": 2 of { "X": A1  "Y": B1  "Z": 1 course from any }`
  expect percent_left(choice, "", `choose "X"`) == 10_100
  expect percent_left(choice, "A1:X B1:Y", `choose "Z"`) == 1
}

test "sizes that have no small common multiple are measured to a millionth of a course" {
  var text = "", parts = ""
  for number, credits in ["9999.83", "9999.79", "0.97", "3.5"] {
    text += "course C{number} {credits} \"Course\"\n"
    parts += "\"R{number}\": {credits} credits from C{number}\n"
  }

  degree = degree_file.parse("{text} degree \"D\": all of \{ {parts} }")
  nothing = check(degree, plan_of(degree, ""), []) else panic("no placements are valid")
  exact = 4 * Urgency.required.weight * max_points
  expect exact <= distance_in(degree, nothing) <= exact + exact / 1_000_000
}
