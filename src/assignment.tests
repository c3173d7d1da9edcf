import ./samples { decided, degree_of, placements_of, plan_of }

// Returns the names of the requirements that are met, or "refused".
fn met_by(degree: Degree, plan_text: Str, placed: Str) -> Text {
  checked =
    check(degree, plan_of(degree, plan_text), placements_of(degree, placed)) else return "refused"
  var names = List<Text>()
  for id, requirement in degree.requirements {
    if checked.is_met[id] { names.push(requirement.name) }
  }

  names.join(" ")
}

test "a pool is met by enough courses, or by enough credits" {
  both = degree_of(`"X": 2 courses from any  "Y": 5 credits from any`)
  expect met_by(both, "A1 B1 D1 E1 Z1", "") == ""
  expect met_by(both, "A1 B1 D1 E1 Z1", "A1:X Z1:X D1:Y") == "X"
  expect met_by(both, "A1 B1 D1 E1 Z1", "A1:X D1:Y E1:Y") == "Y"
  expect met_by(both, "A1 B1 D1 E1 Z1", "E1:X Z1:X A1:Y B1:Y") == "X Y Degree"
}

test "a group is met by enough whole parts" {
  choice = degree_of(`"G": 2 of { "X": A1  "Y": B1  "Z": 2 courses from C1, D1 }`)
  expect met_by(choice, "A1 B1 C1 D1", "A1:X C1:Z") == "X"
  expect met_by(choice, "A1 B1 C1 D1", "A1:X C1:Z D1:Z") == "X Z G Degree"
}

test "a course has to be earned, and go in a pool that accepts it" {
  one = degree_of(`"X": 1 course from A1, B1`)
  expect met_by(one, "B1", "A1:X") == "refused"
  expect met_by(one, "A1 failed", "A1:X") == "refused"
  expect met_by(one, "C1", "C1:X") == "refused"
  expect met_by(one, "A1", "A1:Degree") == "refused"
}

test "a course can't count twice, even if it was taken twice" {
  both = degree_of(`"X": 6 credits from any  "Y": A1`)
  expect met_by(both, "A1 A1", "A1:X A1:X") == "refused"
  expect met_by(both, "A1 A1", "A1:X A1:Y") == "refused"
}

const three =
  `"X": 1 course from any  "G": all of { "Y": 1 course from any  "Z": 1 course from any }`

test "a rule lets a course count on both of its sides, and not twice on one" {
  degree = degree_of(three, each(`share "X" with "G"`, `share "X" with everything`))
  expect met_by(degree, "A1", "A1:X A1:Y") == "X Y"
  expect met_by(degree, "A1", "A1:Y A1:Z") == "refused"
  expect met_by(degree, "A1", "A1:X A1:Y A1:Z") == "refused"
  expect met_by(degree, "A1", "A1:X A1:X") == "refused"
}

test "sharing within a group doesn't reach outside it, or put a course in one pool twice" {
  degree = degree_of(three, `share within "G"`)
  expect met_by(degree, "A1", "A1:Y A1:Z") == "Y Z G"
  expect met_by(degree, "A1", "A1:X A1:Y") == "refused"
  expect met_by(degree, "A1", "A1:Y A1:Y") == "refused"
}

test "a limit is on all the shared courses together" {
  by_course = degree_of(three, `share "X" with "G" up to 1 course`)
  expect met_by(by_course, "A1 E1", "A1:X A1:Y E1:Z") == "X Y Z G Degree"
  expect met_by(by_course, "A1 E1", "A1:X A1:Y E1:X E1:Z") == "refused"

  by_credit = degree_of(three, `share "X" with "G" up to 4 credits`)
  expect met_by(by_credit, "A1 E1", "A1:X A1:Y E1:X E1:Z") == "X Y Z G Degree"
  expect met_by(by_credit, "D1 E1", "D1:X D1:Y E1:X E1:Z") == "refused"
}

test "a limit holds even where a wider rule has none" {
  degree = degree_of(three, `share "X" with everything  share "Z" with "X" up to 0 courses`)
  expect met_by(degree, "A1", "A1:X A1:Y") == "X Y"
  expect met_by(degree, "A1", "A1:X A1:Z") == "refused"
}

test "a substitute counts only where it's allowed, and only in one direction" {
  degree = degree_of(`"X": A1  "Y": 1 course from A1, C1  "Z": B1`, `substitute B1 for A1 in "X"`)
  expect met_by(degree, "A1 B1", "B1=A1:X") == "X"
  expect met_by(degree, "A1 B1", "B1:X") == "refused"
  expect met_by(degree, "A1 B1", "B1=A1:Y") == "refused"
  expect met_by(degree, "A1 B1", "A1=B1:Z") == "refused"
  expect met_by(degree, "A1 B1", "B1=A1:X B1:Z") == "refused"
}

test "a substitute brings its own credits, and doesn't count beside the course that it replaces" {
  degree = degree_of(`"X": 6 credits from A1, B1`, "substitute D1 for A1  substitute E1 for A1")
  expect met_by(degree, "B1 D1", "D1=A1:X B1:X") == "X Degree"
  expect met_by(degree, "B1 E1", "E1=A1:X B1:X") == ""
  expect met_by(degree, "A1 D1", "D1=A1:X A1:X") == "refused"
  expect met_by(degree, "D1 E1", "D1=A1:X E1=A1:X") == "refused"
}

test "substitutions don't chain, and don't override except" {
  parts = `"X": 1 course from A1, E1 except D1  "Y": 1 course from A1, B1`
  degree = degree_of(parts, "substitute D1 for A1  substitute B1 for A1  substitute C1 for B1")
  expect met_by(degree, "C1 D1", each("D1=A1:X", "C1=A1:X", "C1=B1:X")) == "refused"
}

test "a listed course stands in for another only while its own place is filled" {
  degree = degree_of(`"X": 2 courses from A1, B1`, "substitute B1 for A1  substitute C1 for B1")
  expect met_by(degree, "B1 C1", "B1=A1:X C1=B1:X") == "X Degree"
  expect met_by(degree, "B1 C1", each("B1=A1:X", "B1=A1:X B1:X", "B1:X C1=A1:X")) == "refused"
}

test "an assignment has every applied course, and none in what's waived or ruled out" {
  parts = `"G": 1 of { "X": 1 course from A1  "Y": B1 }  "Z": C1`
  degree = decided(degree_of(parts), `apply D1 to "X"  waive "Z"`, "D1")
  expect met_by(degree, "A1 B1 C1 D1", "D1:X") == "X G Z Degree"
  expect met_by(degree, "A1 B1 C1 D1", each("A1:X", "D1:X B1:Y", "D1:X C1:Z")) == "refused"
}
