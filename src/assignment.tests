import ./samples { degree_of, placements_of, plan_of }

// Returns the names of the requirements that are met, or "refused".
fn met_by(degree: Degree, plan_text: Str, placed: Str) -> Text {
  checked =
    check(degree, plan_of(degree, plan_text), placements_of(degree, placed)) else return "refused"
  var names = List<Text>()
  for id, requirement in degree.requirements {
    if checked.is_met[id] { names.push(requirement.name) }
  }

  names.join(" ")
}

test "a pool is met by enough courses, or by enough credits" {
  both = degree_of(`"X": 2 courses from any  "Y": 5 credits from any`)
  expect met_by(both, "A1 B1 D1 E1 Z1", "") == ""
  expect met_by(both, "A1 B1 D1 E1 Z1", "A1:X Z1:X D1:Y") == "X"
  expect met_by(both, "A1 B1 D1 E1 Z1", "A1:X D1:Y E1:Y") == "Y"
  expect met_by(both, "A1 B1 D1 E1 Z1", "E1:X Z1:X A1:Y B1:Y") == "X Y Degree"
}

test "a group is met by enough whole parts" {
  choice = degree_of(`"G": 2 of { "X": A1  "Y": B1  "Z": 2 courses from C1, D1 }`)
  expect met_by(choice, "A1 B1 C1 D1", "A1:X C1:Z") == "X"
  expect met_by(choice, "A1 B1 C1 D1", "A1:X C1:Z D1:Z") == "X Z G Degree"
}

test "a course has to be earned, and go in a pool that accepts it" {
  one = degree_of(`"X": 1 course from A1, B1`)
  expect met_by(one, "B1", "A1:X") == "refused"
  expect met_by(one, "A1 failed", "A1:X") == "refused"
  expect met_by(one, "C1", "C1:X") == "refused"
  expect met_by(one, "A1", "A1:Degree") == "refused"
}

test "a course can't count twice, even if it was taken twice" {
  both = degree_of(`"X": 6 credits from any  "Y": A1`)
  expect met_by(both, "A1 A1", "A1:X A1:X") == "refused"
  expect met_by(both, "A1 A1", "A1:X A1:Y") == "refused"
}
