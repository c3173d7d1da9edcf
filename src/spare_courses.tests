import ./samples { audit_of, decided, degree_of, placements_of, placements_text }

fn kept(degree: Degree, placed: Str) -> Text {
  placements_text(degree, let_go(degree, placements_of(degree, placed)))
}

test "a total lets go of courses only while it stays met" {
  degree = degree_of(`"X": 4 credits from any  "Y": 7 credits from any`)
  expect kept(degree, "E1:X A1:X D1:X") == "A1:X E1:X"
  expect kept(degree, "D1:X E1:X A1:X") == "D1:X"
  expect kept(degree, "E1:Y A1:Y D1:Y B1:X") == "A1:Y B1:X D1:Y"
  expect kept(degree, "A1:X B1:X") == "A1:X B1:X"
}

fn shown(degree: Degree, plan_text: Str) -> Text {
  placements_text(degree, audit_of(degree, plan_text, 100).assignment.placements)
}

test "an applied course stays, and may leave another spare" {
  total = degree_of(`"X": 6 credits from any`)
  expect shown(decided(total, `apply E1 to "X"`, "E1"), "E1 A1 B1") == "A1:X B1:X E1:X"
  expect shown(decided(total, `apply A1 to "X"`, "A1"), "E1 A1 B1") == "A1:X B1:X"
}

test "a course goes back to its own place if its substitute is let go" {
  rules = "substitute B1 for A1  substitute E1 for B1"
  total = `"X": 7 credits from A1, B1, D1`
  longer = "\"G\": 1 of \{ \"Long\": all of \{ {total} \"Y\": Z1  \"Z\": Z1 } \"Short\": Z1 }"
  expect shown(degree_of(each(total, longer), rules), "E1 B1 D1") == "B1:X D1:X"
}
