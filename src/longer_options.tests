import ./samples { audit_of, degree_of, placements_text }

// Returns what's shown for a choice between Z1, which isn't passed, and an option with these parts.
fn shown(parts: Str, plan_text: Str, rules: Str = "") -> Text {
  long = "\"Long\": all of \{ {parts} \"Z\": Z1  \"Z again\": Z1 }"
  degree = degree_of("\"G\": 1 of \{ {long} \"Short\": Z1 }", rules)
  outcome = audit_of(degree, plan_text)
  placements_text(degree, outcome.shown.placements)
}

test "a requirement takes courses in the order that they were first passed, until it's met" {
  parts = `"X": 5 credits from any  "Y": 1 course from any`
  expect shown(parts, "A1 failed, D1, E1, B1, A1, D1") == "B1:Y D1:X E1:X"
}

test "a total lets go of what it doesn't need, the last passed first, for later requirements" {
  parts = `"X": 7 credits from any  "Y": 1 course from any`
  expect shown(parts, "E1 A1 D1 B1") == "A1:X D1:X E1:Y"
  expect shown(parts, "A1 B1 D1 E1") == "A1:X B1:Y D1:X"
}

test "a course that's let go gives back its part of a limit" {
  parts = `"W": 2 courses from B1, E1  "V": all of { "X": 4 credits from D1, E1  "Y": B1 }`
  expect shown(parts, "E1 D1 B1", `share "W" with "V" up to 1 course`) == "B1:W B1:Y D1:X E1:W"
}

test "a choice takes no more courses once it's met" {
  expect shown(`"H": 1 of { "X": A1  "Y": B1 }  "W": B1`, "B1 A1") == "A1:X B1:W"
}

test "a limit is on all the courses that the longer options share" {
  parts = `"X": 3 courses from any  "Y": 3 courses from any`
  expect shown(parts, "A1 D1 E1", `share "X" with "Y" up to 4 credits`)
    == "A1:X A1:Y D1:X E1:X E1:Y"
}

test "a course doesn't count beside a substitute that was passed before it" {
  expect shown(`"X": 2 courses from A1, B1`, "D1 A1", "substitute D1 for A1") == "D1=A1:X"
}

test "a substitute for several courses stands in for one that leaves room for the others" {
  parts = `"X": 3 courses from A1, B1, C1`
  rules = "substitute D1 for A1  substitute D1 for B1  substitute E1 for B1  substitute E1 for C1"
  expect shown(parts, "D1 E1", rules) == "D1=A1:X E1=B1:X"
  expect shown(parts, "D1 E1 A1", rules) == "A1:X D1=B1:X E1=C1:X"
}

const ladder = "substitute B1 for A1  substitute C1 for B1"

test "a listed course stands in for another only if that makes room for its own substitute" {
  parts = each(`"X": all of A1, B1`, `"X": all of B1, A1`, `"X": 6 credits from A1, B1`)
  expect shown(parts, "B1", ladder) == "B1:X"
  expect shown(parts, "B1 A1 C1", ladder) == "A1:X B1:X"
  expect shown(parts, each("B1 C1", "C1 B1"), ladder) == "B1=A1:X C1=B1:X"
}

test "several listed courses may each move down a line" {
  expect shown(`"X": all of A1, B1, C1`, "B1 C1 D1", "{ladder}  substitute D1 for C1")
    == "B1=A1:X C1=B1:X D1=C1:X"
}

test "a substitute that has no line of its own stays in the first line that takes it" {
  expect shown(`"X": all of A1, B1`, "D1 A1", "substitute D1 for A1  substitute D1 for B1")
    == "D1=A1:X"
}
