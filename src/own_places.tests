import ./samples { degree_of, placements_of, placements_text }

test "a course that moves back to its own place brings back the one that it stood in for" {
  degree = degree_of(`"X": 3 courses from A1, B1, C1`, "substitute B1 for A1  substitute C1 for B1")
  settled = settle(degree, placements_of(degree, each("B1=A1:X C1=B1:X", "C1=B1:X B1=A1:X")))
  expect placements_text(degree, settled) == "B1:X C1:X"
}
