const courses = `course A1 3 "A"  course A2 4 "B"  course B1/C1 0.5 "C"`

// Writes a requirement and its parts on one line.
fn outline(degree: Degree, id: RequirementId) -> Text {
  requirement = degree.requirements[id]
  match requirement.demand {
    :pool(pool) =>
      "{requirement.name}: {pool.need.unit.phrase(pool.need.size)} {pool.accepted.keys()}"
    :lines(group) | :group(group) => {
      parts = group.parts.map(part => outline(degree, part)).join("; ")
      "{requirement.name}: {group.needed} of ({parts})"
    }
  }
}

// Returns the outline of a degree, or the column and message of its error.
fn read_degree(text: Str) -> Text {
  parsed = parse("{courses}\n{text}") catch e { return "{e.column}: {e.message}" }
  outline(parsed, parsed.root())
}

test "a pool asks for courses or credits" {
  expect read_degree(`degree "D": A2`) == "D: 1 course [1]"
  expect read_degree(`degree "D": 2 courses from A1..A2`) == "D: 2 courses [0, 1]"
  expect read_degree(`degree "D": 3.5 credits from any except A2`) == "D: 3.5 credits [0, 2]"
}

test "a group's parts are courses, or requirements to any depth" {
  expect read_degree(`degree "D": all of A1, B1`) == "D: 2 of (D: 1 course [0]; D: 1 course [2])"
  expect read_degree(`degree "D": 1 of { "X": A1  "Y": all of { "Z": 1 credit from A2 } }`)
    == "D: 1 of (X: 1 course [0]; Y: 1 of (Z: 1 credit [1]))"
}

test "each line belongs to its list, and what's in braces stands by itself" {
  degree = parse(courses + `degree "D": all of { "X": all of A1, A2  "Y": A1  "Z": 1 of B1 }`)
  wholes = List.filled_by(degree.requirements.size, id => degree.whole_of(id))
  expect wholes == [2, 2, 2, 3, 5, 5, 6]
  expect degree.requirements[2].demand is :lines(_) and degree.requirements[6].demand is :group(_)
}

test "a requirement that nobody could meet, or that asks for nothing, is refused" {
  expect read_degree(`degree "D": 3 courses from A1, A2, A1`)
    == "13: the catalog has only 2 courses for this"
  expect read_degree(`degree "D": 8 credits from any`)
    == "13: the catalog has only 7.5 credits for this"
  expect read_degree(`degree "D": 3 of A1, A2`) == "13: expected a number from 1 to 2"
  expect read_degree(`degree "D": all of B1, C1`) == "24: this course is listed twice"
  expect read_degree(`degree "D": 0 of A1, A2`) == "13: expected a number from 1 to 2"
  expect read_degree(`degree "D": 0 credits from any`) == "13: expected a number above 0"
  expect read_degree(`degree "D": all of { }`)
    == "22: expected a requirement's name in double quotes"
}

test "a mistake in a requirement is pointed at" {
  expect read_degree("") == "1: expected course or degree"
  expect read_degree(`degree "D": 1.5 courses from any`)
    == "13: expected a whole number of a sensible size"
  expect read_degree(`degree "D": 2 classes from any`) == "15: expected courses or credits"
  expect read_degree(`degree "D": 2 courses any`) == "23: expected from"
  expect read_degree(`degree "D": all of { "D": A1 }`)
    == `22: there's already a requirement named "D"`
}

test "a forgotten comma doesn't drop a course or add a requirement" {
  expect read_degree(`degree "D": all of { "X": 1 course from A1 A2 }`)
    == "44: expected a name in double quotes, or }"
}

test "endless nesting is an error and not a crash" {
  var text = "degree "
  for depth in 0..5_000 { text += "\"R{depth}\": all of \{" }
  expect read_degree(text).ends_with("the requirements are nested too deeply")
}

test "a mistake in a sharing rule is pointed at" {
  degree = `degree "D": all of { "X": A1  "Y": A2 }` + "\n"
  expect read_degree(degree + `share "X" with "Z"`) == `16: there's no requirement named "Z"`
  expect read_degree(degree + `share "X" with "D"`)
    == "16: one of these contains the other, so use share within"
  expect read_degree(degree + `share within "X"`) == "14: this requirement has no parts"
  expect read_degree(degree + `share "X" with everything up to 1 course`)
    == "27: a limit needs a named requirement in place of everything"
  expect read_degree(degree + `share "X" with "Y" up to`) == "25: expected a number"
}

test "a substitution that would do nothing is refused" {
  degree = `degree "D": all of { "X": A1  "Y": 1 course from A1..A2 }` + "\n"
  no_effect = "12: this has no effect, since it only applies where"
  expect read_degree(degree + "substitute B1 for A2") == "{no_effect} A2 is listed"
  expect read_degree(degree + `substitute B1 for A1 in "Y"`) == "{no_effect} A1 is listed"
  expect read_degree(degree + "substitute B1 for C1") == "12: a course can't replace itself"
  expect read_degree(degree + "waive A1") == "1: expected share or substitute"
}
