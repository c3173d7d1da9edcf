import ./audit as auditing
import ./samples { degree_of, plan_of }

const parts = """
  "X": 1 course from A1, B1
  "Y": 1 course from A1, C1
  "Z": 1 course from A1, D1
  "Free": 1 credit from any
  """

fn lines_for(plan_text: Str, tries: Size = 1_000) -> List<Text> {
  degree = degree_of(parts)
  plan = plan_of(degree, plan_text)
  text(degree, plan, auditing.run(degree, plan, tries)).lines().map(line => "{line}")
}

test "a course that fits three requirements is shown to count toward one" {
  expect lines_for("A1") == ["  A1  counts toward X", "      fits but isn't counted in Y or Z"]
}

test "retakes, failures and unused courses are accounted for" {
  expect lines_for("B1 failed, C1 withdrawn, C1 failed, B1, Z1") == [
    "  B1  counts toward X",
    "      is listed 2 times, and earns its credits once",
    "  C1  earns nothing (withdrawn, failed)",
    "  Z1  isn't used",
  ]
  expect lines_for("") == ["  The plan has no courses."]
}

test "an unfinished search doesn't call a course unused" {
  expect lines_for("A1", tries: 0) == ["  A1  hasn't been placed"]
}
