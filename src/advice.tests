import ./audit
import ./degree_file
import ./samples { degree_of, plan_of }

fn advice(
  degree: Degree,
  plan_text: Str,
  detail: Detail = :brief,
  tries: Size = 1_000,
) -> List<Text> {
  plan = plan_of(degree, plan_text)
  outcome = audit.run(degree, plan, tries)
  found = outcome.additions else panic("the plan is incomplete")
  text(degree, plan, outcome.assignment, found, detail).lines().map(line => "{line}")
}

const two = `"X": 1 course from A1, B1  "Y": 1 course from A1, C1, D1`

test "an addition says what it advances, and which courses would move" {
  expect advice(degree_of(two), "A1") == [
    "  B1 Beta",
    "      advances Y",
    "      with A1 moving from X to Y",
    "      and that completes the degree",
    "  C1 or D1",
    "      advances Y",
    "      and that completes the degree",
  ]
}

test "a move starts from the longer option in which a course is shown" {
  options = `"X": 4 courses from A1, B1, C1, D1  "Y": 8 credits from A1, D1, E1  "Z": Z1`
  expect advice(degree_of("\"G\": 1 of \{ {options} }"), "A1") == [
    "  Z1 Zero",
    "      advances Z",
    "      and that completes the degree",
    "  D1 Delta",
    "      advances Y",
    "      with A1 moving from X to Y",
  ]
}

test "a substitute that would switch lines isn't said to move from a requirement to itself" {
  degree = degree_of(`"Core": all of A1, B1`, "substitute D1 for A1  substitute D1 for B1")
  expect advice(degree, "D1")
    == ["  A1 or B1", "      advances Core", "      and that completes the degree"]
}

test "a course that only frees another to bring an option within reach advances that option" {
  degree = degree_file.parse("""
    course P1 4 "Passed"  course S1 4 "Substitute"  course X1 8 "Large"
    course R1 8 "Rest"  course L1 3 "Long"  course L2 3 "Long"
    degree "D": all of \{
      "Areas": all of \{ "First": 1 course from P1, X1  "Second": 1 course from P1, X1 }
      "Core": S1
      "Track": 1 of \{ "Short": 12 credits from P1, R1  "Long": all of L1, L2 }
    }
    share within "D" up to 8 credits  share "Areas" with "Track" up to 0 courses
    substitute S1 for R1
    """)
  expect advice(degree, "P1 S1")[..3]
    == ["  X1 Large", "      advances Short", "      with P1 moving from First and Second to Short"]
}

const one_shared = `share "Major" with "General" up to 1 course`

// A1 is passed, and counts in the major and in `areas`, until B1 needs the limit more.
fn advice_on_areas(areas: Str, rules: Str = "") -> List<Text> {
  parts = "\"Major\": all of A1, B1  \"General\": all of \{ {areas} \"N\": B1 }"
  advice(degree_of(parts, "{one_shared} {rules}"), "A1 E1")[..3]
}

test "only the innermost of what would be unmet is named, and a list is named whole" {
  areas = each(`"G": all of { "H": 1 course from A1, C1  "E": E1 }`, `"H": 2 of A1, C1, E1`)
  expect advice_on_areas(areas)
    == ["  B1 Beta", "      advances Major and N", "      but H would no longer be met"]
}

test "several that would be unmet are named in the checklist's order" {
  areas = `"Z": 1 course from A1, C1  "Y": 3 credits from A1, C1  "X": 1 of A1, C1`
  expect advice_on_areas(areas, `share within "General"`)[2]
    == "      but Z, Y and X would no longer be met"
}

test "a list that isn't met yet isn't named for losing one of its lines" {
  expect not advice_on_areas(`"H": 2 of A1, C1, D1`).any(line => line.contains("no longer"))
}

test "the course that helps most comes first" {
  expect advice(degree_of(`"X": 7 credits from A1, B1, D1  "Y": E1`), "") == [
    "  E1 Epsilon",
    "      advances Y",
    "  D1, A1 or B1",
    "      advances X",
  ]
}

test "no course is said to be useless unless its search finished" {
  expect advice(degree_of(`"X": A1  "Y": A1`), "A1") == ["  No single course in the catalog would."]
  expect advice(degree_of(`"X": 1 course from A1, B1  "Y": 1 course from A1, B1`), "", tries: 0)
    == [
      "  The search stopped before it could tell whether these would help: A1 or B1. A",
      "  larger --tries lets it search for longer.",
    ]
}

test "a brief report says how much it leaves out, and a full one leaves out nothing" {
  var catalog = "", parts = ""
  for number in 0..26 { catalog += "course C{number} 3 \"Course\"\n" }
  for number in 14..26 { parts += "\"R{number}\": C{number}\n" }
  degree = degree_file.parse(
    "{catalog} degree \"D\": all of \{ \"Core\": all of {List.filled_by(14, n => "C{n}").join(", ")} {parts} }"
  )

  brief = advice(degree, "")
  expect brief[0] == "  C0, C1, C2, C3, C4, C5, C6, C7, C8, C9, C10, C11 or 2 more (see --all)"
  expect brief.last() == "  3 other courses would help too (see --all)."

  full = advice(degree, "", :full)
  expect full[0].ends_with("C11, C12 or C13") and full.last() == "      advances R25"
}
