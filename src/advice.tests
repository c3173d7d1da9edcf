import server/scenarios { CommandResult }
import ./command { run_plan, with_degree }
import ./degree_file
import ./samples { audit_of, degree_of, plan_of }

fn advice(
  degree: Degree,
  plan_text: Str,
  detail: Detail = :brief,
  tries: Size = 1_000,
) -> List<Text> {
  outcome = audit_of(degree, plan_text, tries)
  expect outcome.verdict == :incomplete
  text(degree, plan_of(degree, plan_text), outcome, detail).lines().map(line => "{line}")
}

const two = `"X": 1 course from A1, B1  "Y": 1 course from A1, C1, D1`

test "a suggestion says what it advances, and which courses would move" {
  expect advice(degree_of(two), "A1") == [
    "  B1 Beta",
    "      advances Y",
    "      with A1 moving from X to Y",
    "      and that completes the degree",
    "  C1 or D1",
    "      advances Y",
    "      and that completes the degree",
  ]
}

test "a move starts from the longer option in which a course is shown" {
  options = `"X": 4 courses from A1, B1, C1, D1  "Y": 8 credits from A1, D1, E1  "Z": Z1`
  expect advice(degree_of("\"G\": 1 of \{ {options} }"), "A1") == [
    "  Z1 Zero",
    "      advances Z",
    "      and that completes the degree",
    "  D1 Delta",
    "      advances Y",
    "      with A1 moving from X to Y",
  ]
}

test "a substitute that would switch lines isn't said to move from a requirement to itself" {
  degree = degree_of(`"Core": all of A1, B1`, "substitute D1 for A1  substitute D1 for B1")
  expect advice(degree, "D1")
    == ["  A1 or B1", "      advances Core", "      and that completes the degree"]
}

test "a course that only frees another to bring an option within reach advances that option" {
  degree = degree_file.parse("""
    course P1 4 "Passed"  course S1 4 "Substitute"  course X1 8 "Large"
    course R1 8 "Rest"  course L1 3 "Long"  course L2 3 "Long"
    degree "D": all of \{
      "Areas": all of \{ "First": 1 course from P1, X1  "Second": 1 course from P1, X1 }
      "Core": S1
      "Track": 1 of \{ "Short": 12 credits from P1, R1  "Long": all of L1, L2 }
    }
    share within "D" up to 8 credits  share "Areas" with "Track" up to 0 courses
    substitute S1 for R1
    """)
  expect advice(degree, "P1 S1")[..3]
    == ["  X1 Large", "      advances Short", "      with P1 moving from First and Second to Short"]
}

const one_shared = `share "Major" with "General" up to 1 course`

// A1 is passed, and counts in the major and in `areas`, until B1 needs the limit more.
fn advice_on_areas(areas: Str, rules: Str = "") -> List<Text> {
  parts = "\"Major\": all of A1, B1  \"General\": all of \{ {areas} \"N\": B1 }"
  advice(degree_of(parts, "{one_shared} {rules}"), "A1 E1")[..3]
}

test "only the innermost of what would be unmet is named, and a list is named whole" {
  areas = each(`"G": all of { "H": 1 course from A1, C1  "E": E1 }`, `"H": 2 of A1, C1, E1`)
  expect advice_on_areas(areas)
    == ["  B1 Beta", "      advances Major and N", "      but H would no longer be met"]
}

test "the requirements that a suggestion would untick are named in the checklist's order" {
  areas = `"Z": 1 course from A1, C1  "Y": 3 credits from A1, C1  "X": 1 of A1, C1`
  expect advice_on_areas(areas, `share within "General"`)[2]
    == "      but Z, Y and X would no longer be met"
}

test "a list that isn't met yet isn't named for losing one of its lines" {
  expect not advice_on_areas(`"H": 2 of A1, C1, D1`).any(line => line.contains("no longer"))
}

test "the course that helps most comes first" {
  expect advice(degree_of(`"X": 7 credits from A1, B1, D1  "Y": E1`), "") == [
    "  E1 Epsilon",
    "      advances Y",
    "  D1, A1 or B1",
    "      advances X",
  ]
}

test "no course is said to be useless unless its search finished" {
  expect advice(degree_of(`"X": A1  "Y": A1`), "A1") == ["  No single course in the catalog would."]
  expect advice(degree_of(`"X": 1 course from A1, B1  "Y": 1 course from A1, B1`), "", tries: 0)
    == [
      "  The search stopped before it could tell whether these would help: A1 or B1. A",
      "  larger --tries lets it search for longer.",
    ]
}

test "a brief report says how much it leaves out, and a full one leaves out nothing" {
  var catalog = "", parts = ""
  for number in 0..26 { catalog += "course C{number} 3 \"Course\"\n" }
  for number in 14..26 { parts += "\"R{number}\": C{number}\n" }
  degree = degree_file.parse(
    "{catalog} degree \"D\": all of \{ \"Core\": all of {List.filled_by(14, n => "C{n}").join(", ")} {parts} }"
  )

  brief = advice(degree, "")
  expect brief[0] == "  C0, C1, C2, C3, C4, C5, C6, C7, C8, C9, C10, C11 or 2 more (see --all)"
  expect brief.last() == "  3 other courses would help too (see --all)."

  full = advice(degree, "", :full)
  expect full[0].ends_with("C11, C12 or C13") and full.last() == "      advances R25"
}

const scarce_sharing = """
  course PHIL120 3 "Logic"
  course STAT200 3 "Statistics"
  course HIST110 3 "The Modern World"
  degree "BA": all of \{
    "Major": all of PHIL120, STAT200
    "General": all of \{
      "Humanities": 1 course from PHIL120, HIST110
      "Numeracy": STAT200
    }
  }
  share "Major" with "General" up to 1 course
  """

test "a suggestion says which ticked requirement it would cost" with scenarios {
  with_degree(scarce_sharing, () => {
    expect run_plan("PHIL120") == CommandResult {
      exit_code: 1,
      stdout: """
        [ ] BA (0 of 2)
          [ ] Major (1 of 2)
            [x] PHIL120 Logic
            [ ] STAT200 Statistics
          [ ] General (1 of 2)
            [x] Humanities (1 of 1 course): PHIL120
            [ ] Numeracy (0 of 1 course)
                needs STAT200

        Where each course went
          PHIL120  counts toward Major and Humanities

        Limits on counting twice
          Major with General (1 of at most 1 course): PHIL120

        One more course that would make progress
          STAT200 Statistics
              advances Major and Numeracy
              but Humanities would no longer be met

        Not complete yet: no other way of assigning these courses comes closer.

        """,
    }
  })
}

const two_tracks = """
  course CS310 3 "Computer Architecture"
  course CS320 3 "Networks"
  course CS360 3 "Theory of Computation"
  course ENG101 3 "College Writing"
  degree "Minor": all of \{
    "Track": 1 of \{
      "Systems": all of \{
        "Systems foundation": CS310
        "Systems option": CS320
      }
      "Theory": CS360
    }
    "Writing": ENG101
  }
  """

test "a suggestion warns of nothing in a choice that it would meet another way" with scenarios {
  with_degree(two_tracks, () => {
    expect run_plan("CS310") == CommandResult {
      exit_code: 1,
      stdout: """
        [ ] Minor (0 of 2)
          [ ] Track (0 of 1, from 2 options)
            [ ] Systems (1 of 2)
              [x] Systems foundation (1 of 1 course): CS310
              [ ] Systems option (0 of 1 course)
                  needs CS320
            [-] Theory (another option)
          [ ] Writing (0 of 1 course)
              needs ENG101

        Where each course went
          CS310  counts toward Systems foundation

        One more course that would make progress
          ENG101 College Writing
              advances Writing
          CS320 Networks
              advances Systems option
          CS360 Theory of Computation
              advances Theory

        Not complete yet: no other way of assigning these courses comes closer.

        """,
    }
  })
}

const two_areas = """
  course PHIL120 3 "Logic" tags reasoning, humanities
  course MATH101 4 "Calculus I" tags reasoning
  course HIST110 3 "The Modern World" tags humanities
  course ART100 3 "Drawing" tags humanities
  degree "Breadth": all of \{
    "Reasoning": 1 course from tag reasoning
    "Humanities": 1 course from tag humanities
  }
  """

test "a withdrawn course is suggested like any other that would help" with scenarios {
  with_degree(two_areas, () => {
    expect run_plan("Fall: PHIL120, ART100 withdrawn") == CommandResult {
      exit_code: 1,
      stdout: """
        [ ] Breadth (1 of 2)
          [x] Reasoning (1 of 1 course): PHIL120
          [ ] Humanities (0 of 1 course)
              needs 1 course from tag humanities

        Where each course went
          PHIL120  counts toward Reasoning
                   fits but isn't counted in Humanities
          ART100   earns nothing (withdrawn)

        One more course that would make progress
          MATH101 Calculus I
              advances Humanities
              with PHIL120 moving from Reasoning to Humanities
              and that completes the degree
          HIST110 or ART100
              advances Humanities
              and that completes the degree

        Not complete yet: no other way of assigning these courses comes closer.

        """,
    }
  })
}

fn seminars_report(suggested: Str) -> CommandResult {
  CommandResult {
    exit_code: 1,
    stdout: """
      [ ] Seminars (0 of 2 courses)
          needs 2 courses from any subject

      Where each course went
        The plan has no courses.

      One more course that would make progress
        {suggested}
            advances Seminars

      Not complete yet: no other way of assigning these courses comes closer.

      """,
  }
}

test "only --all lists more than twelve courses that would do the same" with scenarios {
  catalog = List.filled_by(14, at => "course S{at + 1} 1 \"Seminar {at + 1}\"\n").join("")
  twelve = "S1, S2, S3, S4, S5, S6, S7, S8, S9, S10, S11, S12"
  with_degree("{catalog}degree \"Seminars\": 2 courses from any", () => {
    expect run_plan("# nothing yet") == seminars_report("{twelve} or 2 more (see --all)")
    expect run_plan("# nothing yet", "--all") == seminars_report("{twelve}, S13 or S14")
  })
}
