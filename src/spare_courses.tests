import server/scenarios { CommandResult }
import ./command { run_plan, with_degree }
import ./samples { audit_of, decided, degree_of, placements_of, placements_text }

fn kept(degree: Degree, placed: Str) -> Text {
  placements_text(degree, let_go(degree, placements_of(degree, placed)))
}

test "a total lets go of courses only while it stays met" {
  degree = degree_of(`"X": 4 credits from any  "Y": 7 credits from any`)
  expect kept(degree, "E1:X A1:X D1:X") == "A1:X E1:X"
  expect kept(degree, "D1:X E1:X A1:X") == "D1:X"
  expect kept(degree, "E1:Y A1:Y D1:Y B1:X") == "A1:Y B1:X D1:Y"
  expect kept(degree, "A1:X B1:X") == "A1:X B1:X"
}

test "letting go of a substitute leaves no course away from its own place" {
  degree = degree_of(`"X": 7 credits from A1, B1, D1`, "substitute B1 for A1  substitute E1 for B1")
  expect kept(degree, "E1=B1:X B1=A1:X D1:X") == "B1:X D1:X"
}

fn shown(degree: Degree, plan_text: Str) -> Text {
  placements_text(degree, audit_of(degree, plan_text, 100).shown.placements)
}

test "an applied course stays, and may leave another spare" {
  total = degree_of(`"X": 6 credits from any`)
  expect shown(decided(total, `apply E1 to "X"`, "E1"), "E1 A1 B1") == "A1:X B1:X E1:X"
  expect shown(decided(total, `apply A1 to "X"`, "A1"), "E1 A1 B1") == "A1:X B1:X"
}

test "a course goes back to its own place if its substitute is let go" {
  rules = "substitute B1 for A1  substitute E1 for B1"
  total = `"X": 7 credits from A1, B1, D1`
  longer = "\"G\": 1 of \{ \"Long\": all of \{ {total} \"Y\": Z1  \"Z\": Z1 } \"Short\": Z1 }"
  expect shown(degree_of(each(total, longer), rules), "E1 B1 D1") == "B1:X D1:X"
}

fn laboratory(practice: Str) -> Text {
  """
    course BIO100 1 "Laboratory Methods"
    course BIO101 3 "Cell Biology"
    course BIO102 3 "Ecology"
    course RES400 3 "Thesis"
    course RES201 3 "Fieldwork I"
    course RES202 3 "Fieldwork II"
    course RES203 3 "Fieldwork III"
    degree "Certificate": all of \{
      "Science": 6 credits from BIO100..BIO102
      "Research": 1 of \{
        "Thesis": RES400
        "Practice": {practice}
      }
    }
    """
}

test "a total lets go of a course that it doesn't need, for a longer option" with scenarios {
  with_degree(laboratory("3 courses from BIO100, RES201..RES203"), () => {
    expect run_plan("BIO100, BIO101, BIO102") == CommandResult {
      exit_code: 1,
      stdout: """
        [ ] Certificate (1 of 2)
          [x] Science (6 of 6 credits): BIO101, BIO102
          [ ] Research (0 of 1, from 2 options)
            [ ] Thesis (0 of 1 course)
                needs RES400
            [ ] Practice (1 of 3 courses): BIO100
                needs 2 more courses from BIO100, RES201..RES203

        Where each course went
          BIO100  counts toward Practice
                  fits but isn't counted in Science
          BIO101  counts toward Science
          BIO102  counts toward Science

        One more course that would make progress
          RES400 Thesis
              advances Thesis
              and that completes the degree

        Not complete yet: no other way of assigning these courses comes closer.

        """,
    }
  })
}

test "a suggestion moves no course to a total that's met without it" with scenarios {
  with_degree(laboratory("all of BIO100, RES201, RES202"), () => {
    expect run_plan("BIO100, BIO101, BIO102, RES201") == CommandResult {
      exit_code: 1,
      stdout: """
        [ ] Certificate (1 of 2)
          [x] Science (6 of 6 credits): BIO101, BIO102
          [ ] Research (0 of 1, from 2 options)
            [-] Thesis (another option)
            [ ] Practice (2 of 3)
              [x] BIO100 Laboratory Methods
              [x] RES201 Fieldwork I
              [ ] RES202 Fieldwork II

        Where each course went
          BIO100  counts toward Practice
                  fits but isn't counted in Science
          BIO101  counts toward Science
          BIO102  counts toward Science
          RES201  counts toward Practice

        One more course that would make progress
          RES400 Thesis
              advances Thesis
              and that completes the degree
          RES202 Fieldwork II
              advances Practice
              and that completes the degree

        Not complete yet: no other way of assigning these courses comes closer.

        """,
    }
  })
}
