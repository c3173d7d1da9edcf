import ./samples { audit_of, decided, degree_of }

fn checklist(
  parts: Str,
  plan_text: Str,
  tries: Size = 1_000,
  rules: Str = "",
  decisions: Str = "",
) -> Text {
  degree = decided(degree_of(parts, rules), decisions, plan_text)
  text(degree, audit_of(degree, plan_text, tries)).trim_end()
}

test "each requirement shows its courses, and what it still needs" {
  parts = `"Core": all of A1, B1  "X": 7.5 credits from any  "Y": 1 course from C1, Z1  "Z": E1`
  expect checklist(parts, "A1 D1 Z1") == """
    [ ] Degree (1 of 4)
      [ ] Core (1 of 2)
        [x] A1 Alpha
        [ ] B1 Beta
      [ ] X (4 of 7.5 credits): D1
          needs 3.5 more credits from any subject
      [x] Y (1 of 1 course): Z1
      [ ] Z (0 of 1 course)
          needs E1
    """
}

test "a substitute is named, with the course that it replaces" {
  parts = `"Core": all of A1, B1  "X": 2 courses from A1, C1`
  expect checklist(parts, "C1 D1 E1", rules: "substitute D1 for B1  substitute E1 for C1") == """
    [ ] Degree (0 of 2)
      [ ] Core (1 of 2)
        [ ] A1 Alpha
        [x] B1 Beta: D1 in place of B1
      [ ] X (1 of 2 courses): C1
          needs 1 more course from A1, C1
    """
}

test "a course that has its own line is ticked there, and not as a substitute" {
  expect checklist(`"Core": all of A1, B1`, "B1", rules: "substitute B1 for A1") == """
    [ ] Degree (0 of 1)
      [ ] Core (1 of 2)
        [ ] A1 Alpha
        [x] B1 Beta
    """
}

const choice = `"G": 1 of { "X": 2 courses from A1, B1  "Y": all of C1, D1 }`

test "every option is shown until one is under way" {
  expect checklist(choice, "") == """
    [ ] Degree (0 of 1)
      [ ] G (0 of 1, from 2 options)
        [ ] X (0 of 2 courses)
            needs 2 courses from A1, B1
        [ ] Y (0 of 2)
          [ ] C1 Gamma
          [ ] D1 Delta
    """
  expect checklist(choice, "D1") == """
    [ ] Degree (0 of 1)
      [ ] G (0 of 1, from 2 options)
        [-] X (another option)
        [ ] Y (1 of 2)
          [ ] C1 Gamma
          [x] D1 Delta
    """
}

test "an unfinished search ticks what it can show, and says nothing is missing" {
  parts = `"X": 1 course from A1, B1  "Y": 2 courses from A1, C1, D1`
  expect checklist(parts, "A1 B1 C1", tries: 0) == """
    [?] Degree
      [?] X
      [?] Y
    """
  expect checklist(parts, "A1 B1 C1", tries: 1) == """
    [?] Degree
      [x] X (1 of 1 course): A1
      [?] Y: C1 so far
    """
}

test "a choice inside a longer option sets aside its unused options once it's met" {
  inner = `"H": 1 of { "W": E1  "X": all of A1, D1  "Y": B1  "Z": C1 }`
  parts = "\"G\": 1 of \{ \"Long\": all of \{ {inner} \"Rest\": all of D1, E1 } \"Short\": Z1 }"
  expect checklist(parts, "A1 B1 C1") == """
    [ ] Degree (0 of 1)
      [ ] G (0 of 1, from 2 options)
        [ ] Long (1 of 2)
          [x] H (1 of 1, from 4 options)
            [-] W (another option)
            [ ] X (1 of 2)
              [x] A1 Alpha
              [ ] D1 Delta
            [x] Y (1 of 1 course): B1
            [-] Z (another option)
          [ ] Rest (0 of 2)
            [ ] D1 Delta
            [ ] E1 Epsilon
        [ ] Short (0 of 1 course)
            needs Z1
    """
}

test "an option that's set aside takes no courses" {
  expect checklist(`"G": 1 of { "X": all of A1, B1, E1  "Y": all of C1, D1 }`, "A1 D1") == """
    [ ] Degree (0 of 1)
      [ ] G (0 of 1, from 2 options)
        [-] X (another option)
        [ ] Y (1 of 2)
          [ ] C1 Gamma
          [x] D1 Delta
    """
}

test "a count or a total that's lowered shows its lowered figure" {
  decisions = `waive 1 course in "X"  waive 1.5 credits in "Y"`
  parts = `"X": 2 courses from A1, B1  "Y": 7 credits from C1, D1`
  expect checklist(parts, "A1 D1", decisions: decisions) == """
    [ ] Degree (1 of 2)
      [x] X (1 of 1 course): A1
      [ ] Y (4 of 5.5 credits): D1
          needs 1.5 more credits from C1, D1
    """
}

test "what's waived takes no course, and is shown without its parts, even if undecided" {
  parts = `"Core": all of A1, B1  "G": all of { "X": C1 }  "Y": 1 course from A1, C1, D1`
  decisions = `waive A1 in "Core"  waive "G"`
  expect checklist(parts, "A1 B1", decisions: decisions) == """
    [x] Degree (3 of 3)
      [x] Core (2 of 2)
        [w] A1 Alpha (waived)
        [x] B1 Beta
      [w] G (waived)
      [x] Y (1 of 1 course): A1
    """
  expect checklist(parts, "A1 C1", tries: 0, decisions: decisions).contains("[w] G (waived)")
}

test "a waived option holds a place in its choice, ahead of one that courses would meet" {
  parts = `"G": 2 of { "X": all of A1, B1  "Y": all of C1, D1  "Z": E1 }  "H": 1 of Z1, E1`
  expect checklist(parts, "A1 Z1", decisions: `waive "Z"  waive E1 in "H"`) == """
    [ ] Degree (1 of 2)
      [ ] G (1 of 2, from 3 options)
        [ ] X (1 of 2)
          [x] A1 Alpha
          [ ] B1 Beta
        [-] Y (another option)
        [w] Z (waived)
      [x] H (1 of 1, from 2 options)
        [-] Z1 Zero (another option)
        [w] E1 Epsilon (waived)
    """
}

test "a listed course whose own line is waived may stand in for another" {
  decisions = `waive B1 in "Core"  substitute B1 for A1`
  expect checklist(`"Core": all of A1, B1`, "B1", decisions: decisions) == """
    [x] Degree (1 of 1)
      [x] Core (2 of 2)
        [x] A1 Alpha: B1 in place of A1
        [w] B1 Beta (waived)
    """
}

const fields = `"G": 2 of { "X": all of A1, B1  "Y": C1  "Z": D1 }`

test "other options add no more to the score than the places that are left" {
  expect checklist(fields, "", decisions: `choose "X"  waive "Y"  waive "Z"`) == """
    [ ] Degree (0 of 1)
      [ ] G (1 of 2, from 3 options)
        [ ] X (0 of 2)
          [ ] A1 Alpha
          [ ] B1 Beta
        [w] Y (waived)
        [w] Z (waived)
    """
}

test "with no places left, another option is set aside, even if it's waived or undecided" {
  decisions = `waive "Z"  choose "X"  choose "Y"`
  expect checklist(fields, "C1 D1", decisions: decisions) == """
    [ ] Degree (0 of 1)
      [ ] G (1 of 2, from 3 options)
        [ ] X (0 of 2)
          [ ] A1 Alpha
          [ ] B1 Beta
        [x] Y (1 of 1 course): C1
        [-] Z (another option)
    """
  undecided = checklist("{fields} \"H\": 1 course from A1, C1", "C1 D1", 0, decisions: decisions)
  expect undecided.contains("[?] X") and undecided.contains("[-] Z")
}

test "applied courses count ahead of others, as themselves, even if undecided or not needed" {
  parts = `"X": 1 course from A1, B1 except C1  "Y": 6 credits from A1, B1, D1`
  decisions = `apply C1 to "X"  apply E1 to "X"  apply D1 to "Y"  apply Z1 to "Y"`
  expect checklist(parts, "A1 B1 C1 D1 E1 Z1", rules: "substitute D1 for A1", decisions: decisions)
    == """
      [x] Degree (2 of 2)
        [x] X (2 of 1 course): C1, E1
        [x] Y (7 of 6 credits): A1, D1, Z1
      """
  expect checklist(parts, "A1 B1 C1 D1 E1 Z1", 0, "substitute D1 for A1", decisions) == """
    [?] Degree
      [x] X (2 of 1 course): C1, E1
      [?] Y: D1, Z1 so far
    """
}
