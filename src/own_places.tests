import server/scenarios { CommandResult }
import ./command { run_plan, with_degree }
import ./samples { calculus, degree_of, placements_of, placements_text }

test "a course that moves back to its own place brings back the one that it stood in for" {
  degree = degree_of(`"X": 3 courses from A1, B1, C1`, "substitute B1 for A1  substitute C1 for B1")
  restored = restore(degree, placements_of(degree, each("B1=A1:X C1=B1:X", "C1=B1:X B1=A1:X")))
  expect placements_text(degree, restored) == "B1:X C1:X"
}

test "a listed course stands in for another, once a substitute has its own place" with scenarios {
  with_degree(calculus, () => {
    expect run_plan("MATH102, MATH201\n") == CommandResult {
      stdout: """
        [x] BS (1 of 1)
          [x] Calculus (2 of 2)
            [x] MATH101 Calculus I: MATH102 in place of MATH101
            [x] MATH102 Calculus II: MATH201 in place of MATH102

        Where each course went
          MATH102  counts toward Calculus
          MATH201  counts toward Calculus

        Complete: these courses meet every requirement, as shown above.

        """,
    }
  })
}

test "a substitute is suggested if it would free a listed course to stand in" with scenarios {
  with_degree(calculus.replace("all of MATH101", "2 courses from MATH101"), () => {
    expect run_plan("MATH102\n") == CommandResult {
      exit_code: 1,
      stdout: """
        [ ] BS (0 of 1)
          [ ] Calculus (1 of 2 courses): MATH102
              needs 1 more course from MATH101, MATH102

        Where each course went
          MATH102  counts toward Calculus

        One more course that would make progress
          MATH101 or MATH201
              advances Calculus
              and that completes the degree

        Not complete yet: no other way of assigning these courses comes closer.

        """,
    }
  })
}
