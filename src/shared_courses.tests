import server/scenarios { CommandResult }
import ./audit
import ./command { run_plan, with_degree }
import ./samples { degree_of, plan_of }

fn limits_used(rules: Str) -> Text {
  degree = degree_of(`"X": all of A1, D1  "Y": 7 credits from A1, B1, D1`, rules)
  plan = plan_of(degree, "A1 D1")
  text(degree, plan, audit.run(degree, plan, 1_000).shown)
}

test "each limit is shown with the courses that use it" {
  expect limits_used(`share "X" with "Y" up to 1 course`)
    == "  X with Y (1 of at most 1 course): D1\n"
  expect limits_used(`share within "Degree" up to 9 credits`)
    == "  Within Degree (7 of at most 9 credits): A1, D1\n"
  expect limits_used(`share "X" with "Y" up to 2 credits`)
    == "  X with Y (0 of at most 2 credits)\n"
  expect limits_used(`share "X" with "Y"`) == ""
}

const minor = """
  course CS250/MATH250 3 "Discrete Mathematics"
  course CS310 4 "Operating Systems"
  course CS320 3 "Networks"
  course CS399 1.5 "Internship"
  course MATH340 3 "Number Theory"
  degree "Minor": all of \{
    "Core": 2 of CS250, CS310, CS320
    "Upper level": 7 credits from 300..499 except CS399
  }
  share within "Minor" up to 4.5 credits
  """

test "a complete report shows how much of a limit in credits is used" with scenarios {
  with_degree(minor, () => {
    expect run_plan("Fall: MATH250 failed, CS310\nSpring: CS250, CS399, MATH340") == CommandResult {
      stdout: """
        [x] Minor (2 of 2)
          [x] Core (2 of 2, from 3 options)
            [x] CS250 Discrete Mathematics
            [x] CS310 Operating Systems
            [-] CS320 Networks (another option)
          [x] Upper level (7 of 7 credits): CS310, MATH340

        Where each course went
          CS250    counts toward Core
                   is listed 2 times, and earns its credits once
          CS310    counts toward Core and Upper level
          CS399    isn't used
          MATH340  counts toward Upper level

        Limits on counting twice
          Within Minor (4 of at most 4.5 credits): CS310

        Complete: these courses meet every requirement, as shown above.

        """,
    }
  })
}

const no_sharing = """
  course STAT200 3 "Statistics"
  course ART100 3 "Drawing"
  degree "BS": all of \{
    "Methods": STAT200
    "Numeracy": STAT200
  }
  share within "BS" up to 0 courses
  """

test "a limit of 0 courses is shown, and lets nothing count twice" with scenarios {
  with_degree(no_sharing, () => {
    expect run_plan("STAT200") == CommandResult {
      exit_code: 1,
      stdout: """
        [ ] BS (1 of 2)
          [x] Methods (1 of 1 course): STAT200
          [ ] Numeracy (0 of 1 course)
              needs STAT200

        Where each course went
          STAT200  counts toward Methods
                   fits but isn't counted in Numeracy

        Limits on counting twice
          Within BS (0 of at most 0 courses)

        One more course that would make progress
          No single course in the catalog would.

        Not complete yet: no other way of assigning these courses comes closer.

        """,
    }
  })
}
