// The command line: its arguments, exit codes and output. Other subjects that run the whole command
// are tested in their own files, through command.tests.
import server/scenarios { CommandResult, run_command, start_command, write_file }
import ./command { run_decisions, run_plan, with_degree }

const minor = """
  course PHIL101 3 "Logic" tags reasoning, writing
  course MATH101 4 "Calculus" tags reasoning
  course HIST101 3 "World History" tags writing
  degree "Foundations": all of \{
    "Reasoning": 1 course from tag reasoning
    "Writing": 3 credits from tag writing
  }
  """

test "a complete plan exits with 0" with scenarios {
  with_degree(minor, () => {
    expect run_plan("Fall: PHIL101, MATH101") == CommandResult {
      stdout: """
        [x] Foundations (2 of 2)
          [x] Reasoning (1 of 1 course): MATH101
          [x] Writing (3 of 3 credits): PHIL101

        Where each course went
          PHIL101  counts toward Writing
                   fits but isn't counted in Reasoning
          MATH101  counts toward Reasoning

        Complete: these courses meet every requirement, as shown above.

        """,
    }
  })
}

test "a plan that falls short exits with 1" with scenarios {
  with_degree(minor, () => {
    expect run_plan("PHIL101") == CommandResult {
      exit_code: 1,
      stdout: """
        [ ] Foundations (1 of 2)
          [x] Reasoning (1 of 1 course): PHIL101
          [ ] Writing (0 of 3 credits)
              needs 3 credits from tag writing

        Where each course went
          PHIL101  counts toward Reasoning
                   fits but isn't counted in Writing

        One more course that would make progress
          MATH101 Calculus
              advances Writing
              with PHIL101 moving from Reasoning to Writing
              and that completes the degree
          HIST101 World History
              advances Writing
              and that completes the degree

        Not complete yet: no other way of assigning these courses comes closer.

        """,
    }
  })
}

test "an unfinished search exits with 3, and finds no fault with the plan" with scenarios {
  with_degree(minor, () => {
    expect run_plan("PHIL101 MATH101", "--tries 1") == CommandResult {
      exit_code: 3,
      stdout: """
        [?] Foundations
          [x] Reasoning (1 of 1 course): PHIL101
          [?] Writing

        Where each course went
          PHIL101  counts toward Reasoning
          MATH101  hasn't been placed

        Undecided: the search stopped before it had tried everything, which says nothing
        against this plan. Requirements marked [x] are met as shown, and those marked
        [?] may be met too. A larger --tries lets it search for longer.

        """,
    }
  })
}

test "bad input exits with 2, and says where it's wrong" with scenarios {
  with_degree(minor, () => {
    expect run_plan("PHIL101\nPHIL102")
      == CommandResult { exit_code: 2, stderr: "counts: plan:2:1: PHIL102 isn't in the catalog\n" }
    expect run_command("plan degree")
      == CommandResult { exit_code: 2, stderr: "counts: plan:1:1: expected course or degree\n" }
    expect run_command("degree nowhere")
      == CommandResult { exit_code: 2, stderr: "counts: nowhere: no such file or folder\n" }
    expect run_command("degree").exit_code == 2
    expect run_plan("", "--tries -1").exit_code == 2
    expect run_command("--help").stdout.contains("usage")
  })
}

test "a file with no decisions changes nothing, and a bad one exits with 2" with scenarios {
  with_degree(minor, () => {
    expect run_decisions("PHIL101", "# none yet\n") == run_plan("PHIL101")
    expect run_decisions("PHIL101", "\nsubstitute ART1 for PHIL101") == CommandResult {
      exit_code: 2,
      stderr: "counts: decisions:2:12: ART1 isn't in the catalog\n",
    }

    expect run_plan("PHIL101", "--decisions nowhere")
      == CommandResult { exit_code: 2, stderr: "counts: nowhere: no such file or folder\n" }
  })
}

test "a second --decisions is refused, even for the same file" with scenarios {
  with_degree(minor, () => {
    write_file("department", `waive "Writing"`)
    write_file("registrar", `waive "Reasoning"`)
    second = each("--decisions registrar", "--decisions department", "--all --decisions=registrar")
    expect run_plan("MATH101", "--decisions department {second}") == CommandResult {
      exit_code: 2,
      stderr: "counts: --decisions was given twice (see --help)\n",
    }
  })
}

test "a second --tries is refused" with scenarios {
  with_degree(`course ENG101 3 "College Writing"  degree "Writing": ENG101`, () => {
    expect run_plan("ENG101", "--tries 10 --tries 20")
      == CommandResult { exit_code: 2, stderr: "counts: --tries was given twice (see --help)\n" }
  })
}

test "a reader that goes away ends the tool with 141" with scenarios {
  with_degree(minor, () => {
    write_file("plan", "")
    process = start_command("degree plan")
    process.close_output()
    expect process.wait_for_exit(1m) == 141
  })
}
