// These tests run the real main on a simulated machine.
import server/scenarios { CommandResult, run_command, start_command, write_file }
import ./command { run_decisions, run_plan, with_degree }
import ./samples { tracks }

const minor = """
  course PHIL101 3 "Logic" tags reasoning, writing
  course MATH101 4 "Calculus" tags reasoning
  course HIST101 3 "World History" tags writing
  degree "Foundations": all of \{
    "Reasoning": 1 course from tag reasoning
    "Writing": 3 credits from tag writing
  }
  """

test "a complete plan exits with 0" with scenarios {
  with_degree(minor, () => {
    expect run_plan("Fall: PHIL101, MATH101") == CommandResult {
      stdout: """
        [x] Foundations (2 of 2)
          [x] Reasoning (1 of 1 course): MATH101
          [x] Writing (3 of 3 credits): PHIL101

        Where each course went
          PHIL101  counts toward Writing
                   fits but isn't counted in Reasoning
          MATH101  counts toward Reasoning

        Complete: these courses meet every requirement, as shown above.

        """,
    }
  })
}

test "a plan that falls short exits with 1" with scenarios {
  with_degree(minor, () => {
    expect run_plan("PHIL101") == CommandResult {
      exit_code: 1,
      stdout: """
        [ ] Foundations (1 of 2)
          [x] Reasoning (1 of 1 course): PHIL101
          [ ] Writing (0 of 3 credits)
              needs 3 credits from tag writing

        Where each course went
          PHIL101  counts toward Reasoning
                   fits but isn't counted in Writing

        One more course that would make progress
          MATH101 Calculus
              advances Writing
              with PHIL101 moving from Reasoning to Writing
              and that completes the degree
          HIST101 World History
              advances Writing
              and that completes the degree

        Not complete yet: no other way of assigning these courses comes closer.

        """,
    }
  })
}

test "an unfinished search exits with 3, and finds no fault with the plan" with scenarios {
  with_degree(minor, () => {
    expect run_plan("PHIL101 MATH101", "--tries 1") == CommandResult {
      exit_code: 3,
      stdout: """
        [?] Foundations
          [x] Reasoning (1 of 1 course): PHIL101
          [?] Writing

        Where each course went
          PHIL101  counts toward Reasoning
          MATH101  hasn't been placed

        Undecided: the search stopped before it had tried everything, which says nothing
        against this plan. Requirements marked [x] are met as shown, and those marked
        [?] may be met too. A larger --tries lets it search for longer.

        """,
    }
  })
}

test "bad input exits with 2, and says where it's wrong" with scenarios {
  with_degree(minor, () => {
    expect run_plan("PHIL101\nPHIL102")
      == CommandResult { exit_code: 2, stderr: "counts: plan:2:1: PHIL102 isn't in the catalog\n" }
    expect run_command("plan degree")
      == CommandResult { exit_code: 2, stderr: "counts: plan:1:1: expected course or degree\n" }
    expect run_command("degree nowhere")
      == CommandResult { exit_code: 2, stderr: "counts: nowhere: no such file or folder\n" }
    expect run_command("degree").exit_code == 2
    expect run_plan("", "--tries -1").exit_code == 2
    expect run_command("--help").stdout.contains("usage")
  })
}

test "a file with no decisions changes nothing, and a bad one exits with 2" with scenarios {
  with_degree(minor, () => {
    expect run_decisions("PHIL101", "# none yet\n") == run_plan("PHIL101")
    expect run_decisions("PHIL101", "\nsubstitute ART1 for PHIL101") == CommandResult {
      exit_code: 2,
      stderr: "counts: decisions:2:12: ART1 isn't in the catalog\n",
    }

    expect run_plan("PHIL101", "--decisions nowhere")
      == CommandResult { exit_code: 2, stderr: "counts: nowhere: no such file or folder\n" }
  })
}

test "a second --decisions is refused, even for the same file" with scenarios {
  with_degree(minor, () => {
    write_file("department", `waive "Writing"`)
    write_file("registrar", `waive "Reasoning"`)
    second = each("--decisions registrar", "--decisions department", "--all --decisions=registrar")
    expect run_plan("MATH101", "--decisions department {second}") == CommandResult {
      exit_code: 2,
      stderr: "counts: --decisions was given twice (see --help)\n",
    }
  })
}

test "a second --tries is refused" with scenarios {
  with_degree(`course ENG101 3 "College Writing"  degree "Writing": ENG101`, () => {
    expect run_plan("ENG101", "--tries 10 --tries 20")
      == CommandResult { exit_code: 2, stderr: "counts: --tries was given twice (see --help)\n" }
  })
}

test "a chosen option is required, though another is already met" with scenarios {
  with_degree(tracks, () => {
    decisions = `choose "Systems"  # declared in the second year`
    expect run_decisions("CS340, CS360", decisions) == CommandResult {
      exit_code: 1,
      stdout: """
        [ ] Minor (1 of 2)
          [ ] Track (0 of 1, from 2 options)
            [ ] Systems (0 of 2)
              [ ] Systems options (1 of 2 courses): CS340
                  needs 1 more course from CS320, CS340
              [ ] Systems foundation (0 of 1 course)
                  needs CS350
            [-] Theory (another option)
          [x] Elective (1 of 1 course): CS360

        Decisions
          choose "Systems"

        Where each course went
          CS340  counts toward Systems options
                 fits but isn't counted in Theory or Elective
          CS360  counts toward Elective
                 fits but isn't counted in Theory

        One more course that would make progress
          CS350 Operating Systems
              advances Systems foundation
          CS320 Networks
              advances Systems options

        Not complete yet: no other assignment that keeps these decisions comes closer.
        Without the choose decisions, this plan would still fall short.

        """,
    }
  })
}

const certificate = """
  course CS310 4 "Operating Systems"
  course CS360 3 "Theory of Computation"
  course FREN101 4 "French I"
  course SPAN101 4 "Spanish I"
  degree "Certificate": all of \{
    "Track": 1 of \{
      "Systems": CS310
      "Theory": CS360
    }
    "Language": 1 of \{
      "French": FREN101
      "Spanish": SPAN101
    }
  }
  """

test "a plan that would be complete on another track is told so, and exits with 1" with scenarios {
  with_degree(tracks, () => {
    decisions = `choose "Systems"`
    expect run_decisions("CS340, CS360, CS370", decisions) == CommandResult {
      exit_code: 1,
      stdout: """
        [ ] Minor (1 of 2)
          [ ] Track (0 of 1, from 2 options)
            [ ] Systems (0 of 2)
              [ ] Systems options (1 of 2 courses): CS340
                  needs 1 more course from CS320, CS340
              [ ] Systems foundation (0 of 1 course)
                  needs CS350
            [-] Theory (another option)
          [x] Elective (1 of 1 course): CS360

        Decisions
          choose "Systems"

        Where each course went
          CS340  counts toward Systems options
                 fits but isn't counted in Theory or Elective
          CS360  counts toward Elective
                 fits but isn't counted in Theory
          CS370  isn't used
                 fits but isn't counted in Elective

        One more course that would make progress
          CS350 Operating Systems
              advances Systems foundation
          CS320 Networks
              advances Systems options

        Not complete yet: no other assignment that keeps these decisions comes closer.
        Without the choose decisions, this plan would complete the degree.

        """,
    }
  })
}

test "a complete plan gets no line on other tracks" with scenarios {
  with_degree(tracks, () => {
    decisions = `choose "Systems"`
    expect run_decisions("CS320, CS340, CS350, CS360", decisions) == CommandResult {
      stdout: """
        [x] Minor (2 of 2)
          [x] Track (1 of 1, from 2 options)
            [x] Systems (2 of 2)
              [x] Systems options (2 of 2 courses): CS320, CS340
              [x] Systems foundation (1 of 1 course): CS350
            [-] Theory (another option)
          [x] Elective (1 of 1 course): CS360

        Decisions
          choose "Systems"

        Where each course went
          CS320  counts toward Systems options
                 fits but isn't counted in Elective
          CS340  counts toward Systems options
                 fits but isn't counted in Theory or Elective
          CS350  counts toward Systems foundation
                 fits but isn't counted in Elective
          CS360  counts toward Elective
                 fits but isn't counted in Theory

        Complete: these courses and decisions meet every requirement, as shown above.

        """,
    }
  })
}

test "all the choose decisions are left out together" with scenarios {
  with_degree(certificate, () => {
    decisions = """
      choose "Systems"
      choose "French"
      """
    expect run_decisions("CS360, SPAN101", decisions) == CommandResult {
      exit_code: 1,
      stdout: """
        [ ] Certificate (0 of 2)
          [ ] Track (0 of 1, from 2 options)
            [ ] Systems (0 of 1 course)
                needs CS310
            [-] Theory (another option)
          [ ] Language (0 of 1, from 2 options)
            [ ] French (0 of 1 course)
                needs FREN101
            [-] Spanish (another option)

        Decisions
          choose "Systems"
          choose "French"

        Where each course went
          CS360    isn't used
                   fits but isn't counted in Theory
          SPAN101  isn't used
                   fits but isn't counted in Spanish

        One more course that would make progress
          CS310 Operating Systems
              advances Systems
          FREN101 French I
              advances French

        Not complete yet: no other assignment that keeps these decisions comes closer.
        Without the choose decisions, this plan would complete the degree.

        """,
    }
  })
}

test "waivers and substitutions hold on the other track" with scenarios {
  with_degree(tracks, () => {
    decisions = """
      choose "Systems"
      waive "Elective"
      substitute CS370 for CS360 in "Theory"
      """
    expect run_decisions("CS340, CS370", decisions) == CommandResult {
      exit_code: 1,
      stdout: """
        [ ] Minor (1 of 2)
          [ ] Track (0 of 1, from 2 options)
            [ ] Systems (0 of 2)
              [ ] Systems options (1 of 2 courses): CS340
                  needs 1 more course from CS320, CS340
              [ ] Systems foundation (0 of 1 course)
                  needs CS350
            [-] Theory (another option)
          [w] Elective (waived)

        Decisions
          choose "Systems"
          waive "Elective"
          substitute CS370 for CS360 in "Theory"

        Where each course went
          CS340  counts toward Systems options
                 fits but isn't counted in Theory or Elective
          CS370  isn't used
                 fits but isn't counted in Theory or Elective

        One more course that would make progress
          CS350 Operating Systems
              advances Systems foundation
          CS320 Networks
              advances Systems options

        Not complete yet: no other assignment that keeps these decisions comes closer.
        Without the choose decisions, this plan would complete the degree.

        """,
    }
  })
}

test "so does a waiver of the very option that was set aside" with scenarios {
  with_degree(certificate, () => {
    decisions = """
      waive "Theory"
      choose "Systems"
      """
    expect run_decisions("FREN101", decisions) == CommandResult {
      exit_code: 1,
      stdout: """
        [ ] Certificate (1 of 2)
          [ ] Track (0 of 1, from 2 options)
            [ ] Systems (0 of 1 course)
                needs CS310
            [-] Theory (another option)
          [x] Language (1 of 1, from 2 options)
            [x] French (1 of 1 course): FREN101
            [-] Spanish (another option)

        Decisions
          waive "Theory"
          choose "Systems"

        Where each course went
          FREN101  counts toward French

        One more course that would make progress
          CS310 Operating Systems
              advances Systems
              and that completes the degree

        Not complete yet: no other assignment that keeps these decisions comes closer.
        Without the choose decisions, this plan would complete the degree.

        """,
    }
  })
}

test "an applied course isn't free for the other track" with scenarios {
  with_degree(tracks, () => {
    decisions = """
      choose "Systems"
      apply CS360 to "Elective"
      """
    expect run_decisions("CS340, CS360, CS370", decisions) == CommandResult {
      exit_code: 1,
      stdout: """
        [ ] Minor (1 of 2)
          [ ] Track (0 of 1, from 2 options)
            [ ] Systems (0 of 2)
              [ ] Systems options (1 of 2 courses): CS340
                  needs 1 more course from CS320, CS340
              [ ] Systems foundation (0 of 1 course)
                  needs CS350
            [-] Theory (another option)
          [x] Elective (1 of 1 course): CS360

        Decisions
          choose "Systems"
          apply CS360 to "Elective"

        Where each course went
          CS340  counts toward Systems options
                 fits but isn't counted in Theory or Elective
          CS360  counts toward Elective
                 fits but isn't counted in Theory
          CS370  isn't used
                 fits but isn't counted in Elective

        One more course that would make progress
          CS350 Operating Systems
              advances Systems foundation
          CS320 Networks
              advances Systems options

        Not complete yet: no other assignment that keeps these decisions comes closer.
        Without the choose decisions, this plan would still fall short.

        """,
    }
  })
}

test "an applied course still chooses its track" with scenarios {
  with_degree(tracks, () => {
    decisions = """
      choose "Systems"
      apply CS320 to "Systems options"
      """
    expect run_decisions("CS320, CS340, CS360, CS370", decisions) == CommandResult {
      exit_code: 1,
      stdout: """
        [ ] Minor (1 of 2)
          [ ] Track (0 of 1, from 2 options)
            [ ] Systems (1 of 2)
              [x] Systems options (2 of 2 courses): CS320, CS340
              [ ] Systems foundation (0 of 1 course)
                  needs CS350
            [-] Theory (another option)
          [x] Elective (1 of 1 course): CS360

        Decisions
          choose "Systems"
          apply CS320 to "Systems options"

        Where each course went
          CS320  counts toward Systems options
                 fits but isn't counted in Elective
          CS340  counts toward Systems options
                 fits but isn't counted in Theory or Elective
          CS360  counts toward Elective
                 fits but isn't counted in Theory
          CS370  isn't used
                 fits but isn't counted in Elective

        One more course that would make progress
          CS350 Operating Systems
              advances Systems foundation
              and that completes the degree

        Not complete yet: no other assignment that keeps these decisions comes closer.
        Without the choose decisions, this plan would still fall short.

        """,
    }
  })
}

test "there's no line on other tracks if the only choices come from apply" with scenarios {
  with_degree(tracks, () => {
    decisions = `apply CS320 to "Systems options"`
    expect run_decisions("CS320, CS340, CS360, CS370", decisions) == CommandResult {
      exit_code: 1,
      stdout: """
        [ ] Minor (1 of 2)
          [ ] Track (0 of 1, from 2 options)
            [ ] Systems (1 of 2)
              [x] Systems options (2 of 2 courses): CS320, CS340
              [ ] Systems foundation (0 of 1 course)
                  needs CS350
            [-] Theory (another option)
          [x] Elective (1 of 1 course): CS360

        Decisions
          apply CS320 to "Systems options"

        Where each course went
          CS320  counts toward Systems options
                 fits but isn't counted in Elective
          CS340  counts toward Systems options
                 fits but isn't counted in Theory or Elective
          CS360  counts toward Elective
                 fits but isn't counted in Theory
          CS370  isn't used
                 fits but isn't counted in Elective

        One more course that would make progress
          CS350 Operating Systems
              advances Systems foundation
              and that completes the degree

        Not complete yet: no other assignment that keeps these decisions comes closer.

        """,
    }
  })
}

test "a search of other tracks that's cut off says so, and blames nothing" with scenarios {
  with_degree(certificate, () => {
    result = run_decisions("CS360, SPAN101", `choose "Systems"  choose "French"`, "--tries 0")
    expect result.exit_code == 1
    expect result.stdout.ends_with("""
      Not complete yet: no other assignment that keeps these decisions comes closer.
      Without the choose decisions, the search didn't finish. Try a larger --tries.

      """)
  })
}

test "an undecided report gets no line on other tracks" with scenarios {
  with_degree(tracks, () => {
    result = run_decisions("CS340, CS360, CS370", `choose "Systems"`, "--tries 0")
    expect result.exit_code == 3
    expect result.stdout.ends_with("A larger --tries lets it search for longer.\n")
  })
}

test "a reader that goes away ends the tool with 141" with scenarios {
  with_degree(minor, () => {
    write_file("plan", "")
    process = start_command("degree plan")
    process.close_output()
    expect process.wait_for_exit(1m) == 141
  })
}
