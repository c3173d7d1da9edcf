// These tests run the real main on a simulated machine.
import server/scenarios { CommandResult, run_command, start_command, write_file }
import ./command { run_decisions, run_plan, with_degree }
import ./samples { calculus }

const minor = """
  course PHIL101 3 "Logic" tags reasoning, writing
  course MATH101 4 "Calculus" tags reasoning
  course HIST101 3 "World History" tags writing
  degree "Foundations": all of \{
    "Reasoning": 1 course from tag reasoning
    "Writing": 3 credits from tag writing
  }
  """

test "a complete plan exits with 0" with scenarios {
  with_degree(minor, () => {
    expect run_plan("Fall: PHIL101, MATH101") == CommandResult {
      stdout: """
        [x] Foundations (2 of 2)
          [x] Reasoning (1 of 1 course): MATH101
          [x] Writing (3 of 3 credits): PHIL101

        Where each course went
          PHIL101  counts toward Writing
                   fits but isn't counted in Reasoning
          MATH101  counts toward Reasoning

        Complete: these courses meet every requirement, as shown above.

        """,
    }
  })
}

test "a plan that falls short exits with 1" with scenarios {
  with_degree(minor, () => {
    expect run_plan("PHIL101") == CommandResult {
      exit_code: 1,
      stdout: """
        [ ] Foundations (1 of 2)
          [x] Reasoning (1 of 1 course): PHIL101
          [ ] Writing (0 of 3 credits)
              needs 3 credits from tag writing

        Where each course went
          PHIL101  counts toward Reasoning
                   fits but isn't counted in Writing

        One more course that would make progress
          MATH101 Calculus
              advances Writing
              with PHIL101 moving from Reasoning to Writing
              and that completes the degree
          HIST101 World History
              advances Writing
              and that completes the degree

        Not complete yet: no other way of assigning these courses comes closer.

        """,
    }
  })
}

test "an unfinished search exits with 3, and finds no fault with the plan" with scenarios {
  with_degree(minor, () => {
    expect run_plan("PHIL101 MATH101", "--tries 1") == CommandResult {
      exit_code: 3,
      stdout: """
        [?] Foundations
          [x] Reasoning (1 of 1 course): PHIL101
          [?] Writing

        Where each course went
          PHIL101  counts toward Reasoning
          MATH101  hasn't been placed

        Undecided: the search stopped before it had tried everything, which says nothing
        against this plan. Requirements marked [x] are met as shown, and those marked
        [?] may be met too. A larger --tries lets it search for longer.

        """,
    }
  })
}

test "bad input exits with 2, and says where it's wrong" with scenarios {
  with_degree(minor, () => {
    expect run_plan("PHIL101\nPHIL102")
      == CommandResult { exit_code: 2, stderr: "counts: plan:2:1: PHIL102 isn't in the catalog\n" }
    expect run_command("plan degree")
      == CommandResult { exit_code: 2, stderr: "counts: plan:1:1: expected course or degree\n" }
    expect run_command("degree nowhere")
      == CommandResult { exit_code: 2, stderr: "counts: nowhere: no such file or folder\n" }
    expect run_command("degree").exit_code == 2
    expect run_plan("", "--tries -1").exit_code == 2
    expect run_command("--help").stdout.contains("usage")
  })
}

test "decisions are listed after the checklist, and the conclusion speaks of them" with scenarios {
  with_degree(calculus, () => {
    expect run_decisions("MATH102, MATH201", "substitute math201 for MATH101") == CommandResult {
      stdout: """
        [x] BS (1 of 1)
          [x] Calculus (2 of 2)
            [x] MATH101 Calculus I: MATH201 in place of MATH101
            [x] MATH102 Calculus II

        Decisions
          substitute MATH201 for MATH101

        Where each course went
          MATH102  counts toward Calculus
          MATH201  counts toward Calculus

        Complete: these courses and decisions meet every requirement, as shown above.

        """,
    }

    expect run_decisions("", "substitute MATH201 for MATH101").stdout.ends_with(
      "\nNot complete yet: no other assignment that keeps these decisions comes closer.\n"
    )
  })
}

test "a file with no decisions changes nothing, and a bad one exits with 2" with scenarios {
  with_degree(minor, () => {
    expect run_decisions("PHIL101", "# none yet\n") == run_plan("PHIL101")
    expect run_decisions("PHIL101", "\nsubstitute ART1 for PHIL101") == CommandResult {
      exit_code: 2,
      stderr: "counts: decisions:2:12: ART1 isn't in the catalog\n",
    }

    expect run_plan("PHIL101", "--decisions nowhere")
      == CommandResult { exit_code: 2, stderr: "counts: nowhere: no such file or folder\n" }
  })
}

test "a second --decisions is refused, even for the same file" with scenarios {
  with_degree(minor, () => {
    write_file("department", `waive "Writing"`)
    write_file("registrar", `waive "Reasoning"`)
    second = each("--decisions registrar", "--decisions department", "--all --decisions=registrar")
    expect run_plan("MATH101", "--decisions department {second}") == CommandResult {
      exit_code: 2,
      stderr: "counts: --decisions was given twice (see --help)\n",
    }
  })
}

test "a second --tries is refused" with scenarios {
  with_degree(`course ENG101 3 "College Writing"  degree "Writing": ENG101`, () => {
    expect run_plan("ENG101", "--tries 10 --tries 20")
      == CommandResult { exit_code: 2, stderr: "counts: --tries was given twice (see --help)\n" }
  })
}

const waivable = """
  course CS101 4 "Programming I"
  course CS102 4 "Programming II"
  course ENG101 3 "College Writing"
  course PHYS101 3.5 "Mechanics" tags science
  course BIO101 4 "Cell Biology" tags science
  degree "Certificate": all of \{
    "Core": all of CS101, CS102
    "Writing": ENG101
    "Science": 4 credits from tag science
    "Total": 11 credits from any
  }
  share "Total" with everything
  """

test "waivers meet or lower requirements, and earn no credits" with scenarios {
  with_degree(waivable, () => {
    decisions = """
      waive CS101 in "Core"
      waive "Writing"
      waive 0.5 credits in "Science"
      """
    expect run_decisions("CS102, PHYS101", decisions) == CommandResult {
      exit_code: 1,
      stdout: """
        [ ] Certificate (3 of 4)
          [x] Core (2 of 2)
            [w] CS101 Programming I (waived)
            [x] CS102 Programming II
          [w] Writing (waived)
          [x] Science (3.5 of 3.5 credits): PHYS101
          [ ] Total (7.5 of 11 credits): CS102, PHYS101
              needs 3.5 more credits from any subject

        Decisions
          waive CS101 in "Core"
          waive "Writing"
          waive 0.5 credits in "Science"

        Where each course went
          CS102    counts toward Core and Total
          PHYS101  counts toward Science and Total

        One more course that would make progress
          CS101 or BIO101
              advances Total
              and that completes the degree
          ENG101 College Writing
              advances Total

        Not complete yet: no other assignment that keeps these decisions comes closer.

        """,
    }
  })
}

const tracks = """
  course CS320 3 "Networks"
  course CS340 4 "Compilers"
  course CS350 4 "Operating Systems"
  course CS360 3 "Theory of Computation"
  course CS370 3 "Machine Learning"
  degree "Minor": all of \{
    "Track": 1 of \{
      "Systems": all of \{
        "Systems options": 2 courses from CS320, CS340
        "Systems foundation": CS350
      }
      "Theory": all of CS340, CS360
    }
    "Elective": 1 course from CS300..CS399
  }
  """

test "a chosen option is required, though another is already met" with scenarios {
  with_degree(tracks, () => {
    decisions = `choose "Systems"  # declared in the second year`
    expect run_decisions("CS340, CS360", decisions) == CommandResult {
      exit_code: 1,
      stdout: """
        [ ] Minor (1 of 2)
          [ ] Track (0 of 1, from 2 options)
            [ ] Systems (0 of 2)
              [ ] Systems options (1 of 2 courses): CS340
                  needs 1 more course from CS320, CS340
              [ ] Systems foundation (0 of 1 course)
                  needs CS350
            [-] Theory (another option)
          [x] Elective (1 of 1 course): CS360

        Decisions
          choose "Systems"

        Where each course went
          CS340  counts toward Systems options
                 fits but isn't counted in Theory or Elective
          CS360  counts toward Elective
                 fits but isn't counted in Theory

        One more course that would make progress
          CS350 Operating Systems
              advances Systems foundation
          CS320 Networks
              advances Systems options

        Not complete yet: no other assignment that keeps these decisions comes closer.
        Without the choose decisions, this plan would still fall short.

        """,
    }
  })
}

const fields = """
  course HIST210 3 "Ancient Greece"
  course HIST220 3 "Medieval Europe"
  course HIST230 3 "Modern Europe"
  course HIST240 3 "Modern Asia"
  degree "Fields": 2 of \{
    "Ancient": HIST210
    "Medieval": HIST220
    "Modern": all of HIST230, HIST240
  }
  """

test "the other options compete for the places that are left" with scenarios {
  with_degree(fields, () => {
    decisions = `choose "Ancient"`
    expect run_decisions("HIST220, HIST230", decisions) == CommandResult {
      exit_code: 1,
      stdout: """
        [ ] Fields (1 of 2, from 3 options)
          [ ] Ancient (0 of 1 course)
              needs HIST210
          [x] Medieval (1 of 1 course): HIST220
          [-] Modern (another option)

        Decisions
          choose "Ancient"

        Where each course went
          HIST220  counts toward Medieval
          HIST230  isn't used
                   fits but isn't counted in Modern

        One more course that would make progress
          HIST210 Ancient Greece
              advances Ancient
              and that completes the degree

        Not complete yet: no other assignment that keeps these decisions comes closer.
        Without the choose decisions, this plan would still fall short.

        """,
    }
  })
}

const certificate = """
  course CS310 4 "Operating Systems"
  course CS360 3 "Theory of Computation"
  course FREN101 4 "French I"
  course SPAN101 4 "Spanish I"
  degree "Certificate": all of \{
    "Track": 1 of \{
      "Systems": CS310
      "Theory": CS360
    }
    "Language": 1 of \{
      "French": FREN101
      "Spanish": SPAN101
    }
  }
  """

test "a plan that would be complete on another track is told so, and exits with 1" with scenarios {
  with_degree(tracks, () => {
    decisions = `choose "Systems"`
    expect run_decisions("CS340, CS360, CS370", decisions) == CommandResult {
      exit_code: 1,
      stdout: """
        [ ] Minor (1 of 2)
          [ ] Track (0 of 1, from 2 options)
            [ ] Systems (0 of 2)
              [ ] Systems options (1 of 2 courses): CS340
                  needs 1 more course from CS320, CS340
              [ ] Systems foundation (0 of 1 course)
                  needs CS350
            [-] Theory (another option)
          [x] Elective (1 of 1 course): CS360

        Decisions
          choose "Systems"

        Where each course went
          CS340  counts toward Systems options
                 fits but isn't counted in Theory or Elective
          CS360  counts toward Elective
                 fits but isn't counted in Theory
          CS370  isn't used
                 fits but isn't counted in Elective

        One more course that would make progress
          CS350 Operating Systems
              advances Systems foundation
          CS320 Networks
              advances Systems options

        Not complete yet: no other assignment that keeps these decisions comes closer.
        Without the choose decisions, this plan would complete the degree.

        """,
    }
  })
}

test "a complete plan gets no line on other tracks" with scenarios {
  with_degree(tracks, () => {
    decisions = `choose "Systems"`
    expect run_decisions("CS320, CS340, CS350, CS360", decisions) == CommandResult {
      stdout: """
        [x] Minor (2 of 2)
          [x] Track (1 of 1, from 2 options)
            [x] Systems (2 of 2)
              [x] Systems options (2 of 2 courses): CS320, CS340
              [x] Systems foundation (1 of 1 course): CS350
            [-] Theory (another option)
          [x] Elective (1 of 1 course): CS360

        Decisions
          choose "Systems"

        Where each course went
          CS320  counts toward Systems options
                 fits but isn't counted in Elective
          CS340  counts toward Systems options
                 fits but isn't counted in Theory or Elective
          CS350  counts toward Systems foundation
                 fits but isn't counted in Elective
          CS360  counts toward Elective
                 fits but isn't counted in Theory

        Complete: these courses and decisions meet every requirement, as shown above.

        """,
    }
  })
}

test "all the choose decisions are left out together" with scenarios {
  with_degree(certificate, () => {
    decisions = """
      choose "Systems"
      choose "French"
      """
    expect run_decisions("CS360, SPAN101", decisions) == CommandResult {
      exit_code: 1,
      stdout: """
        [ ] Certificate (0 of 2)
          [ ] Track (0 of 1, from 2 options)
            [ ] Systems (0 of 1 course)
                needs CS310
            [-] Theory (another option)
          [ ] Language (0 of 1, from 2 options)
            [ ] French (0 of 1 course)
                needs FREN101
            [-] Spanish (another option)

        Decisions
          choose "Systems"
          choose "French"

        Where each course went
          CS360    isn't used
                   fits but isn't counted in Theory
          SPAN101  isn't used
                   fits but isn't counted in Spanish

        One more course that would make progress
          CS310 Operating Systems
              advances Systems
          FREN101 French I
              advances French

        Not complete yet: no other assignment that keeps these decisions comes closer.
        Without the choose decisions, this plan would complete the degree.

        """,
    }
  })
}

test "waivers and substitutions hold on the other track" with scenarios {
  with_degree(tracks, () => {
    decisions = """
      choose "Systems"
      waive "Elective"
      substitute CS370 for CS360 in "Theory"
      """
    expect run_decisions("CS340, CS370", decisions) == CommandResult {
      exit_code: 1,
      stdout: """
        [ ] Minor (1 of 2)
          [ ] Track (0 of 1, from 2 options)
            [ ] Systems (0 of 2)
              [ ] Systems options (1 of 2 courses): CS340
                  needs 1 more course from CS320, CS340
              [ ] Systems foundation (0 of 1 course)
                  needs CS350
            [-] Theory (another option)
          [w] Elective (waived)

        Decisions
          choose "Systems"
          waive "Elective"
          substitute CS370 for CS360 in "Theory"

        Where each course went
          CS340  counts toward Systems options
                 fits but isn't counted in Theory or Elective
          CS370  isn't used
                 fits but isn't counted in Theory or Elective

        One more course that would make progress
          CS350 Operating Systems
              advances Systems foundation
          CS320 Networks
              advances Systems options

        Not complete yet: no other assignment that keeps these decisions comes closer.
        Without the choose decisions, this plan would complete the degree.

        """,
    }
  })
}

test "so does a waiver of the very option that was set aside" with scenarios {
  with_degree(certificate, () => {
    decisions = """
      waive "Theory"
      choose "Systems"
      """
    expect run_decisions("FREN101", decisions) == CommandResult {
      exit_code: 1,
      stdout: """
        [ ] Certificate (1 of 2)
          [ ] Track (0 of 1, from 2 options)
            [ ] Systems (0 of 1 course)
                needs CS310
            [-] Theory (another option)
          [x] Language (1 of 1, from 2 options)
            [x] French (1 of 1 course): FREN101
            [-] Spanish (another option)

        Decisions
          waive "Theory"
          choose "Systems"

        Where each course went
          FREN101  counts toward French

        One more course that would make progress
          CS310 Operating Systems
              advances Systems
              and that completes the degree

        Not complete yet: no other assignment that keeps these decisions comes closer.
        Without the choose decisions, this plan would complete the degree.

        """,
    }
  })
}

test "an applied course isn't free for the other track" with scenarios {
  with_degree(tracks, () => {
    decisions = """
      choose "Systems"
      apply CS360 to "Elective"
      """
    expect run_decisions("CS340, CS360, CS370", decisions) == CommandResult {
      exit_code: 1,
      stdout: """
        [ ] Minor (1 of 2)
          [ ] Track (0 of 1, from 2 options)
            [ ] Systems (0 of 2)
              [ ] Systems options (1 of 2 courses): CS340
                  needs 1 more course from CS320, CS340
              [ ] Systems foundation (0 of 1 course)
                  needs CS350
            [-] Theory (another option)
          [x] Elective (1 of 1 course): CS360

        Decisions
          choose "Systems"
          apply CS360 to "Elective"

        Where each course went
          CS340  counts toward Systems options
                 fits but isn't counted in Theory or Elective
          CS360  counts toward Elective
                 fits but isn't counted in Theory
          CS370  isn't used
                 fits but isn't counted in Elective

        One more course that would make progress
          CS350 Operating Systems
              advances Systems foundation
          CS320 Networks
              advances Systems options

        Not complete yet: no other assignment that keeps these decisions comes closer.
        Without the choose decisions, this plan would still fall short.

        """,
    }
  })
}

test "an applied course still chooses its track" with scenarios {
  with_degree(tracks, () => {
    decisions = """
      choose "Systems"
      apply CS320 to "Systems options"
      """
    expect run_decisions("CS320, CS340, CS360, CS370", decisions) == CommandResult {
      exit_code: 1,
      stdout: """
        [ ] Minor (1 of 2)
          [ ] Track (0 of 1, from 2 options)
            [ ] Systems (1 of 2)
              [x] Systems options (2 of 2 courses): CS320, CS340
              [ ] Systems foundation (0 of 1 course)
                  needs CS350
            [-] Theory (another option)
          [x] Elective (1 of 1 course): CS360

        Decisions
          choose "Systems"
          apply CS320 to "Systems options"

        Where each course went
          CS320  counts toward Systems options
                 fits but isn't counted in Elective
          CS340  counts toward Systems options
                 fits but isn't counted in Theory or Elective
          CS360  counts toward Elective
                 fits but isn't counted in Theory
          CS370  isn't used
                 fits but isn't counted in Elective

        One more course that would make progress
          CS350 Operating Systems
              advances Systems foundation
              and that completes the degree

        Not complete yet: no other assignment that keeps these decisions comes closer.
        Without the choose decisions, this plan would still fall short.

        """,
    }
  })
}

test "there's no line on other tracks if the only choices come from apply" with scenarios {
  with_degree(tracks, () => {
    decisions = `apply CS320 to "Systems options"`
    expect run_decisions("CS320, CS340, CS360, CS370", decisions) == CommandResult {
      exit_code: 1,
      stdout: """
        [ ] Minor (1 of 2)
          [ ] Track (0 of 1, from 2 options)
            [ ] Systems (1 of 2)
              [x] Systems options (2 of 2 courses): CS320, CS340
              [ ] Systems foundation (0 of 1 course)
                  needs CS350
            [-] Theory (another option)
          [x] Elective (1 of 1 course): CS360

        Decisions
          apply CS320 to "Systems options"

        Where each course went
          CS320  counts toward Systems options
                 fits but isn't counted in Elective
          CS340  counts toward Systems options
                 fits but isn't counted in Theory or Elective
          CS360  counts toward Elective
                 fits but isn't counted in Theory
          CS370  isn't used
                 fits but isn't counted in Elective

        One more course that would make progress
          CS350 Operating Systems
              advances Systems foundation
              and that completes the degree

        Not complete yet: no other assignment that keeps these decisions comes closer.

        """,
    }
  })
}

test "a search of other tracks that's cut off says so, and blames nothing" with scenarios {
  with_degree(certificate, () => {
    result = run_decisions("CS360, SPAN101", `choose "Systems"  choose "French"`, "--tries 0")
    expect result.exit_code == 1
    expect result.stdout.ends_with("""
      Not complete yet: no other assignment that keeps these decisions comes closer.
      Without the choose decisions, the search didn't finish. Try a larger --tries.

      """)
  })
}

test "an undecided report gets no line on other tracks" with scenarios {
  with_degree(tracks, () => {
    result = run_decisions("CS340, CS360, CS370", `choose "Systems"`, "--tries 0")
    expect result.exit_code == 3
    expect result.stdout.ends_with("A larger --tries lets it search for longer.\n")
  })
}

const breadth = """
  course GEO110 3 "Field Geology"
  course PHIL120/MATH120 3 "Logic" tags reasoning, humanities
  course MATH101 4 "Calculus I" tags reasoning
  course HIST110 3 "The Modern World" tags humanities
  course BIO101 4 "Cell Biology" tags science
  degree "Breadth": all of \{
    "Science": 1 course from tag science
    "Reasoning": 1 course from tag reasoning
    "Humanities": 1 course from tag humanities
  }
  """

test "an applied course stays, though it isn't accepted or is wanted elsewhere" with scenarios {
  with_degree(breadth, () => {
    decisions = """
      apply GEO110 to "Science"
      apply math120 to "Reasoning"
      """
    expect run_decisions("GEO110, PHIL120, MATH101", decisions) == CommandResult {
      exit_code: 1,
      stdout: """
        [ ] Breadth (2 of 3)
          [x] Science (1 of 1 course): GEO110
          [x] Reasoning (1 of 1 course): PHIL120
          [ ] Humanities (0 of 1 course)
              needs 1 course from tag humanities

        Decisions
          apply GEO110 to "Science"
          apply PHIL120 to "Reasoning"

        Where each course went
          GEO110   counts toward Science
          PHIL120  counts toward Reasoning
                   fits but isn't counted in Humanities
          MATH101  isn't used
                   fits but isn't counted in Reasoning

        One more course that would make progress
          HIST110 The Modern World
              advances Humanities
              and that completes the degree

        Not complete yet: no other assignment that keeps these decisions comes closer.

        """,
    }
  })
}

const foundations = """
  course MATH101 4 "Calculus I"
  course MATH151 5 "Honors Calculus"
  course ENG101 3 "College Writing"
  course ENG102 3 "Research Writing"
  course ART100 3 "Drawing" tags arts
  course MUS110 3 "Choir" tags arts
  course FILM200 3 "Film Making"
  course SPAN101 4 "Spanish I"
  degree "Foundations": all of \{
    "Calculus": MATH101
    "Writing": all of ENG101, ENG102
    "Expression": 1 of \{
      "Studio": 2 courses from tag arts
      "Language": SPAN101
    }
  }
  """

test "a substitute, a waiver and an applied course complete a degree together" with scenarios {
  with_degree(foundations, () => {
    decisions = """
      substitute MATH151 for MATH101
      waive "Writing"
      apply FILM200 to "Studio"
      """
    expect run_decisions("MATH151, ENG101, SPAN101, ART100, FILM200", decisions) == CommandResult {
      stdout: """
        [x] Foundations (3 of 3)
          [x] Calculus (1 of 1 course): MATH151 in place of MATH101
          [w] Writing (waived)
          [x] Expression (1 of 1, from 2 options)
            [x] Studio (2 of 2 courses): ART100, FILM200
            [-] Language (another option)

        Decisions
          substitute MATH151 for MATH101
          waive "Writing"
          apply FILM200 to "Studio"

        Where each course went
          MATH151  counts toward Calculus
          ENG101   isn't used
                   fits but isn't counted in Writing
          SPAN101  isn't used
                   fits but isn't counted in Language
          ART100   counts toward Studio
          FILM200  counts toward Studio

        Complete: these courses and decisions meet every requirement, as shown above.

        """,
    }
  })
}

test "a decision that can't be kept is refused at its line, with no report" with scenarios {
  with_degree("{breadth}\nshare within \"Breadth\" up to 1 course\n", () => {
    decisions = """
      apply PHIL120 to "Reasoning"
      apply PHIL120 to "Humanities"
      apply MATH101 to "Reasoning"
      apply MATH101 to "Science"
      apply GEO110 to "Science"
      """
    expect run_decisions("GEO110, PHIL120, MATH101", decisions) == CommandResult {
      exit_code: 2,
      stderr: "counts: decisions:4:1: the sharing rules and their limits don't let MATH101 count "
        + "here as well as in \"Reasoning\"\n",
    }

    write_file("degree", breadth)
    early = "# approved before the term\napply GEO110 to \"Science\"\n"
    expect run_decisions("GEO110 failed, PHIL120", early) == CommandResult {
      exit_code: 2,
      stderr: "counts: decisions:2:7: the plan doesn't pass GEO110\n",
    }

    write_file("degree", tracks)
    both = "choose \"Theory\"\napply CS370 to \"Systems options\"\n"
    expect run_decisions("CS340, CS370", both) == CommandResult {
      exit_code: 2,
      stderr: "counts: decisions:2:1: this chooses more options than \"Track\" needs\n",
    }
  })
}

test "a reader that goes away ends the tool with 141" with scenarios {
  with_degree(minor, () => {
    write_file("plan", "")
    process = start_command("degree plan")
    process.close_output()
    expect process.wait_for_exit(1m) == 141
  })
}
