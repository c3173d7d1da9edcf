// What each kind of decision does to the whole report, and what leaving out `choose` does.
import server/scenarios { CommandResult, write_file }
import ./command { run_decisions, with_degree }
import ./decided_cases
import ./samples { calculus, decided, degree_for, degree_of, nested_choices, tracks }

test "decisions are listed after the checklist, and the conclusion speaks of them" with scenarios {
  with_degree(calculus, () => {
    expect run_decisions("MATH102, MATH201", "substitute math201 for MATH101") == CommandResult {
      stdout: """
        [x] BS (1 of 1)
          [x] Calculus (2 of 2)
            [x] MATH101 Calculus I: MATH201 in place of MATH101
            [x] MATH102 Calculus II

        Decisions
          substitute MATH201 for MATH101

        Where each course went
          MATH102  counts toward Calculus
          MATH201  counts toward Calculus

        Complete: these courses and decisions meet every requirement, as shown above.

        """,
    }

    expect run_decisions("", "substitute MATH201 for MATH101").stdout.ends_with(
      "\nNot complete yet: no other assignment that keeps these decisions comes closer.\n"
    )
  })
}

const waivable = """
  course CS101 4 "Programming I"
  course CS102 4 "Programming II"
  course ENG101 3 "College Writing"
  course PHYS101 3.5 "Mechanics" tags science
  course BIO101 4 "Cell Biology" tags science
  degree "Certificate": all of \{
    "Core": all of CS101, CS102
    "Writing": ENG101
    "Science": 4 credits from tag science
    "Total": 11 credits from any
  }
  share "Total" with everything
  """

test "waivers meet or lower requirements, and earn no credits" with scenarios {
  with_degree(waivable, () => {
    decisions = """
      waive CS101 in "Core"
      waive "Writing"
      waive 0.5 credits in "Science"
      """
    expect run_decisions("CS102, PHYS101", decisions) == CommandResult {
      exit_code: 1,
      stdout: """
        [ ] Certificate (3 of 4)
          [x] Core (2 of 2)
            [w] CS101 Programming I (waived)
            [x] CS102 Programming II
          [w] Writing (waived)
          [x] Science (3.5 of 3.5 credits): PHYS101
          [ ] Total (7.5 of 11 credits): CS102, PHYS101
              needs 3.5 more credits from any subject

        Decisions
          waive CS101 in "Core"
          waive "Writing"
          waive 0.5 credits in "Science"

        Where each course went
          CS102    counts toward Core and Total
          PHYS101  counts toward Science and Total

        One more course that would make progress
          CS101 or BIO101
              advances Total
              and that completes the degree
          ENG101 College Writing
              advances Total

        Not complete yet: no other assignment that keeps these decisions comes closer.

        """,
    }
  })
}

const fields = """
  course HIST210 3 "Ancient Greece"
  course HIST220 3 "Medieval Europe"
  course HIST230 3 "Modern Europe"
  course HIST240 3 "Modern Asia"
  degree "Fields": 2 of \{
    "Ancient": HIST210
    "Medieval": HIST220
    "Modern": all of HIST230, HIST240
  }
  """

test "the other options compete for the places that are left" with scenarios {
  with_degree(fields, () => {
    decisions = `choose "Ancient"`
    expect run_decisions("HIST220, HIST230", decisions) == CommandResult {
      exit_code: 1,
      stdout: """
        [ ] Fields (1 of 2, from 3 options)
          [ ] Ancient (0 of 1 course)
              needs HIST210
          [x] Medieval (1 of 1 course): HIST220
          [-] Modern (another option)

        Decisions
          choose "Ancient"

        Where each course went
          HIST220  counts toward Medieval
          HIST230  isn't used
                   fits but isn't counted in Modern

        One more course that would make progress
          HIST210 Ancient Greece
              advances Ancient
              and that completes the degree

        Not complete yet: no other assignment that keeps these decisions comes closer.
        Without the choose decisions, this plan would still fall short.

        """,
    }
  })
}

const breadth = """
  course GEO110 3 "Field Geology"
  course PHIL120/MATH120 3 "Logic" tags reasoning, humanities
  course MATH101 4 "Calculus I" tags reasoning
  course HIST110 3 "The Modern World" tags humanities
  course BIO101 4 "Cell Biology" tags science
  degree "Breadth": all of \{
    "Science": 1 course from tag science
    "Reasoning": 1 course from tag reasoning
    "Humanities": 1 course from tag humanities
  }
  """

test "an applied course stays, though it isn't accepted or is wanted elsewhere" with scenarios {
  with_degree(breadth, () => {
    decisions = """
      apply GEO110 to "Science"
      apply math120 to "Reasoning"
      """
    expect run_decisions("GEO110, PHIL120, MATH101", decisions) == CommandResult {
      exit_code: 1,
      stdout: """
        [ ] Breadth (2 of 3)
          [x] Science (1 of 1 course): GEO110
          [x] Reasoning (1 of 1 course): PHIL120
          [ ] Humanities (0 of 1 course)
              needs 1 course from tag humanities

        Decisions
          apply GEO110 to "Science"
          apply PHIL120 to "Reasoning"

        Where each course went
          GEO110   counts toward Science
          PHIL120  counts toward Reasoning
                   fits but isn't counted in Humanities
          MATH101  isn't used
                   fits but isn't counted in Reasoning

        One more course that would make progress
          HIST110 The Modern World
              advances Humanities
              and that completes the degree

        Not complete yet: no other assignment that keeps these decisions comes closer.

        """,
    }
  })
}

const foundations = """
  course MATH101 4 "Calculus I"
  course MATH151 5 "Honors Calculus"
  course ENG101 3 "College Writing"
  course ENG102 3 "Research Writing"
  course ART100 3 "Drawing" tags arts
  course MUS110 3 "Choir" tags arts
  course FILM200 3 "Film Making"
  course SPAN101 4 "Spanish I"
  degree "Foundations": all of \{
    "Calculus": MATH101
    "Writing": all of ENG101, ENG102
    "Expression": 1 of \{
      "Studio": 2 courses from tag arts
      "Language": SPAN101
    }
  }
  """

test "a substitute, a waiver and an applied course complete a degree together" with scenarios {
  with_degree(foundations, () => {
    decisions = """
      substitute MATH151 for MATH101
      waive "Writing"
      apply FILM200 to "Studio"
      """
    expect run_decisions("MATH151, ENG101, SPAN101, ART100, FILM200", decisions) == CommandResult {
      stdout: """
        [x] Foundations (3 of 3)
          [x] Calculus (1 of 1 course): MATH151 in place of MATH101
          [w] Writing (waived)
          [x] Expression (1 of 1, from 2 options)
            [x] Studio (2 of 2 courses): ART100, FILM200
            [-] Language (another option)

        Decisions
          substitute MATH151 for MATH101
          waive "Writing"
          apply FILM200 to "Studio"

        Where each course went
          MATH151  counts toward Calculus
          ENG101   isn't used
                   fits but isn't counted in Writing
          SPAN101  isn't used
                   fits but isn't counted in Language
          ART100   counts toward Studio
          FILM200  counts toward Studio

        Complete: these courses and decisions meet every requirement, as shown above.

        """,
    }
  })
}

const three_areas = """
  course BIO101 4 "Cell Biology" tags science
  course GEO110 3 "Field Geology"
  course PSY101 3 "Psychology" tags science, social
  course ECON101 3 "Microeconomics" tags social
  course ENG101 3 "College Writing"
  degree "Breadth": all of \{
    "Science": 2 courses from tag science
    "Social science": 1 course from tag social
    "Writing": ENG101
  }
  """

test "an undecided report keeps its applied courses and its waivers" with scenarios {
  with_degree(three_areas, () => {
    decisions = `apply GEO110 to "Science"  waive "Writing"`
    expect run_decisions("GEO110, PSY101, ECON101", decisions, "--tries 0") == CommandResult {
      exit_code: 3,
      stdout: """
        [?] Breadth
          [?] Science: GEO110 so far
          [?] Social science
          [w] Writing (waived)

        Decisions
          apply GEO110 to "Science"
          waive "Writing"

        Where each course went
          GEO110   counts toward Science
          PSY101   hasn't been placed
          ECON101  hasn't been placed

        Undecided: the search stopped before it had tried everything, which says nothing
        against this plan. Requirements marked [x] are met as shown, and those marked
        [?] may be met too. A larger --tries lets it search for longer.

        """,
    }
  })
}

test "a decision that can't be kept is refused at its line, with no report" with scenarios {
  with_degree("{breadth}\nshare within \"Breadth\" up to 1 course\n", () => {
    decisions = """
      apply PHIL120 to "Reasoning"
      apply PHIL120 to "Humanities"
      apply MATH101 to "Reasoning"
      apply MATH101 to "Science"
      apply GEO110 to "Science"
      """
    expect run_decisions("GEO110, PHIL120, MATH101", decisions) == CommandResult {
      exit_code: 2,
      stderr: "counts: decisions:4:1: the sharing rules and their limits don't let MATH101 count "
        + "here as well as in \"Reasoning\"\n",
    }

    write_file("degree", breadth)
    early = "# approved before the term\napply GEO110 to \"Science\"\n"
    expect run_decisions("GEO110 failed, PHIL120", early) == CommandResult {
      exit_code: 2,
      stderr: "counts: decisions:2:7: the plan doesn't pass GEO110\n",
    }

    write_file("degree", tracks)
    both = "choose \"Theory\"\napply CS370 to \"Systems options\"\n"
    expect run_decisions("CS340, CS370", both) == CommandResult {
      exit_code: 2,
      stderr: "counts: decisions:2:1: this chooses more options than \"Track\" needs\n",
    }
  })
}

fn degree_with(decisions: Str) -> Degree { decided(degree_of(nested_choices), decisions, "A1, B1") }

test "without the choose decisions, the others hold, even in an option that was ruled out" {
  others = each(
    "",
    `waive "Y"`,
    `waive C1 in "Lines"  waive 1 credit in "Total"`,
    `substitute B1 for C1 in "Lines"`,
    `apply A1 to "Count"  waive "Total"`,
  )
  chosen = degree_with("choose \"X\"  {others}  choose \"Z\"")
  expect has_choose(chosen) and not has_choose(degree_with(others))
  expect without_choose(chosen) == degree_with(others)
}

test "an applied course still chooses its options, and rules out the others" {
  others = `waive "Lines"  apply A1 to "Total"  apply B1 to "Count"`
  expect without_choose(degree_with("choose \"Total\"  {others}")) == degree_with(others)
}

test "leaving out the choose decisions is the same as never having written them" {
  for seed in 0..3_000 {
    case = decided_cases.random_case(seed)
    degree = degree_for(case)
    expect has_choose(degree) == case.has_choose()
    expect without_choose(degree) == degree_for(case.without_choose())
  }
}
