import server/scenarios { CommandResult }
import ./audit as auditing
import ./command { run_decisions, with_degree }
import ./decided_cases
import ./model { Case, Decision }
import ./planted_cases { Program }
import ./samples { audit_case, decided, degree_of, plan_of, tracks }

const small_tracks = """
  "Track": 1 of \{ "X": 2 courses from A1, B1  "Y": all of C1, D1 }
  "Elective": 1 course from any
  """

fn answer(plan_text: Str, decisions: Str) -> Verdict? {
  degree = decided(degree_of(small_tracks), decisions, plan_text)
  plan = plan_of(degree, plan_text)
  verdict(degree, plan, auditing.run(degree, plan, 100), 100)
}

test "other tracks get a verdict only for an incomplete plan with a choose decision" {
  expect answer("C1 D1 E1", `choose "X"`) == :complete
  expect answer(each("C1 D1", ""), `choose "X"`) == :incomplete
  expect answer("C1 D1 E1", `choose "Y"`) is none
  expect answer("A1 C1", each("", `waive "Elective"`, `apply A1 to "X"`)) is none
}

test "a waiver in the other option holds, and may be all that's needed" {
  expect answer("C1 E1", `choose "X"  waive D1 in "Y"`) == :complete
  expect answer("", `waive "Y"  choose "X"  waive "Elective"`) == :complete
  expect answer("C1 E1", `choose "Y"  waive 1 course in "X"`) == :incomplete
  expect answer("A1 E1", `choose "Y"  waive 1 course in "X"`) == :complete
}

test "an applied course stays, and still chooses its option" {
  expect answer("A1 C1 D1 E1", `choose "X"  apply A1 to "X"`) == :incomplete
  expect answer("C1 D1 E1", `choose "X"  apply C1 to "Elective"`) == :incomplete
  expect answer("C1 D1 E1", `choose "X"  apply E1 to "Elective"`) == :complete
}

// Returns the case with one more option chosen, if there's a place for one.
fn with_another_choose(take case: Case, seed: Int) -> Case? {
  named = case.root.family().filter(node => node.line_of is none)
  possible = named.map(node => Decision.choose(node)).filter(each => case.can_keep(each))
  if possible.is_empty() { return none }
  case.decisions.push(possible[seed.floor_mod(possible.size)])
  case
}

// Returns the audit's own verdict, and then the answer of a search that gets `tries`.
fn verdicts(case: Case, audit_tries: Size, tries: Size) -> (Verdict, Verdict?) {
  (degree, plan, audit) = audit_case(case, audit_tries)
  (audit.verdict, verdict(degree, plan, audit, tries))
}

// Returns the right answer. A search that's cut off may be undecided, but is never wrong.
fn expect_answer_like_model(case: Case) -> Verdict? {
  var expected: Verdict? = none
  if case.has_choose() and case.least_distance(none) > 0 {
    expected = if case.without_choose().least_distance(none) == 0 { :complete } else { :incomplete }
  }

  expect verdicts(case, 100_000, 100_000).1 == expected
  for tries in [0, 1, 3, 8] {
    found = verdicts(case, 100_000, tries).1
    expect found == expected or (found == :undecided and expected is not none)

    // An audit that's cut off has an answer only if it still concludes "Not complete yet".
    (own, other) = verdicts(case, tries, 100_000)
    expect other == if own is :incomplete { expected } else { none }
  }

  expected
}

test "the verdict on other tracks is the model's, which tries every assignment" {
  set_time_limit(120s)
  var answers = List<Verdict?>()
  for seed in 0..1_500 {
    case = decided_cases.random_case(seed)
    _ = expect_answer_like_model(case)
    more = with_another_choose(case, seed) else continue
    answers.push(expect_answer_like_model(more))
  }

  // The draws have to reach both answers.
  expect answers.count(each => each == :complete) >= 50
  expect answers.count(each => each == :incomplete) >= 200
}

test "the verdict on other tracks is the model's, in new cases" (seed: Int) {
  case = with_another_choose(decided_cases.random_case(seed), seed) else return
  _ = expect_answer_like_model(case)
}

// Each plan is known to complete its degree before the last `choose` is added.
fn answers_for_planted(program: Program, count: Size, tries: Size) -> List<Verdict> {
  List
    .filled_by(count, seed => {
      case = try with_another_choose(decided_cases.planted_case(seed, program).case, seed)
      verdicts(case, 10_000, tries).1
    })
    .filter_map(each => each)
}

test "a full-size plan that's complete on another track is never said to fall short" {
  set_time_limit(120s)
  minors = answers_for_planted(:minor, 200, 5_000_000)
  majors = answers_for_planted(:four_years, 60, 10_000)
  expect minors.all(each => each is :complete) and not majors.has(:incomplete)
  expect minors.size >= 40 and majors.count(each => each is :complete) >= 15
}

const would_complete = "Without the choose decisions, this plan would complete the degree.\n"
const would_fall_short = "Without the choose decisions, this plan would still fall short.\n"

const cs360_as_elective = """
  CS360  counts toward Elective
         fits but isn't counted in Theory
  """

const cs370_unused = """
  CS370  isn't used
         fits but isn't counted in Elective
  """

fn indented(lines: Str) -> Text { "  {lines.replace("\n", "\n  ")}" }

// Returns the result on `tracks`, where Systems is chosen and has just CS340. `other_courses` says
// where the rest of the plan went.
fn systems_begun(
  decisions: Str,
  other_courses: Str,
  last_line: Str,
  elective: Str = "[x] Elective (1 of 1 course): CS360",
) -> CommandResult {
  CommandResult {
    exit_code: 1,
    stdout: """
      [ ] Minor (1 of 2)
        [ ] Track (0 of 1, from 2 options)
          [ ] Systems (0 of 2)
            [ ] Systems options (1 of 2 courses): CS340
                needs 1 more course from CS320, CS340
            [ ] Systems foundation (0 of 1 course)
                needs CS350
          [-] Theory (another option)
        {elective}

      Decisions
      {indented(decisions)}

      Where each course went
        CS340  counts toward Systems options
               fits but isn't counted in Theory or Elective
      {indented(other_courses)}

      One more course that would make progress
        CS350 Operating Systems
            advances Systems foundation
        CS320 Networks
            advances Systems options

      Not complete yet: no other assignment that keeps these decisions comes closer.
      {last_line}
      """,
  }
}

test "a chosen option is required, though another is already met" with scenarios {
  with_degree(tracks, () => {
    expect run_decisions("CS340, CS360", `choose "Systems"  # declared in the second year`)
      == systems_begun(`choose "Systems"`, cs360_as_elective, would_fall_short)
  })
}

test "a plan that would be complete on another track is told so, and exits with 1" with scenarios {
  with_degree(tracks, () => {
    decisions = `choose "Systems"`
    expect run_decisions("CS340, CS360, CS370", decisions)
      == systems_begun(decisions, "{cs360_as_elective}\n{cs370_unused}", would_complete)
  })
}

test "an applied course isn't free for the other track" with scenarios {
  with_degree(tracks, () => {
    decisions = """
      choose "Systems"
      apply CS360 to "Elective"
      """
    expect run_decisions("CS340, CS360, CS370", decisions)
      == systems_begun(decisions, "{cs360_as_elective}\n{cs370_unused}", would_fall_short)
  })
}

test "waivers and substitutions hold on the other track" with scenarios {
  with_degree(tracks, () => {
    decisions = """
      choose "Systems"
      waive "Elective"
      substitute CS370 for CS360 in "Theory"
      """
    cs370 = """
      CS370  isn't used
             fits but isn't counted in Theory or Elective
      """
    expect run_decisions("CS340, CS370", decisions)
      == systems_begun(decisions, cs370, would_complete, elective: "[w] Elective (waived)")
  })
}

// Returns the result on `tracks`, where Systems is chosen and lacks only CS350.
fn systems_nearly_met(decisions: Str, last_line: Str) -> CommandResult {
  CommandResult {
    exit_code: 1,
    stdout: """
      [ ] Minor (1 of 2)
        [ ] Track (0 of 1, from 2 options)
          [ ] Systems (1 of 2)
            [x] Systems options (2 of 2 courses): CS320, CS340
            [ ] Systems foundation (0 of 1 course)
                needs CS350
          [-] Theory (another option)
        [x] Elective (1 of 1 course): CS360

      Decisions
      {indented(decisions)}

      Where each course went
        CS320  counts toward Systems options
               fits but isn't counted in Elective
        CS340  counts toward Systems options
               fits but isn't counted in Theory or Elective
      {indented(cs360_as_elective)}
      {indented(cs370_unused)}

      One more course that would make progress
        CS350 Operating Systems
            advances Systems foundation
            and that completes the degree

      Not complete yet: no other assignment that keeps these decisions comes closer.
      {last_line}
      """,
  }
}

test "an applied course still chooses its track" with scenarios {
  with_degree(tracks, () => {
    decisions = """
      choose "Systems"
      apply CS320 to "Systems options"
      """
    expect run_decisions("CS320, CS340, CS360, CS370", decisions)
      == systems_nearly_met(decisions, would_fall_short)
  })
}

test "there's no line on other tracks if the only choices come from apply" with scenarios {
  with_degree(tracks, () => {
    decisions = `apply CS320 to "Systems options"`
    expect run_decisions("CS320, CS340, CS360, CS370", decisions)
      == systems_nearly_met(decisions, last_line: "")
  })
}

test "a complete plan gets no line on other tracks" with scenarios {
  with_degree(tracks, () => {
    decisions = `choose "Systems"`
    expect run_decisions("CS320, CS340, CS350, CS360", decisions) == CommandResult {
      stdout: """
        [x] Minor (2 of 2)
          [x] Track (1 of 1, from 2 options)
            [x] Systems (2 of 2)
              [x] Systems options (2 of 2 courses): CS320, CS340
              [x] Systems foundation (1 of 1 course): CS350
            [-] Theory (another option)
          [x] Elective (1 of 1 course): CS360

        Decisions
          choose "Systems"

        Where each course went
          CS320  counts toward Systems options
                 fits but isn't counted in Elective
          CS340  counts toward Systems options
                 fits but isn't counted in Theory or Elective
          CS350  counts toward Systems foundation
                 fits but isn't counted in Elective
          CS360  counts toward Elective
                 fits but isn't counted in Theory

        Complete: these courses and decisions meet every requirement, as shown above.

        """,
    }
  })
}

test "an undecided report gets no line on other tracks" with scenarios {
  with_degree(tracks, () => {
    result = run_decisions("CS340, CS360, CS370", `choose "Systems"`, "--tries 0")
    expect result.exit_code == 3
    expect result.stdout.ends_with("A larger --tries lets it search for longer.\n")
  })
}

const certificate = """
  course CS310 4 "Operating Systems"
  course CS360 3 "Theory of Computation"
  course FREN101 4 "French I"
  course SPAN101 4 "Spanish I"
  degree "Certificate": all of \{
    "Track": 1 of \{
      "Systems": CS310
      "Theory": CS360
    }
    "Language": 1 of \{
      "French": FREN101
      "Spanish": SPAN101
    }
  }
  """

test "all the choose decisions are left out together" with scenarios {
  with_degree(certificate, () => {
    decisions = """
      choose "Systems"
      choose "French"
      """
    expect run_decisions("CS360, SPAN101", decisions) == CommandResult {
      exit_code: 1,
      stdout: """
        [ ] Certificate (0 of 2)
          [ ] Track (0 of 1, from 2 options)
            [ ] Systems (0 of 1 course)
                needs CS310
            [-] Theory (another option)
          [ ] Language (0 of 1, from 2 options)
            [ ] French (0 of 1 course)
                needs FREN101
            [-] Spanish (another option)

        Decisions
          choose "Systems"
          choose "French"

        Where each course went
          CS360    isn't used
                   fits but isn't counted in Theory
          SPAN101  isn't used
                   fits but isn't counted in Spanish

        One more course that would make progress
          CS310 Operating Systems
              advances Systems
          FREN101 French I
              advances French

        Not complete yet: no other assignment that keeps these decisions comes closer.
        Without the choose decisions, this plan would complete the degree.

        """,
    }
  })
}

test "a waiver of the option that was set aside holds on the other track" with scenarios {
  with_degree(certificate, () => {
    decisions = """
      waive "Theory"
      choose "Systems"
      """
    expect run_decisions("FREN101", decisions) == CommandResult {
      exit_code: 1,
      stdout: """
        [ ] Certificate (1 of 2)
          [ ] Track (0 of 1, from 2 options)
            [ ] Systems (0 of 1 course)
                needs CS310
            [-] Theory (another option)
          [x] Language (1 of 1, from 2 options)
            [x] French (1 of 1 course): FREN101
            [-] Spanish (another option)

        Decisions
          waive "Theory"
          choose "Systems"

        Where each course went
          FREN101  counts toward French

        One more course that would make progress
          CS310 Operating Systems
              advances Systems
              and that completes the degree

        Not complete yet: no other assignment that keeps these decisions comes closer.
        Without the choose decisions, this plan would complete the degree.

        """,
    }
  })
}

test "a search of other tracks that's cut off says so, and blames nothing" with scenarios {
  with_degree(certificate, () => {
    result = run_decisions("CS360, SPAN101", `choose "Systems"  choose "French"`, "--tries 0")
    expect result.exit_code == 1
    expect result.stdout.ends_with("""
      Not complete yet: no other assignment that keeps these decisions comes closer.
      Without the choose decisions, the search didn't finish. Try a larger --tries.

      """)
  })
}

const one_course_tracks = """
  course CS310 4 "Operating Systems"
  course CS360 3 "Theory of Computation"
  degree "Track": 1 of \{
    "Systems": CS310
    "Theory": CS360
  }
  """

test "with no tries, a verdict may be reached but not the line on other tracks" with scenarios {
  with_degree(one_course_tracks, () => {
    expect run_decisions("CS360", `choose "Systems"`, "--tries 0") == CommandResult {
      exit_code: 1,
      stdout: """
        [ ] Track (0 of 1, from 2 options)
          [ ] Systems (0 of 1 course)
              needs CS310
          [-] Theory (another option)

        Decisions
          choose "Systems"

        Where each course went
          CS360  isn't used
                 fits but isn't counted in Theory

        One more course that would make progress
          CS310 Operating Systems
              advances Systems
              and that completes the degree

        Not complete yet: no other assignment that keeps these decisions comes closer.
        Without the choose decisions, the search didn't finish. Try a larger --tries.

        """,
    }
  })
}
