import ./audit as auditing
import ./decided_cases
import ./degree_file
import ./model { Attempt, Case, Future, Row, Use }
import ./model_report { Suggestion }
import ./planted_cases
import ./samples { audit_case, model_number, model_uses, plan_of }
import ./search { Search }
import ./small_cases

const language_courses = """
  course SPAN101 4 "Spanish I" tags global
  course SPAN102 4 "Spanish II" tags global
  course SPAN201 4 "Spanish III"
  course SPAN202 4 "Spanish IV"
  course LING300 3 "Language and Culture"
  course SPAN110 4 "Spanish Review"
  """

const sequence = `"Spanish sequence": all of SPAN101, SPAN102, SPAN201, SPAN202`

// Reports on a degree that needs one of `options` or else LING300, and all of `others`.
fn language_report(options: Str, plan_text: Str, others: Str = "", rules: Str = "") -> Text {
  language = "\"Language\": 1 of \{ {options} \"Culture route\": LING300 }"
  degree =
    degree_file.parse("{language_courses} degree \"BA\": all of \{ {language} {others} } {rules}")
  plan = plan_of(degree, plan_text)
  text(degree, plan, auditing.run(degree, plan, 1_000), :brief)
}

const culture_advice = """
  One more course that would make progress
    LING300 Language and Culture
        advances Culture route
        and that completes the degree

  Not complete yet: no other way of assigning these courses comes closer.

  """

test "passed courses count in an option that isn't the nearest" {
  expect language_report(sequence, "SPAN101, SPAN102") == """
    [ ] BA (0 of 1)
      [ ] Language (0 of 1, from 2 options)
        [ ] Spanish sequence (2 of 4)
          [x] SPAN101 Spanish I
          [x] SPAN102 Spanish II
          [ ] SPAN201 Spanish III
          [ ] SPAN202 Spanish IV
        [ ] Culture route (0 of 1 course)
            needs LING300

    Where each course went
      SPAN101  counts toward Spanish sequence
      SPAN102  counts toward Spanish sequence

    {culture_advice}
    """
}

test "a credit total that isn't the nearest option asks only for what remains" {
  spanish = `"Spanish": 16 credits from SPAN100..SPAN299`
  total = `"Total": 8 credits from any`
  expect language_report(spanish, "SPAN101, SPAN102", total, `share "Total" with everything`) == """
    [ ] BA (1 of 2)
      [ ] Language (0 of 1, from 2 options)
        [ ] Spanish (8 of 16 credits): SPAN101, SPAN102
            needs 8 more credits from SPAN100..SPAN299
        [ ] Culture route (0 of 1 course)
            needs LING300
      [x] Total (8 of 8 credits): SPAN101, SPAN102

    Where each course went
      SPAN101  counts toward Spanish and Total
      SPAN102  counts toward Spanish and Total

    {culture_advice}
    """
}

test "a longer option takes no course from where it counts" {
  expect language_report(sequence, "SPAN101, SPAN102", `"Global": SPAN101`) == """
    [ ] BA (1 of 2)
      [ ] Language (0 of 1, from 2 options)
        [ ] Spanish sequence (1 of 4)
          [ ] SPAN101 Spanish I
          [x] SPAN102 Spanish II
          [ ] SPAN201 Spanish III
          [ ] SPAN202 Spanish IV
        [ ] Culture route (0 of 1 course)
            needs LING300
      [x] Global (1 of 1 course): SPAN101

    Where each course went
      SPAN101  counts toward Global
               fits but isn't counted in Spanish sequence
      SPAN102  counts toward Spanish sequence

    {culture_advice}
    """
}

test "a longer option shares courses only up to the limit" {
  global = `"Global": 2 courses from tag global`
  rule = `share "Language" with "Global" up to 1 course`
  expect language_report(sequence, "SPAN101, SPAN102", global, rule) == """
    [ ] BA (1 of 2)
      [ ] Language (0 of 1, from 2 options)
        [ ] Spanish sequence (1 of 4)
          [x] SPAN101 Spanish I
          [ ] SPAN102 Spanish II
          [ ] SPAN201 Spanish III
          [ ] SPAN202 Spanish IV
        [ ] Culture route (0 of 1 course)
            needs LING300
      [x] Global (2 of 2 courses): SPAN101, SPAN102

    Where each course went
      SPAN101  counts toward Spanish sequence and Global
      SPAN102  counts toward Global
               fits but isn't counted in Spanish sequence

    Limits on counting twice
      Language with Global (1 of at most 1 course): SPAN101

    {culture_advice}
    """
}

test "of two longer options, the first in the checklist gets the course" {
  options = "{sequence} \"Any three\": 3 courses from SPAN100..SPAN299"
  expect language_report(options, "SPAN101") == """
    [ ] BA (0 of 1)
      [ ] Language (0 of 1, from 3 options)
        [ ] Spanish sequence (1 of 4)
          [x] SPAN101 Spanish I
          [ ] SPAN102 Spanish II
          [ ] SPAN201 Spanish III
          [ ] SPAN202 Spanish IV
        [ ] Any three (0 of 3 courses)
            needs 3 courses from SPAN100..SPAN299
        [ ] Culture route (0 of 1 course)
            needs LING300

    Where each course went
      SPAN101  counts toward Spanish sequence
               fits but isn't counted in Any three

    {culture_advice}
    """
}

test "a substitute counts in a longer option, and a failed course doesn't" {
  plan_text = "Fall: SPAN110\nSpring: SPAN102 failed"
  expect language_report(sequence, plan_text, rules: "substitute SPAN110 for SPAN101") == """
    [ ] BA (0 of 1)
      [ ] Language (0 of 1, from 2 options)
        [ ] Spanish sequence (1 of 4)
          [x] SPAN101 Spanish I: SPAN110 in place of SPAN101
          [ ] SPAN102 Spanish II
          [ ] SPAN201 Spanish III
          [ ] SPAN202 Spanish IV
        [ ] Culture route (0 of 1 course)
            needs LING300

    Where each course went
      SPAN110  counts toward Spanish sequence
      SPAN102  earns nothing (failed)

    {culture_advice}
    """
}

test "a complete plan leaves its other options aside" {
  expect language_report(sequence, "SPAN101, SPAN102, LING300") == """
    [x] BA (1 of 1)
      [x] Language (1 of 1, from 2 options)
        [-] Spanish sequence (another option)
        [x] Culture route (1 of 1 course): LING300

    Where each course went
      SPAN101  isn't used
               fits but isn't counted in Spanish sequence
      SPAN102  isn't used
               fits but isn't counted in Spanish sequence
      LING300  counts toward Culture route

    Complete: these courses meet every requirement, as shown above.

    """
}

// Reports on a degree that needs STAT200, and shares it with nothing in `methods`.
fn methods_report(methods: Str, plan_text: Str) -> Text {
  degree = degree_file.parse("""
    course STAT200 3 "Statistics"
    course MATH310 3 "Probability"
    course MATH311 3 "Inference"
    course CS240 3 "Data Analysis"
    degree "BS": all of \{ "Minor core": STAT200  "Methods": {methods} }
    """)
  plan = plan_of(degree, plan_text)
  text(degree, plan, auditing.run(degree, plan, 1_000), :brief)
}

fn routes(short: Str) -> Text {
  "1 of \{ \"Short route\": {short} \"Long route\": all of MATH310, MATH311 }"
}

test "an option that needs a course that's spent doesn't hide the progress in another" {
  expect methods_report(routes("STAT200"), "STAT200") == """
    [ ] BS (1 of 2)
      [x] Minor core (1 of 1 course): STAT200
      [ ] Methods (0 of 1, from 2 options)
        [ ] Short route (0 of 1 course)
            needs STAT200
        [ ] Long route (0 of 2)
          [ ] MATH310 Probability
          [ ] MATH311 Inference

    Where each course went
      STAT200  counts toward Minor core
               fits but isn't counted in Short route

    One more course that would make progress
      MATH310 or MATH311
          advances Long route

    Not complete yet: no other way of assigning these courses comes closer.

    """
}

test "a course isn't suggested for an option that's out of reach" {
  expect methods_report(routes("all of STAT200, CS240"), "STAT200") == """
    [ ] BS (1 of 2)
      [x] Minor core (1 of 1 course): STAT200
      [ ] Methods (0 of 1, from 2 options)
        [ ] Short route (0 of 2)
          [ ] STAT200 Statistics
          [ ] CS240 Data Analysis
        [ ] Long route (0 of 2)
          [ ] MATH310 Probability
          [ ] MATH311 Inference

    Where each course went
      STAT200  counts toward Minor core
               fits but isn't counted in Short route

    One more course that would make progress
      MATH310 or MATH311
          advances Long route

    Not complete yet: no other way of assigning these courses comes closer.

    """
}

test "an option that's begun but out of reach doesn't set aside the one that can be finished" {
  expect methods_report(routes("all of STAT200, CS240"), "STAT200, CS240") == """
    [ ] BS (1 of 2)
      [x] Minor core (1 of 1 course): STAT200
      [ ] Methods (0 of 1, from 2 options)
        [ ] Short route (1 of 2)
          [ ] STAT200 Statistics
          [x] CS240 Data Analysis
        [ ] Long route (0 of 2)
          [ ] MATH310 Probability
          [ ] MATH311 Inference

    Where each course went
      STAT200  counts toward Minor core
               fits but isn't counted in Short route
      CS240    counts toward Short route

    One more course that would make progress
      MATH310 or MATH311
          advances Long route

    Not complete yet: no other way of assigning these courses comes closer.

    """
}

test "reach is ignored if no assignment keeps the degree within it" {
  expect methods_report("2 courses from STAT200, CS240", "STAT200") == """
    [ ] BS (1 of 2)
      [x] Minor core (1 of 1 course): STAT200
      [ ] Methods (0 of 2 courses)
          needs 2 courses from STAT200, CS240

    Where each course went
      STAT200  counts toward Minor core
               fits but isn't counted in Methods

    One more course that would make progress
      CS240 Data Analysis
          advances Methods

    Not complete yet: no other way of assigning these courses comes closer.

    """
}

fn places(uses: [Use]) -> Set<(Int, Int)> { Set.of(uses.map(use => (use.course, use.node))) }

// Returns the checklist's entries, each on one line.
fn entries_of(printed: Str) -> List<Text> {
  var entries = List<Text>()
  for line in printed.cut_text("\n\n").0.lines() {
    if line.trim().starts_with("[") {
      entries.push(line)
    } else {
      entries[entries.size - 1] += " {line.trim()}"
    }
  }

  entries
}

// Returns the words below a heading, or no text if there's no such section.
fn words_under(printed: Str, heading: Str) -> Text {
  rest = printed.cut_text("\n\n{heading}\n").1 else return ""
  rest.cut_text("\n\n").0.words().map(word => "{word}").join(" ")
}

// Compares all that's printed with what the model says about the audit's assignment.
fn expect_report_like_model(case: Case, tries: Size) {
  (degree, plan, outcome) = audit_case(case, tries)
  shown = model_uses(degree, outcome.shown.placements)
  expect case.is_legal(shown)
  expect not shown.any(use => case.is_spare(use, shown))

  // The search's courses stay as they are, and the others go where the model puts them.
  var search = Search.new(degree, plan.earned)
  closest = model_uses(degree, search.best(tries).placements else degree.applied)
  expect model_uses(degree, outcome.closest.placements) == closest
  future: Future = if outcome.verdict is :undecided {
    case.not_passed()
  } else {
    case.future_given(closest)
  }

  var expected = copy closest
  if outcome.verdict is :incomplete { case.fill(case.root, closest, future, edit expected) }
  expect closest.all(use => shown.has(use))
  expect places(shown) == places(expected)

  rows = case.rows(case.root, closest, shown, future)
  expect shown.all(
    use => rows.any(row => row.node.number == use.node and row.mark is not :set_aside)
  )
  if outcome.verdict is :incomplete {
    expect not rows.any(row => row.mark is :unmet and case.has_free_course_for(row.node, shown))
    expect not case.hides_a_nearer_option(rows, shown, future)
  }

  printed = text(degree, plan, outcome, :brief)
  is_undecided = outcome.verdict is :undecided
  expect entries_of(printed)
    == rows.map(row => model_report.checklist_line(case, row, shown, is_undecided))
  expect words_under(printed, "Decisions")
    == case.decisions.map(decision => model_report.decision_line(case, decision)).join(" ")
  expect words_under(printed, "Where each course went")
    == model_report.whereabouts(case, shown, is_undecided).join(" ")
  expect words_under(printed, "Limits on counting twice")
    == case.shares.filter_map(share => model_report.limit_line(case, share, shown)).join(" ")

  heading = "One more course that would make progress"
  found = outcome.suggestions else {
    expect outcome.verdict is not :incomplete and not printed.contains(heading)
    return
  }

  helpful = found.helpful.map(each => Suggestion {
    course: each.course,
    uses: model_uses(degree, each.assignment.placements),
  })

  expect not helpful.any(each => each.uses.any(use => case.is_spare(use, each.uses)))

  unjudged = found.unjudged.map(course => Int(course))
  expect words_under(printed, heading)
    == model_report.advice(case, closest, shown, helpful, unjudged, is_brief: true).join(" ")
  expect words_under(text(degree, plan, outcome, :full), heading)
    == model_report.advice(case, closest, shown, helpful, unjudged, is_brief: false).join(" ")
}

test "the report is the model's, and no empty box asks for a free course, in fixed small cases" {
  set_time_limit(120s)
  for seed in 0..500 {
    expect_report_like_model(small_cases.random_case(seed), 100_000)
    expect_report_like_model(small_cases.random_case_with_long_option(seed), 100_000)
  }
}

test "the report is the model's in new small cases" (seed: Int) {
  expect_report_like_model(small_cases.random_case(seed), 100_000)
  expect_report_like_model(small_cases.random_case_with_long_option(seed), 100_000)
  expect_report_like_model(small_cases.random_case_with_course_lists(seed), 100_000)
  expect_report_like_model(small_cases.random_case_with_trade_offs(seed), 100_000)
}

test "the report is the model's where listed courses stand in for each other" {
  set_time_limit(120s)
  for seed in 0..500 {
    expect_report_like_model(small_cases.random_case_with_ladders(seed), 100_000)
    long = small_cases.random_case_with_long_option(seed)
    expect_report_like_model(small_cases.with_ladders(long), 100_000)
  }
}

test "the report is the model's where options are out of reach" {
  set_time_limit(120s)
  for seed in 0..500 {
    expect_report_like_model(small_cases.random_case_with_dead_ends(seed), 100_000)
    expect_report_like_model(small_cases.random_case_with_shared_lines(seed), 100_000)
  }
}

test "the report is the model's where a suggestion would untick a requirement" {
  set_time_limit(120s)
  var warned = 0
  for seed in 0..1_000 {
    case = small_cases.random_case_with_trade_offs(seed)
    expect_report_like_model(case, 100_000)
    expect_report_like_model(case, Size(seed % 64))
    expect_report_like_model(decided_cases.with_decisions(case), 100_000)
    if printed_for(case, 100_000).1.contains("no longer") { warned += 1 }
  }

  expect warned >= 80  // The other kinds of case hardly ever come to this.
}

test "the report is the model's when the search is cut off" {
  for seed in 0..300 {
    expect_report_like_model(small_cases.random_case(seed), Size(seed % 8))
    expect_report_like_model(small_cases.random_case_with_dead_ends(seed), Size(seed % 8))
  }
}

test "the report is the model's under an adviser's decisions, wherever the search is cut off" {
  set_time_limit(120s)
  for seed in 0..1_500 {
    expect_report_like_model(decided_cases.random_case(seed), 100_000)
    expect_report_like_model(decided_cases.random_case(seed), Size(seed % 8))
    long = small_cases.random_case_with_long_option(seed)
    expect_report_like_model(decided_cases.with_decisions(long), 100_000)
  }
}

test "the report is the model's for plans of one to four years" {
  set_time_limit(120s)
  for seed in 0..40 {
    planted = planted_cases.random_case(seed)
    expect_report_like_model(planted.without(planted.case.passed()[..seed % 4 * 8]).case, 10_000)
  }
}

test "the report is the model's for plans of one to four years, under an adviser's decisions" {
  set_time_limit(120s)
  for seed in 0..40 {
    planted = decided_cases.planted_case(seed, :four_years)
    applied = planted.case.applied().map(use => use.course)
    others = planted.case.passed().filter(course => not applied.has(course))
    expect_report_like_model(planted.without(others.first_items(Size(seed % 4 * 8))).case, 10_000)
  }
}

fn printed_for(case: Case, tries: Size) -> (Audit, Text) {
  (degree, plan, outcome) = audit_case(case, tries)
  printed = text(degree, plan, outcome, :brief)
  (outcome, printed)
}

// This knows nothing of reach. Each suggestion is taken in turn, until the degree is complete.
fn expect_advice_leads_to_the_degree(start: Case, tries: Size) {
  everything = Case {
    ..start,
    attempts: start.attempts + start.not_passed().map(course => Attempt { course }),
  }

  if printed_for(everything, 100_000).0.verdict is not :complete { return }
  var case = copy start
  loop {
    (outcome, printed) = printed_for(case, tries)
    expect not printed.contains("No single course")
    next = outcome.suggestions?.helpful.first()?.course else return
    case = case.plus(next)
  }
}

test "if further courses could complete the degree, some single course makes progress" {
  set_time_limit(120s)
  for seed in 0..600 {
    expect_advice_leads_to_the_degree(small_cases.random_case_with_dead_ends(seed), 100_000)
  }
}

test "advice leads to any degree that can be completed, under an adviser's decisions" {
  set_time_limit(120s)
  for seed in 0..1_500 {
    expect_advice_leads_to_the_degree(decided_cases.random_case(seed), 100_000)
  }
}

test "advice leads to the degree in new cases, wherever the search is cut off" (
  seed: Int,
  tries: u8,
) {
  expect_advice_leads_to_the_degree(small_cases.random_case_with_dead_ends(seed), tries)
  expect_advice_leads_to_the_degree(small_cases.random_case_with_ladders(seed), tries)
}

// Reads the marks from the audit, and not from the model's idea of what should be set aside.
fn expect_no_option_hidden_by_a_dead_end(case: Case, tries: Size) {
  if not case.can_stay_within_reach() { return }
  (degree, _, outcome) = audit_case(case, tries)
  nodes = case.root.family()
  rows = List.filled_by(degree.requirements.size, id => Row {
    node: nodes[model_number(degree, id)],
    depth: 0,
    mark: if outcome.shown.is_met[id] {
      :met
    } else if outcome.is_set_aside[id] {
      :set_aside
    } else {
      :unmet
    },
  })

  expect not case.hides_an_option_within_reach(rows, model_uses(degree, outcome.shown.placements))
}

test "an option that's out of reach never sets aside one within reach, even in a search cut off" {
  set_time_limit(120s)
  for seed in 0..600 {
    case = small_cases.random_case_with_dead_ends(seed)
    for tries in [Size(seed % 12), 100_000] { expect_no_option_hidden_by_a_dead_end(case, tries) }
  }
}

test "an option that's out of reach never sets aside one within reach, under decisions" {
  set_time_limit(120s)
  for seed in 0..1_500 {
    case = decided_cases.random_case(seed)
    for tries in [Size(seed % 12), 100_000] { expect_no_option_hidden_by_a_dead_end(case, tries) }
  }
}
