import unicode
import server/scenarios { CommandResult }
import ./case_files
import ./command { run_plan, with_degree }
import ./degree_file
import ./samples { calculus }
import ./small_cases

fn read_plan(text: Str) -> Plan {
  var input = tokens.new(`course A1 3 "A"  course B1 3 "B"  course C1/D1 3 "C"`)
  parse(text, Catalog.read(edit input))
}

fn problem_in(text: Str) -> Text {
  _ = read_plan(text) catch e { return "{e.line}:{e.column}: {e.message}" }
  "no problem"
}

test "labels, comments, commas and line endings don't change a plan" {
  text = each(
    "A1 B1",
    "a1,\r\nb1\r\n",
    "\u{feff}Fall 2026: A1  # note: C1\nSummer:\n\nÉté 2027: B1 passed",
  )
  expect read_plan(text).earned == [0, 1]
}

test "a label that begins like an outcome says nothing about the course before it" {
  expect read_plan("A1\npassed on appeal: B1").earned == [0, 1]
  mark = each("withdrawn", "failed")
  expect problem_in("A1\n{mark} and readmitted: B1")
    == "2:1: the mark {mark} goes after each course, not in a label"
  expect read_plan("A1\nfailed\nSpring: B1").earned == [1]
}

test "a mark that begins a line, with a course after it, isn't given to the line before" {
  expect problem_in("Fall: A1\nwithdrawn B1")
    == "2:1: withdrawn goes after the course that it's about, on the same line"
}

test "a line may wrap before a mark, if no course comes straight after it" {
  expect read_plan("B1, A1\nfailed{each("", "\n", ", B1")}").earned == [1]
}

test "a course that's followed by a semicolon isn't skipped as part of a label" {
  expect problem_in("A1; Spring: B1")
    == "1:1: a course can't come before the colon, which ends a label such as Fall 2026"
}

test "any other label is only for the reader, and so is a mark in a comment" {
  expect read_plan("Dropped: A1\nUnfailed: B1  # failed: C1").earned == [0, 1]
}

test "a label may mention a course in parentheses" {
  expect read_plan("Spring (retaking A1): A1").attempts.size == 1
}

test "an empty plan earns nothing" { expect read_plan("# Nothing yet\n").attempts.is_empty() }

test "a retake earns a course once, under either of its codes" {
  expect read_plan("A1, A1, A1").earned == [0]
  expect read_plan("C1, D1").earned == [2]
  expect read_plan("A1 failed, B1, A1").earned == [1, 0]
}

test "a course that's never passed earns nothing, and a later failure takes nothing away" {
  expect read_plan("A1 failed, A1 withdrawn").earned.is_empty()
  expect read_plan("A1, A1 failed").earned == [0]
}

test "a mistake in a plan is pointed at" {
  expect problem_in("A1\nFall: B2") == "2:7: B2 isn't in the catalog"
  expect problem_in("A 1") == "1:1: expected a course code in one word, such as CS101, but found A"
  expect problem_in("A1 flunked")
    == "1:4: expected a course code in one word, such as CS101, but found flunked"
  expect problem_in("A1; B1") == "1:3: expected a course code"
  expect problem_in("A1,B1: C1")
    == "1:1: a course can't come before the colon, which ends a label such as Fall 2026"
}

test "a comment ends at a lone CR, and the next line's courses count" with scenarios {
  with_degree(calculus, () => {
    expect run_plan("Fall: MATH101 # first\rSpring: MATH102\r") == CommandResult {
      stdout: """
        [x] BS (1 of 1)
          [x] Calculus (2 of 2)
            [x] MATH101 Calculus I
            [x] MATH102 Calculus II

        Where each course went
          MATH101  counts toward Calculus
          MATH102  counts toward Calculus

        Complete: these courses meet every requirement, as shown above.

        """,
    }
  })
}

test "courses under a label that says they weren't passed don't complete a degree" with scenarios {
  with_degree(calculus, () => {
    expect run_plan("Passed: MATH101\nFailed: MATH102\n") == CommandResult {
      exit_code: 2,
      stderr: "counts: plan:2:1: the mark failed goes after each course, not in a label\n",
    }

    expect run_plan("Passed: MATH101\nWithdrawn (Spring 2027): MATH102\n") == CommandResult {
      exit_code: 2,
      stderr: "counts: plan:2:1: the mark withdrawn goes after each course, not in a label\n",
    }
  })
}

test "a plan of several lines is read as it was meant" (seed: Int) {
  case = small_cases.random_case(seed)
  plan = parse(case_files.plan_text(case), degree_file.parse(case_files.degree_text(case)).catalog)
  expect plan.attempts.map(each => "{each.course} {each.outcome.name}")
    == case.attempts.map(each => "{each.course} {each.outcome.name}")
  expect plan.earned.map(course => Int(course)) == case.passed()
}

// Somebody who hasn't read README.md may put marks before their courses, or use them as headings.
test "a plan whose marks come first is refused, or else is read as it was meant" (
  outcomes: [Outcome; 3],
  is_heading: [Bool; 3],
  line_end_at: u8,
) {
  line_end = ["\n", "\r\n", ",\n", "\n\n", " # a note\n  "][Int(line_end_at) % 5]
  var text = ""
  for course, code in ["A1", "B1", "C1"] {
    if outcomes[course] is not :passed {
      text += "{outcomes[course].name}{if is_heading[course] { line_end } else { " " }}"
    }

    text += "{code}{line_end}"
  }

  plan = read_plan(text) catch _ {
    expect outcomes.any(outcome => outcome is not :passed)
    return
  }

  expect plan.attempts.map(attempt => attempt.outcome) == outcomes
}

test "a course that begins a line is never dropped, whatever comes between it and a colon" (
  separator: Char,
  rest: Text,
) {
  // These would make it part of a longer word, which isn't the course.
  if separator is 'a'..='z' | 'A'..='Z' | '0'..='9' | '_' | '-' | '&' { return }
  plan = read_plan("Fall: B1\n{each("A1", "  a1")}{separator}{rest}: C1") catch _ { return }
  expect plan.attempts.any(attempt => attempt.course == 0)
}

// Writes a word with a capital wherever the number has a bit set.
fn in_any_case(word: Str, capitals: u16) -> Text {
  var written = ""
  for at, byte in word.bytes {
    written.push(if ((capitals >> at) & 1) == 1 { byte.upper_ascii() } else { byte })
  }

  written
}

test "a label is refused just if a mark is one of its words, whatever is on either side" (
  before: Char,
  after: Char,
  capitals: u16,
) {
  // These would end the label, or its line.
  if [before, after].any(c => c is ':' | '#' | '\n' | '\r') { return }
  mark = each("failed", "withdrawn")
  (start, end) = each(("", ""), ("Spring ", " 2027"))
  for (left, right) in [(before, after), (before, ' '), ('2', after), ('é', '_'), ('-', '7')] {
    label = "{start}{left}{in_any_case(mark, capitals)}{right}{end}"
    problem = problem_in("Fall: A1\n\n{label}: B1")
    if unicode.is_letter(left) or unicode.is_letter(right) {
      expect problem == "no problem"
    } else {
      expect problem.starts_with("3:")
      expect problem.ends_with("the mark {mark} goes after each course, not in a label")
    }
  }
}
