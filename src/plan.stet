// A student's courses, taken and planned. A line may begin with a label, which is for the reader:
//
//     Fall 2026: CS101 failed, MATH101
//     Spring 2027: CS101, PHIL220 withdrawn
import scan { Scanner }
import unicode
import ./catalog { Catalog, CourseId }
import ./tokens

// An attempt that's still to come is taken to be a pass.
pub type Outcome = passed | failed | withdrawn
pub data Attempt { course: CourseId, outcome: Outcome }

pub type Plan {
  pub readonly attempts: List<Attempt> = [],
  pub readonly earned: List<CourseId> = [],  // in the order that they were first passed
}
  // However often a course is taken, it's earned once, and only if some attempt is a pass.
  claim every course in @earned { @earned.count(each => each == course) == 1 }
  claim every course in @earned { @attempts.has(Attempt { course, outcome: :passed }) }
  claim every attempt in @attempts {
    if attempt.outcome is :passed { @earned.has(attempt.course) }
  }

pub fn Plan.new() -> Plan { Plan {} }

pub fn Plan.add(edit self, attempt: Attempt) {
  claim @attempts == old @attempts + [attempt]

  if attempt.outcome is :passed and not @earned.has(attempt.course) { @earned.push(attempt.course) }
  @attempts.push(attempt)
}

pub fn Plan.plus(take self, course: CourseId) -> Plan {
  claim result.attempts == old @attempts + [Attempt { course, outcome: :passed }]

  @add(Attempt { course, outcome: :passed })
  self
}

pub fn parse(text: Str, catalog: Catalog) -> Plan {
  lines = tokens.with_line_feeds(text)
  var input = tokens.new(lines), plan = Plan.new()
  while input.skip_to_token() is not none {
    line_end = input.offset() + input.rest.find_or_end('\n')
    skip_label(edit input, catalog)
    while tokens.next_offset(edit input) < line_end {
      course = catalog.read_course(edit input)
      plan.add(Attempt { course, outcome: read_outcome(edit input, line_end) })
      _ = input.eat_token(",")
    }
  }

  plan
}

// Returns what comes before a colon in the rest of the line.
fn label_at(input: Scanner) -> Text? {
  line = input.rest.cut('\n').0.cut('#').0
  (label, some(_)) = line.cut(':') else return none
  label
}

// A word is a run of letters, so "Failed2026" has a mark and "unfailed" doesn't.
fn mark_in(label: Str) -> Outcome? {
  words = unicode.split_where(label, c => not unicode.is_letter(c))
  words
    .filter_map(word => Outcome.from_name(word.lower_ascii()))
    .first_where(mark => mark is not :passed)
}

fn skip_label(edit input: Scanner, catalog: Catalog) {
  label = label_at(input) else return

  // The courses after such a label would count as passed.
  if mark_in(label) is some(mark) {
    fail input.error("the mark {mark.name} goes after each course, not in a label")
  }

  // Skipping a course here would quietly drop it from the plan.
  begins_with_course = catalog.find(tokens.peek_word(edit input)) is not none
  if begins_with_course
      or label.replace(",", " ").words().any(word => catalog.find(word) is not none) {
    fail input.error("a course can't come before the colon, which ends a label such as Fall 2026")
  }

  _ = input.eat("{label}:")
}

fn read_outcome(edit input: Scanner, line_end: Int) -> Outcome {
  // A later line's label may begin with a word such as "failed", which isn't about this course.
  offset = tokens.next_offset(edit input)
  if offset > line_end and label_at(input) is not none { return :passed }
  for outcome in Outcome.all {
    if not tokens.eat_keyword(edit input, outcome.name) { continue }

    // A mark that begins a line could just as well be about the course that follows it.
    if offset > line_end and is_at_course(edit input) {
      fail input.error_at(
        offset,
        "{outcome.name} goes after the course that it's about, on the same line",
      )
    }

    return outcome
  }

  :passed
}

fn is_at_course(edit input: Scanner) -> Bool {
  input.skip_to_token() is some(byte) and byte != ',' and label_at(input) is none
}
