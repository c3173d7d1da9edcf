// Reads an adviser's decisions for one student, and makes the degree that's audited for that
// student. README.md describes the language.
import scan { Scanner }
import ./degree { Degree }
import ./degree_file { Draft }
import ./tokens

// Each decision is checked against those before it, so an error is at the first that can't be kept.
type Reader {
  degree: read Degree,
  draft: Draft,                  // the degree, with the decisions so far
  decisions: Set<Text> = Set(),  // as the report lists them
  start: Size = 0,               // the offset of the decision that's being read
}

// Fails with a `scan.ParseError`.
pub fn parse(text: Str, degree: Degree) -> Degree {
  lines = tokens.with_line_feeds(text)
  var input = tokens.new(lines)
  var reader = Reader {
    degree,
    draft: Draft { catalog: degree.catalog, requirements: degree.requirements },
  }

  while input.skip_to_token() is not none { reader.read_decision(edit input) }

  Degree { ..degree, requirements: reader.draft.requirements, decisions: reader.decisions.keys() }
}

fn Reader.read_decision(edit self, edit input: Scanner) {
  @start = input.offset()
  if tokens.eat_keyword(edit input, "substitute") {
    @read_substitution(edit input)
  } else {
    fail input.error("expected substitute")
  }
}

fn Reader.record(edit self, input: Scanner, decision: Str) {
  if not @decisions.add(decision) {
    fail input.error_at(@start, "this decision has already been made")
  }
}

fn Reader.read_substitution(edit self, edit input: Scanner) {
  (substitution, scope) = @draft.read_substitution(edit input)
  course = @degree.course(substitution.course).code
  replaces = @degree.course(substitution.replaces).code
  place = scope.map(name => " in \"{name}\"") else ""
  @record(input, "substitute {course} for {replaces}{place}")
}
