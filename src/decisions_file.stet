// Reads an adviser's decisions for one student, and makes the degree that's audited for that
// student. README.md describes the language.
import scan { Scanner }
import ./degree { Degree, RequirementId }
import ./degree_file { Draft, Scope, read_amount }
import ./tokens

// Each decision is checked against those before it, so an error is at the first that can't be kept.
type Reader {
  degree: read Degree,
  draft: Draft,                  // the degree, with the decisions so far
  decisions: Set<Text> = Set(),  // as the report lists them
  lowered: Set<RequirementId> = Set(),
  start: Size = 0,  // the offset of the decision that's being read
}

// Fails with a `scan.ParseError`.
pub fn parse(text: Str, degree: Degree) -> Degree {
  lines = tokens.with_line_feeds(text)
  var input = tokens.new(lines)
  var reader = Reader {
    degree,
    draft: Draft { catalog: degree.catalog, requirements: degree.requirements },
  }

  while input.skip_to_token() is not none { reader.read_decision(edit input) }

  Degree { ..degree, requirements: reader.draft.requirements, decisions: reader.decisions.keys() }
}

fn Reader.read_decision(edit self, edit input: Scanner) {
  @start = input.offset()
  if tokens.eat_keyword(edit input, "waive") {
    @read_amount_waiver(edit input)
  } else if tokens.eat_keyword(edit input, "substitute") {
    @read_substitution(edit input)
  } else {
    fail input.error("expected waive or substitute")
  }
}

fn Reader.record(edit self, input: Scanner, decision: Str) {
  if not @decisions.add(decision) {
    fail input.error_at(@start, "this decision has already been made")
  }
}

fn refusal(input: Scanner, target: Scope, problem: Str) -> scan.ParseError {
  input.error_at(target.name.offset, "\"{target.name.text}\" {problem}")
}

// Reads the name of a count or a total.
fn Reader.read_count(self, edit input: Scanner) -> Scope {
  target = @draft.read_scope(edit input)
  if @degree.requirements[target.id].demand is not :pool(_) {
    fail refusal(input, target, "isn't written as N courses from or N credits from")
  }

  target
}

fn Reader.read_amount_waiver(edit self, edit input: Scanner) {
  number = tokens.read_number(edit input, "a number")
  waived = read_amount(edit input, number)
  tokens.expect_keyword(edit input, "in")
  target = @read_count(edit input)
  need = @degree.pool(target.id).need
  if waived.unit != need.unit {
    fail refusal(input, target, "asks for {need.unit.name}, not {waived.unit.name}")
  }

  if not 0 < waived.size < need.size {
    whole = need.unit.phrase(need.size)
    fail input.error_at(number.offset, "expected more than nothing, and less than {whole}")
  }

  @record(input, "waive {waived.unit.phrase(waived.size)} in \"{target.name.text}\"")
  if not @lowered.add(target.id) {
    fail input.error_at(@start, "another waiver already lowers \"{target.name.text}\"")
  }

  :pool(pool) = edit @draft.requirements[target.id].demand else panic("a count is a pool")
  pool.need.size -= waived.size
}

fn Reader.read_substitution(edit self, edit input: Scanner) {
  (substitution, scope) = @draft.read_substitution(edit input)
  course = @degree.course(substitution.course).code
  replaces = @degree.course(substitution.replaces).code
  place = scope.map(name => " in \"{name}\"") else ""
  @record(input, "substitute {course} for {replaces}{place}")
}
