// Reads a degree file: the catalog, the requirements and then the rules. README.md describes the
// language.
import graph
import scan { Scanner }
import ./catalog { Catalog, CourseId }
import ./degree {
  Amount, Degree, Demand, Group, Pool, Requirement, RequirementId, Sharing, Substitution,
}
import ./selection
import ./tokens { Token }

// The part of the degree that has been read so far. A decisions file adds to one too.
pub data Draft {
  catalog: Catalog,
  requirements: List<Requirement> = [],
  names: Set<Text> = Set(),
  sharing: List<Sharing> = [],
}

// Fails with a `scan.ParseError`.
pub fn parse(text: Str) -> Degree {
  lines = tokens.with_line_feeds(text)
  var input = tokens.new(lines)
  var draft = Draft { catalog: Catalog.read(edit input) }
  if not tokens.eat_keyword(edit input, "degree") { fail input.error("expected course or degree") }
  _ = draft.read_requirement(edit input) catch TooDeep {} {
    fail input.error("the requirements are nested too deeply")
  }

  while input.skip_to_token() is not none { draft.read_rule(edit input) }

  Draft { catalog, requirements, sharing, .. } = take draft
  Degree { catalog, requirements, sharing }
}

fn Draft.add(edit self, take requirement: Requirement) -> RequirementId {
  @requirements.push(requirement)
  @requirements.size - 1
}

fn Draft.read_requirement(edit self, edit input: Scanner) -> RequirementId {
  max_depth 500  // Everything that walks the tree relies on this to fit on the stack.

  name = tokens.read_quoted(edit input, "a requirement's name")
  if not @names.add(name.text) {
    fail input.error_at(name.offset, "there's already a requirement named \"{name.text}\"")
  }

  input.expect_token(":")
  demand = @read_demand(edit input, name.text)
  @add(Requirement { name: name.text, demand })
}

fn Draft.read_demand(edit self, edit input: Scanner, name: Str) -> Demand {
  if tokens.eat_keyword(edit input, "all") {
    tokens.expect_keyword(edit input, "of")
    return @read_parts(edit input, name, none)
  }

  if not tokens.is_at_number(edit input) {
    word = tokens.read_word(edit input, "all of, a number or a course code")
    return :pool(@single_course(@catalog.look_up(input, word)))
  }

  number = tokens.read_number(edit input, "a number")
  if tokens.eat_keyword(edit input, "of") {
    @read_parts(edit input, name, number)
  } else {
    :pool(@read_pool(edit input, number))
  }
}

// Reads what follows `of`. `number` is what came before that, or none for `all`.
fn Draft.read_parts(edit self, edit input: Scanner, name: Str, number: Token?) -> Demand {
  var count: Size? = none
  if number is some(token) { count = tokens.to_count(input, token) }
  has_braces = input.eat_token("\{")
  parts = if has_braces { @read_requirements(edit input) } else { @read_lines(edit input, name) }
  needed = count else parts.size
  if number is some(token) and not 1 <= needed <= parts.size {
    fail input.error_at(token.offset, "expected a number from 1 to {parts.size}")
  }

  if has_braces { :group(Group { needed, parts }) } else { :lines(Group { needed, parts }) }
}

// Reads as far as the closing brace.
fn Draft.read_requirements(edit self, edit input: Scanner) -> List<RequirementId> {
  var parts: List<RequirementId> = [@read_requirement(edit input)]
  while not input.eat_token("}") {
    if input.peek() != '"' { fail input.error("expected a name in double quotes, or }") }
    parts.push(@read_requirement(edit input))
  }

  parts
}

fn Draft.read_lines(edit self, edit input: Scanner, name: Str) -> List<RequirementId> {
  var courses = Set<CourseId>()
  loop {
    word = tokens.read_word(edit input, "a course code")
    if not courses.add(@catalog.look_up(input, word)) {
      fail input.error_at(word.offset, "this course is listed twice")
    }

    if not input.eat_token(",") { break }
  }

  // The list itself is added straight after its lines.
  list = RequirementId(@requirements.size + courses.size)
  var lines = List<RequirementId>()
  for course in courses {
    lines.push(@add(Requirement { name, demand: :pool(@single_course(course)), line_of: list }))
  }

  lines
}

fn Draft.single_course(self, course: CourseId) -> Pool {
  Pool {
    need: Amount { unit: :courses, size: 1 },
    accepted: Set.of([course]),
    description: @catalog.courses[course].code,
    listed: Set.of([course]),
    is_bare_code: true,
  }
}

fn Draft.read_pool(self, edit input: Scanner, number: Token) -> Pool {
  need = read_amount(edit input, number)
  if need.size == 0 {
    fail input.error_at(number.offset, "expected a number above 0")
  }

  tokens.expect_keyword(edit input, "from")
  pool = selection.read(edit input, @catalog, need)

  // No plan could meet this, so it's the adviser's mistake and not a student's.
  offered = pool.accepted.keys().sum(course => need.unit.worth(@catalog.courses[course]))
  if offered < need.size {
    fail input.error_at(number.offset, "the catalog has only {need.unit.phrase(offered)} for this")
  }

  pool
}

// Reads the unit that follows a number.
pub fn read_amount(edit input: Scanner, number: Token) -> Amount {
  word = tokens.read_word(edit input, "courses or credits")
  match word.text[..] {
    "course" | "courses" => Amount { unit: :courses, size: tokens.to_count(input, number) }
    "credit" | "credits" => Amount { unit: :credits, size: tokens.to_credits(input, number).units }
    else => fail input.error_at(word.offset, "expected courses or credits")
  }
}

fn Draft.read_rule(edit self, edit input: Scanner) {
  if tokens.eat_keyword(edit input, "share") {
    @sharing.push(@read_sharing(edit input))
  } else if tokens.eat_keyword(edit input, "substitute") {
    _ = @read_substitution(edit input)
  } else {
    fail input.error("expected share or substitute")
  }
}

// A requirement that a rule names, with all of those inside it.
pub data Scope { name: Token, id: RequirementId, ids: Set<RequirementId> }

pub fn Draft.read_scope(self, edit input: Scanner) -> Scope {
  name = tokens.read_quoted(edit input, "a requirement's name")
  id = @requirements.find_where(each => not each.is_line() and each.name == name.text)
    else fail input.error_at(name.offset, "there's no requirement named \"{name.text}\"")
  Scope { name, id, ids: graph.reachable([id], group => copy @requirements[group].parts()) }
}

fn Draft.read_sharing(self, edit input: Scanner) -> Sharing {
  if tokens.eat_keyword(edit input, "within") { return @read_sharing_within(edit input) }
  left = @read_scope(edit input)
  tokens.expect_keyword(edit input, "with")
  if tokens.eat_keyword(edit input, "everything") {
    return @read_sharing_with_everything(edit input, left)
  }

  right = @read_scope(edit input)
  if left.ids.has_any(right.ids) {
    fail input.error_at(right.name.offset, "one of these contains the other, so use share within")
  }

  description = "{left.name.text} with {right.name.text}"
  Sharing { left: left.ids, right: right.ids, limit: read_limit(edit input), description }
}

fn Draft.read_sharing_within(self, edit input: Scanner) -> Sharing {
  scope = @read_scope(edit input)
  if scope.ids.size == 1 {
    fail input.error_at(scope.name.offset, "this requirement has no parts")
  }

  limit = read_limit(edit input)
  description = "Within {scope.name.text}"
  Sharing { left: scope.ids, right: scope.ids, limit, description, within: scope.id }
}

fn Draft.read_sharing_with_everything(self, edit input: Scanner, scope: Scope) -> Sharing {
  // Such a limit would be used up by the degree's credit total, which nobody means.
  offset = tokens.next_offset(edit input)
  if read_limit(edit input) is not none {
    fail input.error_at(offset, "a limit needs a named requirement in place of everything")
  }

  description = "{scope.name.text} with everything"
  Sharing { left: scope.ids, right: @all_ids().difference(scope.ids), limit: none, description }
}

fn read_limit(edit input: Scanner) -> Amount? {
  if not tokens.eat_keyword(edit input, "up") { return none }
  tokens.expect_keyword(edit input, "to")
  number = tokens.read_number(edit input, "a number")
  read_amount(edit input, number)
}

// Adds the substitution wherever it applies. Returns it, with any requirement that follows `in`.
pub fn Draft.read_substitution(edit self, edit input: Scanner) -> (Substitution, RequirementId?) {
  offset = tokens.next_offset(edit input)
  course = @catalog.read_course(edit input)
  tokens.expect_keyword(edit input, "for")
  replaces = @catalog.read_course(edit input)
  if course == replaces { fail input.error_at(offset, "a course can't replace itself") }
  scope: Scope? = if tokens.eat_keyword(edit input, "in") { @read_scope(edit input) } else { none }
  var is_used = false
  for id in scope?.ids else @all_ids() {
    :pool(pool) = edit @requirements[id].demand else continue
    if not pool.listed.has(replaces) or pool.excluded.has(course) { continue }
    is_used = true
    pool.substitutions.push_unique(Substitution { course, replaces })
  }

  if not is_used {
    code = @catalog.courses[replaces].code
    fail input.error_at(offset, "this has no effect, since it only applies where {code} is listed")
  }

  (Substitution { course, replaces }, scope?.id)
}

fn Draft.all_ids(self) -> Set<RequirementId> {
  Set.of(List.filled_by(@requirements.size, id => RequirementId(id)))
}
