// Reads an adviser's decisions for one student, and makes the degree that's audited for that
// student. README.md describes the language.
import scan { Scanner }
import ./assignment { pools_of }
import ./decisions { rule_out_other_options }
import ./degree { Decision, Degree, Placement, RequirementId }
import ./degree_file { Draft, Scope, read_amount }
import ./layout { listed }
import ./ledger { Ledger }
import ./plan { Plan }
import ./tokens

// Each decision is checked against those before it, so an error is at the first that can't be kept.
type Reader {
  degree: read Degree,
  plan: read Plan,
  draft: Draft,  // the degree, with the decisions so far
  decisions: Set<Decision> = Set(),
  targets: Set<RequirementId> = Set(),  // what they're made on, apart from substitutions
  lowered: Set<RequirementId> = Set(),
  applied: List<Placement> = [],
  ledger: Ledger,   // of the applied courses
  start: Size = 0,  // the offset of the decision that's being read
}

// Fails with a `scan.ParseError`.
pub fn parse(text: Str, degree: Degree, plan: Plan) -> Degree {
  lines = tokens.with_line_feeds(text)
  var input = tokens.new(lines)
  var reader = Reader {
    degree,
    plan,
    draft: Draft { catalog: degree.catalog, requirements: degree.requirements },
    ledger: Ledger.new(degree, [], []),
  }

  while input.skip_to_token() is not none { reader.read_decision(edit input) }

  // This comes last, since it hides the waivers that later decisions would be checked against.
  rule_out_other_options(edit reader.draft.requirements)
  Degree {
    ..degree,
    requirements: reader.draft.requirements,
    applied: reader.applied,
    decisions: reader.decisions.keys(),
  }
}

fn Reader.read_decision(edit self, edit input: Scanner) {
  @start = input.offset()
  if tokens.eat_keyword(edit input, "choose") {
    @read_choice(edit input)
  } else if tokens.eat_keyword(edit input, "waive") {
    @read_waiver(edit input)
  } else if tokens.eat_keyword(edit input, "apply") {
    @read_application(edit input)
  } else if tokens.eat_keyword(edit input, "substitute") {
    @read_substitution(edit input)
  } else {
    fail input.error("expected choose, waive, apply or substitute")
  }
}

fn Reader.record(edit self, input: Scanner, decision: Decision) {
  if not @decisions.add(decision) {
    fail input.error_at(@start, "this decision has already been made")
  }
}

// Records a decision that would mean nothing if its requirement were waived.
fn Reader.record_on(edit self, input: Scanner, id: RequirementId, decision: Decision) {
  @record(input, decision)
  requirement = @draft.requirements[id]
  if requirement.is_waived() {
    fail input.error_at(@start, "\"{requirement.name}\" is waived, or is inside something that is")
  }

  @targets.add(id)
}

fn refusal(input: Scanner, target: Scope, problem: Str) -> scan.ParseError {
  input.error_at(target.name.offset, "\"{target.name.text}\" {problem}")
}

fn Reader.read_choice(edit self, edit input: Scanner) {
  target = @draft.read_scope(edit input)
  if not (@degree.group_of(target.id) is some(group) and @degree.requirements[group].is_choice()) {
    fail refusal(input, target, "isn't an option of a choice")
  }

  @record_on(input, target.id, :choose(target.id))
  @choose_around(input, target.id)
}

// Chooses every option that is, or contains, this requirement.
fn Reader.choose_around(edit self, input: Scanner, id: RequirementId) {
  group_id = @degree.group_of(id) else return
  choice = @degree.requirements[group_id]
  if choice.is_choice() and not @draft.requirements[id].is_chosen() {
    if choice.demand is :group(group) and group.places_left(@draft.requirements) == 0 {
      fail input.error_at(@start, "this chooses more options than \"{choice.name}\" needs")
    }

    @draft.requirements[id].standing = :chosen
  }

  @choose_around(input, group_id)
}

// Reads the name of a count or a total.
fn Reader.read_count(self, edit input: Scanner) -> Scope {
  target = @draft.read_scope(edit input)
  if not (@degree.requirements[target.id].demand is :pool(pool) and not pool.is_bare_code) {
    fail refusal(input, target, "isn't written as N courses from or N credits from")
  }

  target
}

fn Reader.read_waiver(edit self, edit input: Scanner) {
  if input.skip_to_token() == '"' {
    @read_whole_waiver(edit input)
  } else if tokens.is_at_number(edit input) {
    @read_amount_waiver(edit input)
  } else {
    @read_line_waiver(edit input)
  }
}

fn Reader.read_whole_waiver(edit self, edit input: Scanner) {
  target = @draft.read_scope(edit input)
  if target.id == @degree.root() { fail refusal(input, target, "is the whole degree") }
  has_decisions = target.ids.any(id => @targets.has(id))
  @record_on(input, target.id, :waive(target.id))
  if has_decisions {
    fail input.error_at(@start, "an earlier decision is on or inside \"{target.name.text}\"")
  }

  for id in target.ids { @draft.requirements[id].standing = :waived }
}

fn Reader.read_line_waiver(edit self, edit input: Scanner) {
  word = tokens.read_word(edit input, "a name in double quotes, an amount or a course code")
  course = @degree.catalog.look_up(input, word)
  code = @degree.course(course).code
  tokens.expect_keyword(edit input, "in")
  target = @draft.read_scope(edit input)
  :lines(list) = @degree.requirements[target.id].demand
    else fail refusal(input, target, "isn't written as all of A, B or 2 of A, B, C")
  line = list.parts.first_where(each => @degree.pool(each).accepted.has(course))
    else fail refusal(input, target, "has no line for {code}")
  @record_on(input, line, :waive_line(course, target.id))
  @draft.requirements[line].standing = :waived
}

fn Reader.read_amount_waiver(edit self, edit input: Scanner) {
  number = tokens.read_number(edit input, "a number")
  waived = read_amount(edit input, number)
  tokens.expect_keyword(edit input, "in")
  target = @read_count(edit input)
  need = @degree.pool(target.id).need
  if waived.unit != need.unit {
    fail refusal(input, target, "asks for {need.unit.name}, not {waived.unit.name}")
  }

  if not 0 < waived.size < need.size {
    whole = need.unit.phrase(need.size)
    fail input.error_at(number.offset, "expected more than nothing, and less than {whole}")
  }

  @record_on(input, target.id, :waive_amount(waived, target.id))
  if not @lowered.add(target.id) {
    fail input.error_at(@start, "another waiver already lowers \"{target.name.text}\"")
  }

  :pool(pool) = edit @draft.requirements[target.id].demand else panic("a count is a pool")
  pool.need.size -= waived.size
}

fn Reader.read_application(edit self, edit input: Scanner) {
  offset = tokens.next_offset(edit input)
  course = @degree.catalog.read_course(edit input)
  code = @degree.course(course).code
  if not @plan.earned.has(course) { fail input.error_at(offset, "the plan doesn't pass {code}") }
  tokens.expect_keyword(edit input, "to")
  target = @read_count(edit input)
  @record_on(input, target.id, :apply(course, target.id))
  @choose_around(input, target.id)

  holders = pools_of(@applied, course)
  if @ledger.terms(@degree, course, holders, target.id) is :refused {
    others = listed(@degree.names(holders).map(name => "\"{name}\""))
    problem =
      "the sharing rules and their limits don't let {code} count here as well as in {others}"
    fail input.error_at(@start, problem)
  }

  @ledger.add(@degree, course, holders, target.id)
  @applied.push(Placement { course, pool: target.id, counts_as: course })
}

fn Reader.read_substitution(edit self, edit input: Scanner) {
  (substitution, inside) = @draft.read_substitution(edit input)
  @record(input, :substitute(substitution, inside))
}
