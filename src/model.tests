// A slow and obvious model of the rules, written from README.md and NOTES.md. It tries every
// assignment, and calls none of the real code.

// Credits are in hundredths, and each course's are 0 or divide this.
const common_multiple = 92_400

// A course is known by its position in the catalog.
pub data Course { codes: List<Code>, credits: Int, tags: List<Text> }
pub data Code { subject: Text, number: Int, suffix: Text = "" }

pub type Item = code(Code) | tag(Text) | range(subject: Text, low: Int, high: Int) | any_course

// What follows `from`, with the courses that it accepts.
pub data Selection { items: List<Item>, exceptions: List<Item>, accepted: List<Int> }

pub type Ask =
  | courses(count: Int, from: Selection)
  | credits(hundredths: Int, from: Selection)
  | parts(count: Int, of: List<Node>)

// Requirements are numbered in the checklist's order, and named R0, R1 and so on. A line of
// `all of A, B` has a number, but goes by its group's name.
pub data Node { number: Int, ask: Ask, line_of: Int? = none }

pub type Reach = between(Node, Node) | everything(Node) | inside(Node)
pub type Limit = unlimited | most_courses(Int) | most_credits(Int)
pub data Share { reach: Reach, limit: Limit }

pub data Substitute { course: Int, replaces: Int, inside: Node }

pub type Outcome = passed | failed | withdrawn
pub data Attempt { course: Int, outcome: Outcome = :passed }

pub type Decision =
  | choose(Node)
  | waive(Node)
  | waive_line(course: Int, list: Node)
  | waive_courses(Node, Int)
  | waive_credits(Node, hundredths: Int)
  | apply(course: Int, Node)
  | stand_in(Substitute)

pub data Case {
  catalog: List<Course>,
  root: Node,
  shares: List<Share>,
  substitutes: List<Substitute>,
  attempts: List<Attempt>,
  decisions: List<Decision> = [],
  spelling: Int,  // the seed for how the files are written
}

// One course, counted toward one requirement in the role of one of the courses that it lists.
pub data Use { course: Int, node: Int, name: Int, role: Int }

// Returns each course that's earned, in the order that they were first passed.
pub fn Case.passed(self) -> List<Int> {
  Set.of(@attempts.filter(each => each.outcome is :passed).map(each => each.course)).keys()
}

pub fn Case.plus(self, course: Int) -> Case {
  Case { ..self, attempts: @attempts + [Attempt { course }] }
}

pub fn Case.has_choose(self) -> Bool { @decisions.any(decision => decision is :choose(_)) }

pub fn Case.without_choose(self) -> Case {
  Case { ..self, decisions: @decisions.filter(decision => decision is not :choose(_)) }
}

// Returns a requirement and all of those inside it.
pub fn Node.family(self) -> List<Node> {
  var nodes: List<Node> = [self]
  if @ask is :parts(_, parts) { nodes += parts.flat_map(part => part.family()) }
  nodes
}

pub fn Node.name(self) -> Int { @line_of else @number }

pub fn Node.contains(self, number: Int) -> Bool {
  @number == number or (@ask is :parts(_, parts) and parts.any(part => part.contains(number)))
}

fn Decision.waives(self, node: Node) -> Bool {
  match self {
    :waive(whole) => whole.contains(node.number)
    :waive_line(course, list) =>
      node.line_of == list.number and node.accepts_under(list.number, course)
    else => false
  }
}

pub fn Case.is_waived(self, node: Node) -> Bool {
  @decisions.any(decision => decision.waives(node)) and not @is_ruled_out(node)
}

fn Decision.insists_on(self, node: Node) -> Bool {
  self is :choose(target) | :apply(_, target) and node.contains(target.number)
}

pub fn Node.is_choice(self) -> Bool { @ask is :parts(count, parts) and count < parts.size }

fn Case.is_chosen(self, choice: Node, option: Node) -> Bool {
  choice.is_choice() and @decisions.any(decision => decision.insists_on(option))
}

// Returns the parts that are chosen, the other parts, and the places that are left for those.
fn Case.split(self, node: Node) -> (List<Node>, List<Node>, Int) {
  :parts(count, parts) = node.ask else return ([], [], 0)
  chosen = parts.filter(part => @is_chosen(node, part))
  (chosen, parts.filter(part => not @is_chosen(node, part)), count - chosen.size)
}

// Returns whether the requirement is in an option that has no place left for it.
fn Case.is_ruled_out(self, node: Node) -> Bool { @decisions.size > 0 and @rules_out(@root, node) }

fn Case.rules_out(self, group: Node, node: Node) -> Bool {
  :parts(count, parts) = group.ask else return false
  part = parts.first_where(each => each.contains(node.number)) else return false
  (parts.count(each => @is_chosen(group, each)) == count and not @is_chosen(group, part))
    or @rules_out(part, node)
}

// Returns the score of a group, where `counts` says which parts add to it.
pub fn Case.score(self, node: Node, counts: fn(Node) -> Bool) -> Int {
  :parts(_, parts) = node.ask else return 0
  if not parts.any(part => @is_chosen(node, part)) { return parts.count(counts) }
  (chosen, others, places_left) = @split(node)
  chosen.count(counts) + min(others.count(counts), places_left)
}

// Returns whether the decision isn't a substitution, and is on or inside what `other` waives whole.
fn Decision.is_voided_by(self, other: Decision) -> Bool {
  :waive(whole) = other else return false
  match self {
    :choose(node)
      | :waive(node)
      | :waive_line(_, node)
      | :waive_courses(node, _)
      | :waive_credits(node, _) => whole.contains(node.number)
    :apply(_, node) => whole.contains(node.number)
    :stand_in(_) => false
  }
}

fn use_as_itself(course: Int, node: Node) -> Use {
  Use { course, node: node.number, name: node.name(), role: course }
}

pub fn Case.applied(self) -> List<Use> {
  @decisions.filter_map(decision => {
    :apply(course, node) = decision else return none
    use_as_itself(course, node)
  })
}

fn Decision.lowers(self, node: Node) -> Int {
  match self {
    :waive_courses(target, size) | :waive_credits(target, size) if target.number == node.number =>
      size
    else => 0
  }
}

// Returns the courses, hundredths or parts that the requirement needs, after any waiver.
pub fn Case.need(self, node: Node) -> Int {
  match node.ask {
    :courses(size, _) | :credits(size, _) | :parts(size, _) =>
      size - @decisions.sum(decision => decision.lowers(node))
  }
}

// Returns whether the decision makes sense, and can be kept with those that the case has.
pub fn Case.can_keep(self, decision: Decision) -> Bool {
  if @decisions.has(decision) { return false }
  if @decisions.any(other => decision.is_voided_by(other) or other.is_voided_by(decision)) {
    return false
  }

  match decision {
    :choose(node) => @has_places_for(decision) and @root.family().any(choice => {
      choice.is_choice() and choice.ask is :parts(_, parts) and parts.has(node)
    })
    :waive(node) => node.number != @root.number
    :waive_line(_, _) => @root.family().any(node => decision.waives(node))
    :waive_courses(node, size) => node.ask is :courses(_, _) and @can_lower(node, size)
    :waive_credits(node, size) => node.ask is :credits(_, _) and @can_lower(node, size)
    :apply(course, node) => node.selection() is not none
      and @passed().has(course)
      and @has_places_for(decision)
      and @fit_together(@applied() + [use_as_itself(course, node)])
    :stand_in(each) =>
      each.course != each.replaces and @root.family().any(node => @lets_stand_in(each, node))
  }
}

fn Case.has_places_for(self, decision: Decision) -> Bool {
  then = Case { ..self, decisions: @decisions + [decision] }
  @root.family().all(node => then.split(node).2 >= 0)
}

fn Case.can_lower(self, node: Node, size: Int) -> Bool {
  0 < size < @need(node) and @decisions.all(decision => decision.lowers(node) == 0)
}

fn Share.is_about(self, first: Use, second: Use) -> Bool {
  first.course == second.course and first.node != second.node and match @reach {
    :between(a, b) => (a.contains(first.node) and b.contains(second.node))
      or (b.contains(first.node) and a.contains(second.node))
    :everything(a) => a.contains(first.node) != a.contains(second.node)
    :inside(a) => a.contains(first.node) and a.contains(second.node)
  }
}

// Two lines of one requirement share a course only by a rule that's about just that requirement.
fn Share.allows(self, first: Use, second: Use) -> Bool {
  @is_about(first, second)
    and (first.name != second.name or (@reach is :inside(a) and a.number == first.name))
}

fn Item.matches(self, course: Course) -> Bool {
  match self {
    :code(code) => course.codes.has(code)
    :tag(tag) => course.tags.has(tag)
    :range(subject, low, high) => course.codes.any(code => {
      (subject == "" or subject == code.subject) and code.number >= low and code.number <= high
    })
    :any_course => true
  }
}

pub fn select(catalog: [Course], items: [Item], exceptions: [Item] = []) -> Selection {
  accepted = List.filled_by(catalog.size, course => Int(course)).filter(course => {
    items.any(item => item.matches(catalog[course]))
      and not exceptions.any(item => item.matches(catalog[course]))
  })

  Selection { items, exceptions, accepted }
}

pub fn Node.selection(self) -> Selection? {
  match @ask {
    :courses(_, from) | :credits(_, from) => from
    :parts(_, _) => none
  }
}

// A substitute goes only where the course that it replaces is listed by its code.
pub fn Case.lets_stand_in(self, substitute: Substitute, node: Node) -> Bool {
  if not substitute.inside.contains(node.number) { return false }
  from = node.selection() else return false
  from.accepted.has(substitute.replaces)
    and from.items.any(
      item => item is :code(code) and @catalog[substitute.replaces].codes.has(code)
    )
    and not from.exceptions.any(item => item.matches(@catalog[substitute.course]))
}

pub fn Case.ways_to_use(self, course: Int, node: Node) -> List<Use> {
  if @is_waived(node) or @is_ruled_out(node) { [] } else { @ways_to_fit(course, node) }
}

pub fn Case.ways_to_fit(self, course: Int, node: Node) -> List<Use> {
  from = node.selection() else return []
  as_itself = use_as_itself(course, node)
  var ways: List<Use> = if from.accepted.has(course) { [as_itself] } else { [] }
  for each in @substitutes {
    if each.course == course and @lets_stand_in(each, node) {
      ways.push_unique(Use { ..as_itself, role: each.replaces })
    }
  }

  for decision in @decisions {
    if decision is :stand_in(each) and each.course == course and @lets_stand_in(each, node) {
      ways.push_unique(Use { ..as_itself, role: each.replaces })
    }
  }

  ways
}

// A course never stands in for another while its own place in that requirement is empty.
pub fn Case.fills_own_places(self, uses: [Use]) -> Bool {
  uses.all(use => {
    use.role == use.course
      or not @root.accepts_under(use.name, use.course)
      or @decisions.any(each => {
        each is :waive_line(course, list) and course == use.course and list.number == use.name
      })
      or uses.any(other => other.name == use.name and other.role == use.course)
  })
}

fn Node.accepts_under(self, name: Int, course: Int) -> Bool {
  match @ask {
    :courses(_, from) | :credits(_, from) => @name() == name and from.accepted.has(course)
    :parts(_, parts) => parts.any(part => part.accepts_under(name, course))
  }
}

pub fn Case.is_legal(self, uses: [Use]) -> Bool {
  nodes = @root.family()
  applied = @applied()
  others = uses.filter(use => not applied.has(use))
  applied.all(use => uses.has(use))
    and others.all(
      use => @passed().has(use.course) and @ways_to_use(use.course, nodes[use.node]).has(use)
    )
    and @obey_rules(uses)
}

fn Case.obey_rules(self, uses: [Use]) -> Bool { @fit_together(uses) and @fills_own_places(uses) }

pub fn Case.can_coexist(self, use: Use, other: Use) -> Bool {
  if use.node == other.node and use.role == other.role { return false }
  use.course != other.course or @shares.any(share => share.allows(use, other))
}

// Returns the courses that count on both sides of the rule.
pub fn Share.courses_in(self, uses: [Use]) -> List<Int> {
  shared = uses.filter(use => uses.any(other => @is_about(use, other)))
  Set.of(shared.map(use => use.course)).keys()
}

pub fn Case.credits(self, courses: [Int]) -> Int { courses.sum(course => @catalog[course].credits) }

fn Case.fit_together(self, uses: [Use]) -> Bool {
  for at, use in uses {
    if not uses[..at].all(other => @can_coexist(use, other)) { return false }
  }

  @shares.all(share => {
    courses = share.courses_in(uses)
    match share.limit {
      :unlimited => true
      :most_courses(most) => courses.size <= most
      :most_credits(most) => @credits(courses) <= most
    }
  })
}

pub fn Case.is_met(self, node: Node, uses: [Use]) -> Bool {
  if @is_waived(node) { return true }
  here = uses.filter(use => use.node == node.number)
  match node.ask {
    :courses(_, _) => here.size >= @need(node)
    :credits(_, _) => here.sum(use => @catalog[use.course].credits) >= @need(node)
    :parts(count, _) => @score(node, part => @is_met(part, uses)) >= count
  }
}

// Returns whether the requirement would be met without this course, which isn't applied to it.
pub fn Case.is_spare(self, use: Use, uses: [Use]) -> Bool {
  not @applied().has(use) and @is_met(@root.family()[use.node], uses.filter(other => other != use))
}

pub fn Case.not_passed(self) -> List<Int> {
  passed = @passed()
  List.filled_by(@catalog.size, course => Int(course)).filter(course => not passed.has(course))
}

// Returns whether the courses assigned to the requirement, and those in `future`, could meet it.
pub fn Case.is_within_reach(self, node: Node, uses: [Use], future: [Int]) -> Bool {
  if node.ask is :parts(count, parts) and parts[0].line_of is none {
    return @score(node, part => @is_within_reach(part, uses, future)) >= count
  }

  // A line isn't judged apart from its list, and nor is what's ruled out.
  if node.line_of is not none or @is_ruled_out(node) { return true }
  assigned = uses.filter(use => node.contains(use.node)).map(use => use.course)
  courses = Set.of(assigned + future).keys()
  ways = node.family().flat_map(pool => courses.flat_map(course => @ways_to_use(course, pool)))
  applied = @applied().filter(use => use.node == node.number)
  @can_meet(node, assigned.filter(course => not future.has(course)), ways, applied)
}

// A passed course fills no more lines than it's `assigned` to.
fn Case.can_meet(self, node: Node, assigned: [Int], undecided: [Use], chosen: [Use]) -> Bool {
  if @is_met(node, chosen) and @obey_rules(chosen) { return true }
  [use, ..] = undecided else return false
  if not @is_met(node, copy chosen + undecided) { return false }
  times = assigned.count(course => course == use.course)
  fits = chosen.all(other => @can_coexist(use, other))
    and (times == 0 or chosen.count(other => other.course == use.course) < times)
  (fits and @can_meet(node, assigned, undecided[1..], copy chosen + [use]))
    or @can_meet(node, assigned, undecided[1..], chosen)
}

// Returns whether some legal assignment keeps the degree within reach.
pub fn Case.can_stay_within_reach(self) -> Bool {
  @reaches_with(@not_passed(), @all_ways(), @applied())
}

fn Case.reaches_with(self, future: [Int], undecided: [Use], chosen: [Use]) -> Bool {
  if not @is_within_reach(@root, copy chosen + undecided, future) { return false }
  [use, ..] = undecided else return @fills_own_places(chosen)
  more = copy chosen + [use]
  (@fit_together(more) and @reaches_with(future, undecided[1..], more))
    or @reaches_with(future, undecided[1..], chosen)
}

// For a plan that's too large to try every assignment, this trusts `closest` to be within reach if
// any assignment is.
pub fn Case.future_given(self, closest: [Use]) -> Future {
  if @is_within_reach(@root, closest, @not_passed()) { @not_passed() } else { none }
}

// Returns whether an option is set aside, though it's within reach, for the sake of one that isn't.
pub fn Case.hides_an_option_within_reach(self, rows: [Row], uses: [Use]) -> Bool {
  hidden = rows.filter(row => row.mark is :set_aside).map(row => row.node.number)
  rows.any(row => {
    if row.mark is not :unmet { return false }
    (_, others, places_left) = @split(row.node)
    reachable = others.filter(part => @is_within_reach(part, uses, @not_passed()))
    reachable.any(part => hidden.has(part.number))
      and reachable.count(part => @is_under_way(part, uses)) < places_left
  })
}

// The courses that reach is judged with, or none if it's ignored.
pub type Future = List<Int>?

pub fn Case.future(self) -> Future {
  if @can_stay_within_reach() { @not_passed() } else { none }
}

pub const out_of_reach = Int.max_value()

fn Case.is_in_running(self, node: Node, uses: [Use], future: Future) -> Bool {
  courses = future else return true
  @is_within_reach(node, uses, courses)
}

// Returns how much is left to do, where a free elective is `common_multiple`.
pub fn Case.distance(self, uses: [Use], future: Future) -> Int {
  if not @is_in_running(@root, uses, future) { return out_of_reach }
  @distance_of(@root, uses, future, false)
}

fn Case.distance_of(self, node: Node, uses: [Use], future: Future, is_in_choice: Bool) -> Int {
  if @is_waived(node) { return 0 }
  here = uses.filter(use => use.node == node.number)
  match node.ask {
    :courses(_, from) => max(@need(node) - here.size, 0) * course_weight(from, is_in_choice)
    :credits(_, from) => {
      missing = max(@need(node) - here.sum(use => @catalog[use.course].credits), 0)
      largest =
        from.accepted.map(course => @catalog[course].credits).max() else panic("a list isn't empty")
      if common_multiple % largest != 0 { panic("the model doesn't round") }
      missing * course_weight(from, is_in_choice) / largest
    }
    :parts(count, parts) => {
      var chosen = 0, places_left = count, distances = List<Int>()
      for part in parts {
        if @is_chosen(node, part) {
          chosen += @distance_of(part, uses, future, false)
          places_left -= 1
        } else if count == parts.size or @is_in_running(part, uses, future) {
          distances.push(@distance_of(part, uses, future, is_in_choice or count < parts.size))
        }
      }

      chosen + distances.sorted()[..places_left].sum()
    }
  }
}

fn course_weight(from: Selection, is_in_choice: Bool) -> Int {
  if not is_in_choice and from.accepted.size == 1 { return 10_000 * common_multiple }
  if not is_in_choice and from.items.has(:any_course) { return common_multiple }
  100 * common_multiple
}

// Returns the least distance of any legal assignment.
pub fn Case.least_distance(self, future: Future) -> Int {
  @least_with(@root.family(), future, @all_ways(), @applied(), out_of_reach)
}

pub fn Case.all_ways(self) -> List<Use> {
  nodes = @root.family()
  ways = @passed().flat_map(course => nodes.flat_map(node => @ways_to_use(course, node)))
  ways.filter(way => not @applied().has(way))
}

// Returns `best` unless some assignment beats it. Reach is slow to judge, and never shortens a
// distance, so it's looked at last.
fn Case.least_with(
  self,
  nodes: [Node],
  future: Future,
  undecided: [Use],
  chosen: [Use],
  best: Int,
) -> Int {
  [use, ..] = undecided else {
    if @distance(chosen, none) >= best or not @fills_own_places(chosen) { return best }
    return min(best, @distance(chosen, future))
  }

  without = @least_with(nodes, future, undecided[1..], chosen, best)
  if without == 0 or @is_met(nodes[use.node], chosen) { return without }
  more = copy chosen + [use]
  if @fit_together(more) {
    @least_with(nodes, future, undecided[1..], more, without)
  } else {
    without
  }
}

// Returns whether a passed course could add to the requirement, with every use left as it is.
pub fn Case.has_free_course_for(self, node: Node, uses: [Use]) -> Bool {
  @passed().any(course => {
    @adds_to(node, course) and @ways_to_use(course, node).any(use => @obey_rules(copy uses + [use]))
  })
}

pub fn Case.adds_to(self, node: Node, course: Int) -> Bool {
  node.ask is :courses(_, _) or @catalog[course].credits > 0
}

pub fn Node.is_begun(self, uses: [Use]) -> Bool { uses.any(use => @contains(use.node)) }

fn Case.is_under_way(self, node: Node, uses: [Use]) -> Bool {
  node.is_begun(uses) or @is_met(node, [])
}

fn Case.passes_over(self, node: Node, part: Node, closest: [Use], future: Future) -> Bool {
  (_, others, places_left) = @split(node)
  not @is_chosen(node, part)
    and not @is_under_way(part, closest)
    and others.count(each => @is_under_way(each, closest) and @is_in_running(each, closest, future))
      >= places_left
}

// Adds to `uses` what the report of an incomplete plan shows in `node`, beyond the closest ones.
pub fn Case.fill(self, node: Node, closest: [Use], future: Future, edit uses: List<Use>) {
  if node.ask is :parts(_, parts) {
    for part in parts {
      if @is_met(node, uses) or @passes_over(node, part, closest, future) { continue }
      @fill(part, closest, future, edit uses)
    }

    for line in parts {
      if line.line_of is none or @is_met(node, uses) or @is_met(line, uses) { continue }
      if @with_line_filled(line, parts, closest, uses) is some(more) { uses = more }
    }

    return
  }

  for course in @passed() {
    if @is_met(node, uses) or not @adds_to(node, course) { continue }
    fixed = uses.filter(use => use.node != node.number or @applied().has(use))
    here = uses.filter(use => not fixed.has(use)).map(use => use.course)
    if @in_any_roles(fixed, node, here + [course]) is some(more) { uses = more }
  }

  // A total then lets go of what it doesn't need, beginning with the course that was passed last.
  for course in @passed().reversed() {
    spare = uses.first_where(use => use.node == node.number and use.course == course) else continue
    if not @is_spare(spare, uses) { continue }
    fixed = uses.filter(use => use.node != node.number or @applied().has(use))
    kept = uses.filter(use => use != spare and not fixed.has(use)).map(use => use.course)
    uses = @in_any_roles(fixed, node, kept) else panic("fewer courses fit where more did")
  }
}

// An empty line takes a course that's free, or else one whose own line can then be filled again.
fn Case.with_line_filled(
  self,
  line: Node,
  lines: [Node],
  closest: [Use],
  uses: [Use],
) -> List<Use>? {
  ways = @passed().flat_map(course => @ways_to_use(course, line))
  if ways.first_where(way => @obey_rules(copy uses + [way])) is some(free) {
    return copy uses + [free]
  }

  for way in ways {
    own = lines.first_where(each => each.accepts_under(way.name, way.course)) else continue
    as_itself = Use { ..way, node: own.number, role: way.course }
    if not uses.has(as_itself) or closest.has(as_itself) { continue }
    moved = uses.filter(use => use != as_itself) + [way]
    if @with_line_filled(own, lines, closest, moved) is some(more) { return more }
  }

  none
}

// Returns `uses` with all of the courses added to `node`, if there's a legal way.
fn Case.in_any_roles(self, uses: [Use], node: Node, courses: [Int]) -> List<Use>? {
  if not @fit_together(uses) { return none }
  [course, ..] = courses else return if @fills_own_places(uses) { copy uses } else { none }
  ways = @ways_to_use(course, node)
  ways.filter_map(use => @in_any_roles(copy uses + [use], node, courses[1..])).first()
}

pub type Mark = met | waived | unmet | set_aside
pub data Row { node: Node, depth: Int, mark: Mark }

// Returns each requirement that the checklist lists.
pub fn Case.rows(
  self,
  node: Node,
  closest: [Use],
  shown: [Use],
  future: Future,
  depth: Int = 0,
) -> List<Row> {
  if @is_waived(node) { return [Row { node, depth, mark: :waived }] }
  is_met = @is_met(node, shown)
  var rows: List<Row> = [Row { node, depth, mark: if is_met { :met } else { :unmet } }]
  :parts(_, parts) = node.ask else return rows
  for part in parts {
    if @passes_over(node, part, closest, future) or (is_met and not @is_under_way(part, shown)) {
      rows.push(Row { node: part, depth: depth + 1, mark: :set_aside })
    } else {
      rows += @rows(part, closest, shown, future, depth + 1)
    }
  }

  rows
}

// Returns whether a choice that isn't met sets aside an option that's nearer than those it keeps.
pub fn Case.hides_a_nearer_option(self, rows: [Row], uses: [Use], future: Future) -> Bool {
  hidden = rows.filter(row => row.mark is :set_aside).map(row => row.node.number)
  rows.any(row => {
    if row.mark is not :unmet { return false }
    (_, parts, count) = @split(row.node)
    kept = parts.filter(part => not hidden.has(part.number))
    kept.size < count or @nearest(kept, count, uses, future) > @nearest(parts, count, uses, future)
  })
}

fn Case.nearest(self, options: [Node], count: Int, uses: [Use], future: Future) -> Int {
  running = options.filter(option => @is_in_running(option, uses, future))
  if running.size < count { return out_of_reach }
  running.map(option => @distance_of(option, uses, future, true)).sorted()[..count].sum()
}
