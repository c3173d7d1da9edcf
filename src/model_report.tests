// What the report should say about one of the model's assignments. Nothing here wraps a line, and
// only the checklist is indented.
import ./case_files { code_text, credits_text }
import ./model { Case, Decision, Item, Node, Row, Selection, Share, Use }

fn sentence(words: [Text], last_word: Str = "and") -> Text {
  var text = ""
  for at, word in words {
    if at > 0 {
      text += if at == words.size - 1 { " {last_word} " } else { ", " }
    }

    text += word
  }

  text
}

fn code(case: Case, course: Int) -> Text { code_text(case.catalog[course].codes[0]) }

fn names(uses: [Use]) -> List<Text> {
  Set.of(uses.sorted_by(use => use.node).map(use => "R{use.name}")).keys()
}

fn names_for(course: Int, uses: [Use]) -> List<Text> {
  names(uses.filter(use => use.course == course))
}

fn courses_in(node: Node, uses: [Use]) -> List<Int> {
  uses.filter(use => use.node == node.number).map(use => use.course)
}

fn courses_noun(count: Int) -> Str {
  if count == 1 { "course" } else { "courses" }
}

fn credits_noun(hundredths: Int) -> Str {
  if hundredths == 100 { "credit" } else { "credits" }
}

fn item_text(item: Item) -> Text {
  match item {
    :code(listed) => code_text(listed)
    :tag(tag) => "tag {tag}"
    :range(subject, low, high) => "{subject}{low}..{subject}{high}"
    :any_course => "any subject"
  }
}

fn selection_text(from: Selection) -> Text {
  items = from.items.map(item_text).join(", ")
  if from.exceptions.is_empty() {
    items
  } else {
    "{items} except {from.exceptions.map(item_text).join(", ")}"
  }
}

fn use_text(case: Case, use: Use) -> Text {
  if use.role == use.course { return code(case, use.course) }
  "{code(case, use.course)} in place of {code(case, use.role)}"
}

pub fn checklist_line(case: Case, row: Row, uses: [Use], is_undecided: Bool) -> Text {
  node = row.node
  here = uses.filter(use => use.node == node.number)
  var title = "R{node.number}"
  if node.line_of is not none and node.selection()?.accepted is some([course]) {
    title = "{code(case, course)} Course {course}"
  }

  indent = "  ".repeat(row.depth)
  if row.mark is :set_aside { return "{indent}[-] {title} (another option)" }
  if row.mark is :waived { return "{indent}[w] {title} (waived)" }
  box = if row.mark is :met { "[x]" } else if is_undecided { "[?]" } else { "[ ]" }
  lead = "{indent}{box} {title}"
  listed = here.map(use => use_text(case, use)).sorted().join(", ")
  if node.line_of is not none {
    return if here.any(use => use.role != use.course) { "{lead}: {listed}" } else { lead }
  }

  if box == "[?]" {
    return if here.is_empty() { lead } else { "{lead}: {listed} so far" }
  }

  var line = "{lead} ({score(case, node, uses)})"
  if here.size > 0 { line += ": {listed}" }
  if row.mark is :unmet and needs(case, node, uses) is some(rest) { line += " needs {rest}" }
  line
}

fn score(case: Case, node: Node, uses: [Use]) -> Text {
  here = courses_in(node, uses)
  need = case.need(node)
  match node.ask {
    :courses(_, _) => "{here.size} of {need} {courses_noun(need)}"
    :credits(_, _) =>
      "{credits_text(case.credits(here))} of {credits_text(need)} {credits_noun(need)}"
    :parts(count, parts) => {
      met = "{case.score(node, part => case.is_met(part, uses))} of {count}"
      if count < parts.size { "{met}, from {parts.size} options" } else { met }
    }
  }
}

fn needs(case: Case, node: Node, uses: [Use]) -> Text? {
  from = try node.selection()
  if from.accepted.size == 1 { return selection_text(from) }
  here = courses_in(node, uses)
  more = if here.any(course => case.adds_to(node, course)) { " more" } else { "" }
  match node.ask {
    :courses(_, _) => {
      missing = case.need(node) - here.size
      "{missing}{more} {courses_noun(missing)} from {selection_text(from)}"
    }
    :credits(_, _) => {
      missing = case.need(node) - case.credits(here)
      "{credits_text(missing)}{more} {credits_noun(missing)} from {selection_text(from)}"
    }
    :parts(_, _) => none
  }
}

pub fn decision_line(case: Case, decision: Decision) -> Text {
  match decision {
    :choose(node) => "choose \"R{node.number}\""
    :waive(node) => "waive \"R{node.number}\""
    :waive_line(course, list) => "waive {code(case, course)} in \"R{list.number}\""
    :waive_courses(node, size) => "waive {size} {courses_noun(size)} in \"R{node.number}\""
    :waive_credits(node, size) =>
      "waive {credits_text(size)} {credits_noun(size)} in \"R{node.number}\""
    :apply(course, node) => "apply {code(case, course)} to \"R{node.number}\""
    :stand_in(each) => {
      line = "substitute {code(case, each.course)} for {code(case, each.replaces)}"
      if each.inside == case.root { line } else { "{line} in \"R{each.inside.number}\"" }
    }
  }
}

pub fn whereabouts(case: Case, uses: [Use], is_undecided: Bool) -> List<Text> {
  if case.attempts.is_empty() { return ["The plan has no courses."] }
  narrow = case.root.family()
    .filter(node => node.selection() is some(from) and not from.items.has(:any_course))
  Set.of(case.attempts.map(attempt => attempt.course)).keys().map(course => {
    outcomes =
      case.attempts.filter(each => each.course == course).map(each => "{each.outcome.name}")
    var line = "{code(case, course)} "
    if not outcomes.has("passed") { return "{line}earns nothing ({outcomes.join(", ")})" }
    counted = names_for(course, uses)
    if counted.size > 0 {
      line += "counts toward {sentence(counted)}"
    } else {
      line += if is_undecided { "hasn't been placed" } else { "isn't used" }
    }

    fits = names(narrow.flat_map(node => case.ways_to_fit(course, node)))
      .filter(name => not counted.has(name))
    if fits.size > 0 and not is_undecided {
      line += " fits but isn't counted in {sentence(fits, "or")}"
    }

    if outcomes.size > 1 {
      line += " is listed {outcomes.size} times, and earns its credits once"
    }

    line
  })
}

// Returns none if the rule has no limit.
pub fn limit_line(case: Case, share: Share, uses: [Use]) -> Text? {
  shared = share.courses_in(uses)
  used = match share.limit {
    :unlimited => return none
    :most_courses(most) => "{shared.size} of at most {most} {courses_noun(most)}"
    :most_credits(most) =>
      "{credits_text(case.credits(shared))} of at most {credits_text(most)} {credits_noun(most)}"
  }

  title = match share.reach {
    :between(a, b) => "R{a.number} with R{b.number}"
    :everything(a) => "R{a.number} with everything"
    :inside(a) => "Within R{a.number}"
  }

  codes = case.passed().filter(course => shared.has(course)).map(course => code(case, course))
  if codes.is_empty() { "{title} ({used})" } else { "{title} ({used}): {codes.join(", ")}" }
}

// A course, and the assignment that goes with it.
pub data Suggestion { course: Int, uses: List<Use> }

pub fn advice(
  case: Case,
  closest: [Use],
  shown: [Use],
  helpful: [Suggestion],
  unjudged: [Int],
  is_brief: Bool,
) -> List<Text> {
  future = case.future_given(shown)
  var by_effect = Map<Text, List<Int>>()
  ranked = helpful.map(each => (case.distance(each.uses, future), each))
  for (_, each) in ranked.sorted_by(((distance, each)) => (distance, each.course)) {
    by_effect.get_or_insert(effect(case, closest, shown, each.uses), []).push(each.course)
  }

  var lines = by_effect.map((text, courses) => "{course_list(case, courses, is_brief)} {text}")
  if is_brief and lines.size > 10 {
    lines.truncate(10)
    left_out = by_effect.values()[10..].sum(courses => courses.size)
    lines.push("{left_out} other {courses_noun(left_out)} would help too (see --all).")
  }

  if unjudged.size > 0 {
    lines.push("The search stopped before it could tell whether these would help:")
    lines.push(
      "{course_list(case, unjudged, is_brief)}. A larger --tries lets it search for longer."
    )
  }

  if lines.is_empty() { ["No single course in the catalog would."] } else { lines }
}

fn course_list(case: Case, courses: [Int], is_brief: Bool) -> Text {
  if courses is [course] { return "{code(case, course)} Course {course}" }
  codes = courses.map(course => code(case, course))
  if not is_brief or codes.size <= 12 { return sentence(codes, "or") }
  "{codes[..12].join(", ")} or {codes.size - 12} more (see --all)"
}

// Returns the requirements that are ticked now, and that a suggestion has to own up to unticking.
fn costs(case: Case, closest: [Use], now: [Use], then: [Use]) -> List<Node> {
  nodes = case.root.family()
  met_choices = nodes.filter(node => node.is_choice() and case.is_met(node, then))
  only_for_comparison = nodes.flat_map(node => match node.ask {
    :parts(_, options) if node.is_choice() => options.filter(option => not option.is_begun(closest))
    else => []
  })

  rest = nodes.filter(node => {
    node.line_of is none
      and case.is_met(node, now)
      and not case.is_met(node, then)
      and not (met_choices + only_for_comparison).any(outer => outer.contains(node.number))
  })

  rest.filter(node => not rest.any(inner => inner != node and node.contains(inner.number)))
}

fn effect(case: Case, closest: [Use], now: [Use], then: [Use]) -> Text {
  nodes = case.root.family()
  var advanced = then.filter(use => {
    node = nodes[use.node]
    (before, after) = (courses_in(node, now), courses_in(node, then))
    has_more = if node.ask is :courses(_, _) {
      after.size > before.size
    } else {
      case.credits(after) > case.credits(before)
    }

    has_more and not case.is_met(node, now)
  })

  if advanced.is_empty() {
    advanced = then.filter(use => {
      case.is_within_reach(nodes[use.name], then, case.not_passed())
        and not case.is_within_reach(nodes[use.name], now, case.not_passed())
    })
  }

  var text = "advances {sentence(names(advanced))}"
  for course in case.passed() {
    (before, after) = (names_for(course, now), names_for(course, then))
    gained = sentence(after.filter(name => not before.has(name)))
    lost = sentence(before.filter(name => not after.has(name)))
    if gained.is_empty() { continue }
    text += " with {code(case, course)} "
    text += if lost.is_empty() {
      "then counting toward {gained}"
    } else {
      "moving from {lost} to {gained}"
    }
  }

  if case.is_met(case.root, then) { text += " and that completes the degree" }
  unticked = costs(case, closest, now, then).map(node => "R{node.number}")
  if unticked.size > 0 { text += " but {sentence(unticked)} would no longer be met" }
  text
}
