// Writes one of the model's cases as files, for the real code to read. Wherever the language has
// several ways to say a thing, the case's `spelling` chooses one.
import random { Rng }
import ./draws { one_of }
import ./model { Case, Code, Course, Decision, Item, Node, Selection, Share }

type Writer { case: read Case, rng: Rng }

pub fn degree_text(case: Case) -> Text {
  var writer = Writer { case, rng: random.new(case.spelling) }, text = ""
  for number, course in case.catalog { text += writer.entry(number, course) }
  text += "degree {writer.requirement(case.root)}"
  for share in case.shares { text += share_text(share) }
  for each in case.substitutes {
    text += "substitute {writer.code_of(each.course)} for {writer.code_of(each.replaces)}"
    is_everywhere = each.inside.number == case.root.number and writer.rng.chance(0.5)
    text += if is_everywhere { "\n" } else { " in \"R{each.inside.number}\"\n" }
  }

  text
}

// Each decision has a line to itself.
pub fn decisions_text(case: Case) -> Text {
  var writer = Writer { case, rng: random.new(case.spelling) }
  case.decisions.map(decision => "{writer.decision(decision)}\n").join("")
}

fn Writer.decision(edit self, decision: Decision) -> Text {
  match decision {
    :choose(node) => "choose \"R{node.number}\""
    :waive(node) => "waive \"R{node.number}\""
    :waive_line(course, list) => "waive {@code_of(course)} in \"R{list.number}\""
    :waive_courses(node, size) => "waive {size} courses in \"R{node.number}\""
    :waive_credits(node, size) => "waive {credits_text(size)} credits in \"R{node.number}\""
    :apply(course, node) => "apply {@code_of(course)} to \"R{node.number}\""
    :stand_in(each) => {
      line = "substitute {@code_of(each.course)} for {@code_of(each.replaces)}"
      if each.inside == @case.root { line } else { "{line} in \"R{each.inside.number}\"" }
    }
  }
}

const labels: List<Text> = [
  "",
  "",
  "Fall 2026: ",
  "  Year 2, spring:",
  "passed and retaken: ",
  "failedness: ",
  "Dropped: ",
]

const line_ends: List<Text> = [
  "\n",
  ",\n",
  "\r\n",
  "\n\n",
  "\nSummer:\n",
  "  # failed: CS95, CS100\n",
]

pub fn plan_text(case: Case) -> Text {
  var writer = Writer { case, rng: random.new(case.spelling) }
  var text = one_of(edit writer.rng, labels)
  for attempt in case.attempts {
    text += writer.code_of(attempt.course)
    if attempt.outcome is not :passed or writer.rng.chance(0.1) {
      text += " {attempt.outcome.name}"
    }

    if writer.rng.chance(0.4) {
      text += one_of(edit writer.rng, line_ends) + one_of(edit writer.rng, labels)
    } else {
      text += if writer.rng.chance(0.7) { ", " } else { " " }
    }
  }

  text
}

pub fn code_text(code: Code) -> Text { "{code.subject}{code.number}{code.suffix}" }

pub fn credits_text(hundredths: Int) -> Text {
  if hundredths % 100 == 0 { return "{hundredths / 100}" }
  "{hundredths / 100}.{(hundredths % 100).zero_pad(2).trim_suffix("0")}"
}

fn Writer.any_case(edit self, word: Str) -> Text {
  if @rng.chance(0.5) { word.lower_ascii() } else { word.upper_ascii() }
}

fn Writer.code_of(edit self, course: Int) -> Text {
  @any_case(code_text(one_of(edit @rng, @case.catalog[course].codes)))
}

fn Writer.entry(edit self, number: Int, course: Course) -> Text {
  codes = course.codes.map(code => @any_case(code_text(code))).join("/")
  var text = "course {codes} {credits_text(course.credits)} \"Course {number}\""
  if course.tags.size > 0 {
    text += " tags {course.tags.map(tag => @any_case(tag)).join(", ")}"
  }

  "{text}\n"
}

fn Writer.item(edit self, item: Item) -> Text {
  match item {
    :code(code) => @any_case(code_text(code))
    :tag(tag) => "tag {@any_case(tag)}"
    :range(subject, low, high) => "{@any_case(subject)}{low}..{@any_case(subject)}{high}"
    :any_course => "any"
  }
}

fn Writer.selection(edit self, from: Selection) -> Text {
  items = from.items.map(item => @item(item)).join(", ")
  if from.exceptions.is_empty() { return items }
  "{items} except {from.exceptions.map(item => @item(item)).join(", ")}"
}

// A report calls a lone course by its first code, and a list by the codes that it's written with.
fn Writer.is_one_first_code(self, from: Selection) -> Bool {
  from.exceptions.is_empty() and from.items == [Item.code(@case.catalog[from.accepted[0]].codes[0])]
}

fn Writer.parts(edit self, parts: [Node]) -> Text {
  if parts[0].line_of is none {
    return "\{\n{parts.map(part => @requirement(part)).join("")}}"
  }

  parts.filter_map(part => part.selection()).map(from => @selection(from)).join(", ")
}

fn Writer.requirement(edit self, node: Node) -> Text {
  // A course can be applied to `1 course from A`, but not to a bare `A`.
  may_be_bare = not @case.applied().any(use => use.node == node.number)
  ask = match node.ask {
    :courses(_, from) if may_be_bare and @is_one_first_code(from) and @rng.chance(0.5) =>
      @code_of(from.accepted[0])
    :courses(count, from) => "{count} courses from {@selection(from)}"
    :credits(hundredths, from) => "{credits_text(hundredths)} credits from {@selection(from)}"
    :parts(count, parts) => {
      how_many: Text = if count == parts.size and @rng.chance(0.5) { "all" } else { "{count}" }
      "{how_many} of {@parts(parts)}"
    }
  }

  "\"R{node.number}\": {ask}\n"
}

fn share_text(share: Share) -> Text {
  reach = match share.reach {
    :between(a, b) => "\"R{a.number}\" with \"R{b.number}\""
    :everything(a) => "\"R{a.number}\" with everything"
    :inside(a) => "within \"R{a.number}\""
  }

  match share.limit {
    :unlimited => "share {reach}\n"
    :most_courses(most) => "share {reach} up to {most} courses\n"
    :most_credits(most) => "share {reach} up to {credits_text(most)} credits\n"
  }
}
