// Writes the tree of requirements, each with its mark and the courses that count toward it.
import ./audit { Audit }
import ./degree { Degree, Group, Placement, Pool, RequirementId }
import ./layout { hanging }

pub table Mark | box: Str {
  met          | "[x]"
  waived       | "[w]"
  remaining    | "[ ]"
  undecided    | "[?]"
  set_aside    | "[-]"
}

fn mark_for(degree: Degree, audit: Audit, id: RequirementId) -> Mark {
  require id < degree.requirements.size, id < audit.shown.is_met.size, id < audit.is_set_aside.size

  // Only a requirement that's met is ticked, a waiver never is, and only a finished search leaves a
  // box empty.
  claim (result is :met) == (audit.shown.is_met[id] and not degree.requirements[id].is_waived())
  claim (result is :waived) == (audit.shown.is_met[id] and degree.requirements[id].is_waived())
  claim if result is :remaining { audit.verdict is not :undecided }

  // The audit's promise about free courses leaves out what's set aside, so that has no empty box.
  // Nothing else is hidden as another option.
  claim (result is :set_aside) == (audit.is_set_aside[id] and not audit.shown.is_met[id])
  claim if result is :remaining { not audit.is_set_aside[id] }

  if audit.shown.is_met[id] {
    return if degree.requirements[id].is_waived() { :waived } else { :met }
  }

  if audit.is_set_aside[id] {
    :set_aside
  } else if audit.verdict is :undecided {
    :undecided
  } else {
    :remaining
  }
}

type Writer { degree: read Degree, audit: read Audit, text: Text = "" }

pub fn text(degree: Degree, audit: Audit) -> Text {
  var writer = Writer { degree, audit }
  writer.add_requirement(degree.root(), "")
  take writer.text
}

fn Writer.add_requirement(edit self, id: RequirementId, indent: Str) {
  mark = mark_for(@degree, @audit, id)
  lead = "{indent}{mark.box} "
  if mark is :set_aside | :waived {
    reason = if mark is :waived { "waived" } else { "another option" }
    @text += hanging(lead, "{@title(id)} ({reason})")
    return
  }

  match @degree.requirements[id].demand {
    :lines(group) | :group(group) => {
      @text += hanging(lead, "{@title(id)}{@group_score(id, group, mark)}")
      for part in group.parts { @add_requirement(part, "{indent}  ") }
    }
    :pool(pool) => @text += hanging(lead, @pool_text(id, pool, mark))
  }
}

fn Writer.title(self, id: RequirementId) -> Text {
  requirement = @degree.requirements[id]
  if requirement.is_line() and requirement.demand is :pool(pool) {
    return "{pool.description} {@degree.course(pool.accepted.key_at(0)).title}"
  }

  requirement.name
}

fn Writer.group_score(self, id: RequirementId, group: Group, mark: Mark) -> Text {
  if mark is :undecided { return "" }
  choice = if @degree.requirements[id].is_choice() {
    ", from {group.parts.size} options"
  } else {
    ""
  }

  " ({@audit.shown.amounts[id]} of {group.needed}{choice})"
}

fn Writer.pool_text(self, id: RequirementId, pool: Pool, mark: Mark) -> Text {
  placed = @audit.shown.placements.filter(placed => placed.pool == id)
  if @degree.requirements[id].is_line() {
    substitute = placed.first_where(each => each.counts_as != each.course) else return @title(id)
    return "{@title(id)}: {@course_text(substitute)}"
  }

  courses = placed.map(each => @course_text(each)).sorted().join(", ")
  if mark is :undecided {
    return if placed.is_empty() { @title(id) } else { "{@title(id)}: {courses} so far" }
  }

  amount = @audit.shown.amounts[id]
  unit = pool.need.unit
  var line = "{@title(id)} ({unit.number(amount)} of {unit.phrase(pool.need.size)})"
  if placed.size > 0 { line += ": {courses}" }
  if mark is :remaining { line += "\n{what_remains(pool, amount)}" }
  line
}

fn Writer.course_text(self, placed: Placement) -> Text {
  code = @degree.course(placed.course).code
  if placed.counts_as == placed.course { return code }
  "{code} in place of {@degree.course(placed.counts_as).code}"
}

fn what_remains(pool: Pool, amount: Int) -> Text {
  if pool.accepted.size == 1 { return "needs {pool.description}" }
  missing = pool.need.size - amount
  more = if amount > 0 { " more" } else { "" }
  unit = pool.need.unit
  "needs {unit.number(missing)}{more} {unit.noun(missing)} from {pool.description}"
}
