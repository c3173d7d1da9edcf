// What a degree asks for: a tree of requirements, whose leaves are pools that take courses.
//
// A list of lines, such as `all of A, B` or `2 of A, B, C`, has a pool for each of its lines, since
// each has its own box in the checklist. To a reader and to the rules, the list is one requirement.
import ./catalog { Catalog, Course, CourseId }
import ./credits { credits_text }

// A position in `Degree.requirements`.
pub type RequirementId = Size

pub type Unit = courses | credits

// A number of courses, or of hundredths of a credit.
pub data Amount { unit: Unit, size: Size }

// Lets `course` take the place of the course that it replaces.
pub data Substitution { course: CourseId, replaces: CourseId }

// Asks for an amount from among some courses.
pub data Pool {
  need: Amount,
  accepted: Set<CourseId>,
  description: Text,                // the accepted courses, as the adviser wrote them
  listed: Set<CourseId>,            // the accepted courses that are named by their codes
  excluded: Set<CourseId> = Set(),  // those after `except`
  is_open: Bool = false,            // whether it's `from any`, as free electives are
  is_bare_code: Bool = false,       // whether it's written as `CS101`, and not as a count
  substitutions: List<Substitution> = [],
}

// Asks for some or all of its parts.
pub data Group { needed: Size, parts: List<RequirementId> }

pub type Demand =
  | pool(Pool)    // a count, a total, a bare code or one line of a list
  | lines(Group)  // a list, whose parts are its lines
  | group(Group)  // requirements in braces

// What a student's decisions make of a requirement.
pub type Standing =
  | usual
  | chosen                // an option that's required, as is every option that it's inside
  | waived                // itself, or with something that it's inside
  | ruled_out             // in an option whose choice has no places left
  | waived_but_ruled_out  // ruled out too, so its waiver counts only without the `choose` decisions

pub data Requirement {
  name: Text,  // a line goes by its list's name
  demand: Demand,
  line_of: RequirementId? = none,  // the list that has this as a line
  standing: Standing = :usual,
}

// Lets a course count both in a requirement of `left` and in one of `right`.
pub data Sharing {
  left: Set<RequirementId>,
  right: Set<RequirementId>,
  limit: Amount?,  // on all the courses that do so
  description: Text,
  within: RequirementId? = none,  // what follows `share within`
}

// One course, counted toward one pool as itself, or as the course that it substitutes for.
pub data Placement { course: CourseId, pool: RequirementId, counts_as: CourseId }

// One of an adviser's decisions for a student.
pub type Decision =
  | choose(option: RequirementId)
  | waive(RequirementId)
  | waive_line(course: CourseId, list: RequirementId)
  | waive_amount(Amount, pool: RequirementId)
  | apply(course: CourseId, pool: RequirementId)
  | substitute(Substitution, inside: RequirementId?)

// Parts come before their group, so the last requirement is the whole degree.
pub data Degree {
  catalog: Catalog,
  requirements: List<Requirement>,
  sharing: List<Sharing>,
  applied: List<Placement> = [],   // what every assignment has, by this student's decisions
  decisions: List<Decision> = [],  // those that were made for this student, in their order
}
  where requirements.size > 0,
    every id, requirement in requirements { requirement.parts().all(part => part < id) }

pub fn Requirement.parts(self) -> [RequirementId] {
  if @demand is :lines(group) | :group(group) { group.parts } else { [] }
}

pub fn Requirement.is_line(self) -> Bool { @line_of is not none }

// Returns how many parts a group needs, or the size of a pool's amount.
pub fn Requirement.need(self) -> Size {
  match @demand {
    :pool(pool) => pool.need.size
    :lines(group) | :group(group) => group.needed
  }
}

// Returns whether this is a list or a group that needs only some of its parts.
pub fn Requirement.is_choice(self) -> Bool { @need() < @parts().size }

pub fn Requirement.is_waived(self) -> Bool { @standing is :waived }

pub fn Requirement.is_chosen(self) -> Bool { @standing is :chosen }

pub fn Requirement.is_ruled_out(self) -> Bool { @standing is :ruled_out | :waived_but_ruled_out }

pub fn Requirement.takes_courses(self) -> Bool { @standing is :usual | :chosen }

// Returns how many of the parts that aren't chosen are needed.
pub fn Group.places_left(self, requirements: [Requirement]) -> Int {
  @needed - @parts.count(part => requirements[part].is_chosen())
}

// Returns how many parts count toward the group, given which are met. No other option can make up
// for a chosen one.
pub fn Group.score(self, requirements: [Requirement], is_met: [Bool]) -> Int {
  places_left = @places_left(requirements)
  others = @parts.count(part => is_met[part] and not requirements[part].is_chosen())
  if places_left == @needed { return others }
  @parts.count(part => is_met[part] and requirements[part].is_chosen()) + min(others, places_left)
}

pub fn Degree.root(self) -> RequirementId { @requirements.size - 1 }

pub fn Degree.course(self, id: CourseId) -> read Course { @catalog.courses[id] }

pub fn Degree.pool(self, id: RequirementId) -> read Pool {
  :pool(pool) = @requirements[id].demand else panic("only a pool's id is given")
  pool
}

// Returns how much the course adds to its pool.
pub fn Degree.worth_of(self, placed: Placement) -> Size {
  @pool(placed.pool).need.unit.worth(@course(placed.course))
}

pub fn Degree.group_of(self, id: RequirementId) -> RequirementId? {
  @requirements.find_where(each => each.parts().has(id))
}

// Returns the requirement that a reader takes this for: a line's list, or else itself.
pub fn Degree.whole_of(self, id: RequirementId) -> RequirementId {
  @requirements[id].line_of else id
}

// Returns, for each requirement, whether it's met with no course at all.
pub fn Degree.met_by_waivers(self) -> List<Bool> {
  var is_met = List<Bool>()
  for requirement in @requirements {
    is_met.push(
      requirement.is_waived() or match requirement.demand {
        :pool(_) => false
        :lines(group) | :group(group) => group.score(@requirements, is_met) >= group.needed
      }
    )
  }

  is_met
}

// Returns the accepted courses that this one could count as: itself, and then those that it
// replaces.
pub fn Pool.roles_for(self, course: CourseId) -> List<CourseId> {
  replaced = @substitutions.filter(each => each.course == course).map(each => each.replaces)
  if @accepted.has(course) { [course] + replaced } else { replaced }
}

pub fn Pool.has_substitute_for(self, course: CourseId) -> Bool {
  @substitutions.any(each => each.replaces == course)
}

pub fn Degree.is_applied(self, course: CourseId, pool: RequirementId) -> Bool {
  @applied.has(Placement { course, pool, counts_as: course })
}

// Returns the pool in which the course would count as itself: this one, or another of its lines.
// A line that's waived is no such place.
pub fn Degree.own_place(self, id: RequirementId, course: CourseId) -> RequirementId? {
  whole = @whole_of(id)
  for other, requirement in @requirements {
    if @whole_of(other) != whole or requirement.is_waived() { continue }
    if requirement.demand is :pool(pool) and pool.accepted.has(course) { return other }
  }

  none
}

pub fn Sharing.covers(self, a: RequirementId, b: RequirementId) -> Bool {
  a != b and ((@left.has(a) and @right.has(b)) or (@left.has(b) and @right.has(a)))
}

// The lines of `all of A, B` are one requirement, so a rule about a wider one doesn't join them.
pub fn Degree.allows_sharing(self, a: RequirementId, b: RequirementId) -> Bool {
  require a < @requirements.size, b < @requirements.size
  claim never panics

  whole = @whole_of(a)
  @sharing.any(rule => rule.covers(a, b) and (@whole_of(b) != whole or rule.within == whole))
}

// Returns the requirements' names in the degree's order, without repeats.
pub fn Degree.names(self, ids: [RequirementId]) -> List<Text> {
  Set.of(ids.sorted().map(id => @requirements[id].name)).keys()
}

// Returns how much a course adds to an amount in this unit.
pub fn Unit.worth(self, course: Course) -> Size {
  match self {
    :courses => 1
    :credits => course.credits.units
  }
}

// Writes a size in this unit, without the noun.
pub fn Unit.number(self, size: Int) -> Text {
  match self {
    :courses => "{size}"
    :credits => credits_text(size)
  }
}

pub fn Unit.noun(self, size: Int) -> Str {
  match self {
    :courses => if size == 1 { "course" } else { "courses" }
    :credits => if size == 100 { "credit" } else { "credits" }
  }
}

pub fn Unit.phrase(self, size: Int) -> Text { "{@number(size)} {@noun(size)}" }
