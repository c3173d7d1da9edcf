// Draws the pieces of the model's cases, for a catalog of any size.
import random { Rng }
import ./model {
  Attempt, Case, Code, Course, Item, Limit, Node, Outcome, Selection, Share, Substitute,
}

// One subject begins with another, and one tag with another, so that a loose match would show.
const subjects: List<Text> = ["CS", "CSE", "MATH"]
const tags: List<Text> = ["lab", "labs", "writing"]

pub fn one_of<T: Copy>(edit rng: Rng, items: [T]) -> T {
  rng.choice(items) else panic("there's something to choose")
}

// Half of the catalogs have only whole credits, which make more ties.
pub fn catalog(edit rng: Rng, size: Size) -> List<Course> {
  var credits: List<Int> = [0, 100, 300, 300, 300, 400, 400]
  if rng.chance(0.5) { credits += [50, 150, 150, 275, 350, 350] }
  var codes = List<Code>()
  for subject in subjects {
    for step in 0..size {
      suffix = if rng.chance(0.2) { "L" } else { "" }
      codes.push(Code { subject, number: 95 + 5 * step, suffix })
    }
  }

  rng.shuffle(edit codes)
  List.filled_by(size, at => Course {
    codes: copy codes[2 * at..][..if rng.chance(0.25) { 2 } else { 1 }],
    credits: one_of(edit rng, credits),
    tags: rng.sample(tags, rng.below(3)),
  })
}

pub fn code_item(edit rng: Rng, course: Course) -> Item { :code(one_of(edit rng, course.codes)) }

// Each item is made from a course, since the language refuses one that matches nothing.
fn item(edit rng: Rng, courses: [Course]) -> Item {
  course = one_of(edit rng, courses)
  if rng.chance(0.35) and rng.choice(course.tags) is some(tag) { return :tag(tag) }
  if rng.chance(0.5) { return code_item(edit rng, course) }

  // An end of the range is often a course's number, or misses one by 1.
  code = one_of(edit rng, course.codes)
  reaches = [0, 0, 4, 5, 9, 10, 50]
  subject: Text = if rng.chance(0.3) { "" } else { code.subject }
  :range(subject, code.number - one_of(edit rng, reaches), code.number + one_of(edit rng, reaches))
}

// Returns a list that accepts at least one course.
pub fn selection(edit rng: Rng, courses: [Course]) -> Selection {
  loop {
    items: List<Item> = match rng.below(7) {
      0 => [:any_course]
      1 | 2 => List.filled_by(rng.between(1, 3), _ => item(edit rng, courses))
      else => {
        listed = rng.sample(courses, one_of(edit rng, [1, 2, 2, 3, 3, 4]))
        listed.map(course => code_item(edit rng, course))
      }
    }

    exceptions = List.filled_by(one_of(edit rng, [0, 0, 0, 0, 1, 2]), _ => item(edit rng, courses))
    from = model.select(courses, items, exceptions)
    if from.accepted.size > 0 { return from }
  }
}

// Returns the parts of `all of A, B`, for the requirement with this number.
pub fn lines(edit rng: Rng, courses: [Course], size: Size, group: Int) -> List<Node> {
  listed = rng.sample(courses, size)
  List.filled_by(size, at => {
    from = model.select(courses, [code_item(edit rng, listed[at])])
    Node { number: group + 1 + at, ask: :courses(1, from), line_of: group }
  })
}

pub fn named_part(edit rng: Rng, root: Node) -> Node {
  one_of(edit rng, root.family().filter(node => node.line_of is none))
}

pub fn any_limit(edit rng: Rng) -> Limit {
  match rng.below(4) {
    0 => :unlimited
    1 => :most_credits(100 * rng.below(8) + one_of(edit rng, [0, 0, 50, 75]))
    else => :most_courses(rng.below(3))
  }
}

// Returns none if the rule that it drew isn't one that the language allows.
pub fn share(edit rng: Rng, root: Node) -> Share? {
  a = named_part(edit rng, root)
  b = named_part(edit rng, root)
  limit = any_limit(edit rng)
  if rng.chance(0.15) { return Share { reach: :everything(a), limit: :unlimited } }
  if not a.contains(b.number) and not b.contains(a.number) {
    return Share { reach: :between(a, b), limit }
  }

  if a.ask is :parts(_, _) { Share { reach: :inside(a), limit } } else { none }
}

// Returns a course's substitutions for up to two courses of one requirement. It leaves out any that
// would have no effect, which the language refuses.
pub fn substitutes(edit rng: Rng, case: Case) -> List<Substitute> {
  inside = named_part(edit rng, case.root)
  accepted = named_part(edit rng, inside)
    .family()
    .filter_map(node => node.selection())
    .flat_map(from => from.accepted)
  course = rng.below(case.catalog.size)
  drawn = List.filled_by(one_of(edit rng, [1, 1, 2]), _ => Substitute {
    course,
    replaces: one_of(edit rng, accepted),
    inside,
  })

  drawn.filter(
    each => each.replaces != course and inside.family().any(node => case.lets_stand_in(each, node))
  )
}

// Returns substitutions that lead from one course of a requirement to the next, and so on. Like
// `substitutes`, it leaves out any that would have no effect.
pub fn ladder(edit rng: Rng, case: Case) -> List<Substitute> {
  inside = named_part(edit rng, case.root)
  pools = inside.family().filter(node => node.name() == inside.number)
  var courses = pools.filter_map(node => node.selection()).flat_map(from => from.accepted)
  rng.shuffle(edit courses)
  courses.truncate(3)
  courses.push(rng.below(case.catalog.size))
  drawn = List.filled_by(courses.size - 1, at => Substitute {
    course: courses[at + 1],
    replaces: courses[at],
    inside,
  })

  drawn.filter(
    each => each.replaces != each.course and pools.any(node => case.lets_stand_in(each, node))
  )
}

// Returns a few attempts that earn nothing.
pub fn setbacks(edit rng: Rng, catalog_size: Int) -> List<Attempt> {
  List.filled_by(rng.below(3), _ => Attempt {
    course: rng.below(catalog_size),
    outcome: one_of(edit rng, [Outcome.failed, :withdrawn]),
  })
}
