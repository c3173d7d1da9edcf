// The list of courses that follows `from` in a degree file:
//
//     CS101, CS300..CS499, 300..499, tag writing, any except CS399
import scan { Scanner }
import ./catalog { Catalog, Code, Course, CourseId, parse_code }
import ./degree { Amount, Pool }
import ./tokens { Token }

type Filter = everything | tagged(Text) | numbered(low: Code, high: Code) | single(CourseId)
data Item { filter: Filter, text: Text, courses: List<CourseId> }

// Returns the pool that asks for `need` from the courses that come next.
pub fn read(edit input: Scanner, catalog: Catalog, need: Amount) -> Pool {
  included = read_items(edit input, catalog)
  var description = describe(included), excluded = Set<CourseId>()
  if tokens.eat_keyword(edit input, "except") {
    exceptions = read_items(edit input, catalog)
    excluded = courses_of(exceptions)
    description += " except {describe(exceptions)}"
  }

  Pool {
    need,
    accepted: courses_of(included).difference(excluded),
    description,
    listed: courses_of(included.filter(item => item.filter is :single(_))).difference(excluded),
    excluded,
    is_open: included.any(item => item.filter is :everything),
  }
}

fn courses_of(items: [Item]) -> Set<CourseId> { Set.of(items.flat_map(item => item.courses)) }

fn describe(items: [Item]) -> Text { items.map(item => item.text).join(", ") }

fn read_items(edit input: Scanner, catalog: Catalog) -> List<Item> {
  var items = List<Item>()
  loop {
    offset = tokens.next_offset(edit input)
    (filter, text) = read_filter(edit input, catalog)
    courses = filter.courses_in(catalog)

    // This is most likely a typo, which would otherwise show up as a student's failure.
    if courses.is_empty() {
      fail input.error_at(offset, "nothing in the catalog matches {text}")
    }

    items.push(Item { filter, text, courses })
    if not input.eat_token(",") { return items }
  }
}

// Returns the filter, and the words that a report uses for it.
fn read_filter(edit input: Scanner, catalog: Catalog) -> (Filter, Text) {
  if tokens.eat_keyword(edit input, "any") { return (:everything, "any subject") }
  if tokens.eat_keyword(edit input, "tag") {
    tag = tokens.read_word(edit input, "a tag").text.lower_ascii()
    return (:tagged(tag), "tag {tag}")
  }

  word = tokens.read_word(edit input, "a course code, a range, a tag or any")
  if not input.eat_token("..") {
    return (:single(catalog.look_up(input, word)), word.text.upper_ascii())
  }

  low = range_end(input, word)
  last_word = tokens.read_word(edit input, "the end of the range")
  high = range_end(input, last_word)
  if high.subject != low.subject {
    fail input.error_at(last_word.offset, "both ends of a range need the same subject, or none")
  }

  (:numbered(low, high), "{low.text}..{high.text}")
}

// A range compares only numbers, so it would ignore a suffix.
fn range_end(input: Scanner, word: Token) -> Code {
  if parse_code(word.text) is some(code) and code.suffix.is_empty() { return code }
  fail input.error_at(word.offset, "expected a range such as CS300..CS499 or 300..499")
}

fn Filter.courses_in(self, catalog: Catalog) -> List<CourseId> {
  match self {
    :everything => matching(catalog, _ => true)
    :tagged(tag) => matching(catalog, course => course.tags.has(tag))
    :numbered(low, high) => matching(catalog, course => is_in_range(course, low, high))
    :single(id) => [id]
  }
}

fn matching(catalog: Catalog, accepts: fn(Course) -> Bool) -> List<CourseId> {
  var ids = List<CourseId>()
  for id, course in catalog.courses {
    if accepts(course) { ids.push(id) }
  }

  ids
}

fn is_in_range(course: Course, low: Code, high: Code) -> Bool {
  course.codes.any(code => {
    (low.subject.is_empty() or code.subject == low.subject)
      and low.number <= code.number <= high.number
  })
}
