// The courses that exist, as the top of a degree file lists them:
//
//     course CS250/MATH250 3 "Discrete Mathematics" tags proofs, writing
import scan { Scanner }
import ./credits { Credits }
import ./tokens { Token }

// A position in `Catalog.courses`.
pub type CourseId = Size

// A code such as CS101L, whose subject is CS, whose number is 101 and whose suffix is L. Letters
// are in upper case.
pub data Code { text: Text, subject: Text, number: Int, suffix: Text }

pub data Course {
  code: Text,         // the first of its codes, which reports use
  codes: List<Code>,  // more than one if it's cross-listed
  credits: Credits,
  title: Text,
  tags: List<Text>,
}

pub type Catalog { pub readonly courses: List<Course> = [], ids: Map<Text, CourseId> = Map() }

const subject_bytes = ascii_set_where(c => c is 'A'..='Z' | '_' | '-' | '&')
const digits = ascii_set("0123456789")
const not_a_code = "expected a course code in one word, such as CS101"

// Returns none if the word has no number. The subject may be empty.
pub fn parse_code(word: Str) -> Code? {
  text = word.upper_ascii()
  subject_end = text.skip(0, subject_bytes)
  number_end = text.skip(subject_end, digits)
  number = try text[subject_end..number_end].to_int()
  Code { subject: text[..subject_end], number, suffix: text[number_end..], text }
}

pub fn Catalog.find(self, code: Str) -> CourseId? { @ids.get(code.upper_ascii()) }

// Like `find`, for a word that has to name a course.
pub fn Catalog.look_up(self, input: Scanner, word: Token) -> CourseId {
  if @find(word.text) is some(id) { return id }
  problem = if parse_code(word.text) is none {
    "{not_a_code}, but found {word.text}"
  } else {
    "{word.text} isn't in the catalog"
  }

  fail input.error_at(word.offset, problem)
}

pub fn Catalog.read_course(self, edit input: Scanner) -> CourseId {
  word = tokens.read_word(edit input, "a course code")
  @look_up(input, word)
}

// Reads `course` entries for as long as they come.
pub fn Catalog.read(edit input: Scanner) -> Catalog {
  var catalog = Catalog {}
  while tokens.eat_keyword(edit input, "course") { catalog.read_entry(edit input) }
  catalog
}

fn Catalog.read_entry(edit self, edit input: Scanner) {
  var codes: List<Code> = [@read_new_code(edit input)]
  while input.eat_token("/") { codes.push(@read_new_code(edit input)) }

  number = tokens.read_number(edit input, "the course's credits")
  credits = tokens.to_credits(input, number)
  title = tokens.read_quoted(edit input, "the course's title").text
  tags = read_tags(edit input)
  @courses.push(Course { code: codes[0].text, codes, credits, title, tags })
}

// Reads a code, and reserves it for the course that's about to be added.
fn Catalog.read_new_code(edit self, edit input: Scanner) -> Code {
  word = tokens.read_word(edit input, "a course code")
  code = parse_code(word.text) else fail input.error_at(word.offset, not_a_code)
  if code.subject.is_empty() { fail input.error_at(word.offset, not_a_code) }
  if @ids.has(code.text) {
    fail input.error_at(word.offset, "{code.text} is already in the catalog")
  }

  @ids[code.text] = @courses.size
  code
}

fn read_tags(edit input: Scanner) -> List<Text> {
  var tags = List<Text>()
  if not tokens.eat_keyword(edit input, "tags") { return tags }
  loop {
    tags.push(tokens.read_word(edit input, "a tag").text.lower_ascii())
    if not input.eat_token(",") { return tags }
  }
}
