import random
import server/scenarios { CommandResult, write_file }
import ./command { run_plan, with_degree }
import ./draws { one_of }

const courses = """
  course CS101 4 "Programming"
  course CS300 3 "Systems" tags lab
  course CS499L 1 "Thesis Lab" tags lab
  course CS500 3 "Seminar"
  course CSE300 3 "Circuits"
  course MATH250/CS350 3 "Discrete Mathematics"
  """

// Returns the codes of the courses that are selected, or the error.
fn select(text: Str, catalog_text: Str = courses) -> Text {
  var catalog_input = tokens.new(catalog_text), input = tokens.new(text)
  all = Catalog.read(edit catalog_input) catch e { panic("{e}") }
  need = Amount { unit: :courses, size: 1 }
  selection = read(edit input, all, need) catch e { return "{e.column}: {e.message}" }
  selection.accepted.map(id => all.courses[id].code).join(" ")
}

test "courses are selected by code, tag, range or all at once" {
  expect select("cs101, CS350, MATH250") == "CS101 MATH250"
  expect select("tag Lab") == "CS300 CS499L"
  expect select("any") == "CS101 CS300 CS499L CS500 CSE300 MATH250"
}

test "a range includes both ends and cross-listings, and keeps to its subject" {
  expect select("CS300..CS499") == "CS300 CS499L MATH250"
  expect select("300..300") == "CS300 CSE300"
}

test "what follows except is left out" {
  expect select("CS101, 300..499 except tag lab, MATH250") == "CS101 CSE300"
}

test "a selection that's probably a typo is refused" {
  expect select("CS101, CS102") == "8: CS102 isn't in the catalog"
  expect select("tag labs") == "1: nothing in the catalog matches tag labs"
  expect select("CS499..CS300") == "1: nothing in the catalog matches CS499..CS300"
  expect select("CS300..MATH499") == "8: both ends of a range need the same subject, or none"
  expect select("CS300..CS499L") == "8: expected a range such as CS300..CS499 or 300..499"
  expect select("CS4A03..CS4B03") == "1: expected a range such as CS300..CS499 or 300..499"
  expect select("CS101,") == "7: expected a course code, a range, a tag or any"
}

const choirs = """
  course MUS110-1 1 "Choir I"
  course MUS110-2 1 "Choir II"
  course MUS110-3 1 "Choir III"
  course MUS110-4 1 "Choir IV"
  course ART100 3 "Drawing"
  """

test "a range is refused if an end has a suffix, even one that ends in a digit" with scenarios {
  problem = "expected a range such as CS300..CS499 or 300..499"
  with_degree("{choirs}\ndegree \"Advanced choir\": 2 courses from MUS110-3..MUS110-4", () => {
    expect run_plan("MUS110-1, MUS110-2")
      == CommandResult { exit_code: 2, stderr: "counts: degree:6:41: {problem}\n" }

    write_file("degree", "{choirs}\ndegree \"Arts\": 2 credits from any except MUS110..MUS110-1")
    expect run_plan("MUS110-2, MUS110-3")
      == CommandResult { exit_code: 2, stderr: "counts: degree:6:50: {problem}\n" }
  })
}

// A code in its three pieces.
data Spelling { subject: Text, number: Int, suffix: Text }

fn Spelling.word(self) -> Text { "{@subject}{@number}{@suffix}" }

// A suffix may be any of a code's characters, though it can't begin with a digit.
fn any_spelling(edit rng: random.Rng, subject: Str) -> Spelling {
  var suffix = ""
  if rng.chance(0.4) {
    suffix += one_of(edit rng, "ALZ-_&".char_list().map(c => "{c}"))
    for _ in 0..rng.below(3) { suffix.push_char(one_of(edit rng, "AZ-_&0139".char_list())) }
  }

  Spelling { subject, number: rng.between(8, 12), suffix }
}

test "a range takes just the courses numbered within it, or is refused if it says more" (
  seed: Int,
) {
  var rng = random.new(seed)
  subjects: List<Text> = ["MUS", "MUS-", "A&S"]
  var codes = List<Spelling>(), catalog_text = ""
  for _ in 0..20 {
    codes.push_unique(any_spelling(edit rng, one_of(edit rng, subjects)))
  }

  for code in codes { catalog_text += "course {code.word()} 1 \"Course\"\n" }

  subject = one_of(edit rng, subjects + [""])
  (low, high) = (any_spelling(edit rng, subject), any_spelling(edit rng, subject))
  inside = codes.filter(code => {
    (subject == "" or code.subject == subject) and low.number <= code.number <= high.number
  })

  range = "{low.word()}..{high.word()}"
  if low.suffix != "" or high.suffix != "" {
    expect select("{each("", "any except ")}{range}", catalog_text).contains("expected a range")
  } else if inside.is_empty() {
    expect select(range, catalog_text) == "1: nothing in the catalog matches {range}"
  } else {
    expect select(range, catalog_text) == inside.map(code => code.word()).join(" ")
    expect select("any except {range}", catalog_text)
      == codes.filter(code => not inside.has(code)).map(code => code.word()).join(" ")
  }
}
