const courses = """
  course CS101 4 "Programming"
  course CS300 3 "Systems" tags lab
  course CS499L 1 "Thesis Lab" tags lab
  course CS500 3 "Seminar"
  course CSE300 3 "Circuits"
  course MATH250/CS350 3 "Discrete Mathematics"
  """

// Returns the codes of the courses that are selected, or the error.
fn select(text: Str) -> Text {
  var catalog_input = tokens.new(courses), input = tokens.new(text)
  all = Catalog.read(edit catalog_input) catch e { panic("{e}") }
  need = Amount { unit: :courses, size: 1 }
  selection = read(edit input, all, need) catch e { return "{e.column}: {e.message}" }
  selection.accepted.map(id => all.courses[id].code).join(" ")
}

test "courses are selected by code, tag, range or all at once" {
  expect select("cs101, CS350, MATH250") == "CS101 MATH250"
  expect select("tag Lab") == "CS300 CS499L"
  expect select("any") == "CS101 CS300 CS499L CS500 CSE300 MATH250"
}

test "a range includes both ends and cross-listings, and keeps to its subject" {
  expect select("CS300..CS499") == "CS300 CS499L MATH250"
  expect select("300..300") == "CS300 CSE300"
}

test "what follows except is left out" {
  expect select("CS101, 300..499 except tag lab, MATH250") == "CS101 CSE300"
}

test "a selection that's probably a typo is refused" {
  expect select("CS101, CS102") == "8: CS102 isn't in the catalog"
  expect select("tag labs") == "1: nothing in the catalog matches tag labs"
  expect select("CS499..CS300") == "1: nothing in the catalog matches CS499..CS300"
  expect select("CS300..MATH499") == "8: both ends of a range need the same subject, or none"
  expect select("CS300..CS499L") == "8: expected a range such as CS300..CS499 or 300..499"
  expect select("CS101,") == "7: expected a course code, a range, a tag or any"
}
