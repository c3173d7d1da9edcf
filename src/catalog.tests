fn parse(text: Str) -> Catalog {
  var input = tokens.new(text)
  Catalog.read(edit input)
}

fn problem_in(text: Str) -> Text {
  _ = parse(text) catch e { return "{e.line}:{e.column}: {e.message}" }
  "no problem"
}

test "a course has codes, credits, a title and tags" {
  catalog = parse("""
    # Comments and the case of codes and tags don't matter.
    course cs101l 0.5 "Lab #1"
    course CS250/MATH250 3 "Discrete Mathematics" tags Proofs, writing
    """)
  [lab, discrete] = catalog.courses else panic("there are two courses")
  expect lab.codes == [Code { text: "CS101L", subject: "CS", number: 101, suffix: "L" }]
  expect lab.credits == 0.5 and lab.title == "Lab #1" and lab.tags.is_empty()
  expect discrete.code == "CS250" and discrete.tags == ["proofs", "writing"]
}

test "a cross-listed course is one course under either code" {
  catalog = parse(`course CS101 4 "Intro"  course CS250/MATH250 3 "Discrete"`)
  expect catalog.find("CS250") == 1 and catalog.find("math250") == 1
  expect catalog.find("MATH101") is none
}

test "a mistake in the catalog is pointed at" {
  expect problem_in(`course CS 101 4 "A"`)
    == "1:8: expected a course code in one word, such as CS101"
  expect problem_in(`course 101 4 "A"`) == "1:8: expected a course code in one word, such as CS101"
  expect problem_in("course A1 4 \"A\"\ncourse B1/a1 4 \"B\"")
    == "2:11: A1 is already in the catalog"
  expect problem_in(`course A1 "A"`) == "1:11: expected the course's credits"
  expect problem_in(`course A1 4 Intro`) == "1:13: expected the course's title in double quotes"
  expect problem_in(`course A1 4 " "`) == "1:13: expected the course's title between the quotes"
  expect problem_in("course A1 4 \"A\n\"") == "1:15: expected a closing double quote"
  expect problem_in("course A1 4 \"A\u{1b}[2J\"") == "1:15: expected a closing double quote"
}

test "credits out of range are refused, and never rounded" {
  credits = each("1.005", "10000.01", "99999999999999999999", "1.2.3")
  expect problem_in("course A1 {credits} \"A\"")
    == "1:11: credits go from 0 to 10,000, with at most two decimal places"
}
