import ./samples { degree_of, plan_of }

fn outline(parts: Str, plan_text: Str) -> Text {
  degree = degree_of(parts)
  lines = steps_for(degree, plan_of(degree, plan_text).earned).map(step => match step {
    :pick(part, _, _) => "pick {degree.requirements[part].name}"
    :place(offer) => {
      placed = offer.placement
      "{degree.course(placed.course).code}:{degree.requirements[placed.pool].name}"
    }
    :hold(pools) => "hold {degree.names(pools).join(" ")}"
    :close(id) => "close {degree.requirements[id].name}"
  })

  lines.join(", ")
}

test "a course is offered to its narrowest pool first, and small pools close early" {
  expect outline(`"X": 2 courses from any  "Y": B1`, "A1 B1")
    == "pick Y, pick X, close Degree, B1:Y, close Y, B1:X, A1:X, close X"
}

test "a requirement that no course fits is dealt with as soon as its group is picked" {
  expect outline(`"G": 1 of { "X": A1  "Y": B1 }  "Z": C1`, "A1")
    == "pick Z, close Z, pick G, close Degree, pick Y, close Y, pick X, close G, A1:X, close X"
}

test "a choice of lines is one goal, so none of its lines is picked" {
  expect outline(`"X": 2 of A1, B1, C1, D1`, "C1 A1") == "pick X, close Degree, C1:X, A1:X, close X"
}

test "a choice of lines is as narrow as a count of the same courses" {
  wording = each("of", "courses from")
  expect outline("\"X\": 1 {wording} A1, B1, C1  \"Y\": 1 course from A1, D1", "A1")
    == "pick Y, pick X, close Degree, A1:Y, close Y, A1:X, close X"
}

test "a course with no credits isn't offered to a credit total" {
  expect outline(`"X": 3 credits from any`, "Z1") == "pick X, close Degree, close X"
}
