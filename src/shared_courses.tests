import ./audit
import ./samples { degree_of, plan_of }

fn limits_used(rules: Str) -> Text {
  degree = degree_of(`"X": all of A1, D1  "Y": 7 credits from A1, B1, D1`, rules)
  plan = plan_of(degree, "A1 D1")
  text(degree, plan, audit.run(degree, plan, 1_000).assignment)
}

test "each limit is shown with the courses that use it" {
  expect limits_used(`share "X" with "Y" up to 1 course`)
    == "  X with Y (1 of at most 1 course): D1\n"
  expect limits_used(`share within "Degree" up to 9 credits`)
    == "  Within Degree (7 of at most 9 credits): A1, D1\n"
  expect limits_used(`share "X" with "Y" up to 2 credits`)
    == "  X with Y (0 of at most 2 credits)\n"
  expect limits_used(`share "X" with "Y"`) == ""
}
