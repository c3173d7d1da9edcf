import random
import ./decided_cases
import ./decision_list
import ./samples { degree_for, degree_of, nested_choices, plan_of }

// Returns the decisions as a report lists them, or the place and message of the first mistake.
fn outcome(text: Str, rules: Str = "") -> Text {
  degree = degree_of(nested_choices, rules)
  plan = plan_of(degree, "A1, B1, C1 failed, D1")
  parsed = parse(text, degree, plan) catch e { return "{e.line}:{e.column}: {e.message}" }
  parsed.decisions.map(decision => decision_list.wording(parsed, decision)).join("; ")
}

test "a file may have comments, any line ends, and no decisions" {
  expect outcome(each("", "# none yet\n")) == ""
  expect outcome("substitute d1 # approved\r for a1\r\nsubstitute E1 for B1 in \"Core\"")
    == `substitute D1 for A1; substitute E1 for B1 in "Core"`
}

test "a degree's other rules aren't decisions" {
  expect outcome(`share within "Core"`) == "1:1: expected choose, waive, apply or substitute"
}

test "a substitution is refused as in a degree, or if it's made twice" {
  expect outcome("substitute Q1 for A1") == "1:12: Q1 isn't in the catalog"
  expect outcome(`substitute D1 for A1 in "Q"`) == `1:25: there's no requirement named "Q"`
  expect outcome(`substitute D1 for A1 in "Total"`)
    == "1:12: this has no effect, since it only applies where A1 is listed"
  expect outcome("substitute D1 for A1\nsubstitute d1 for A1")
    == "2:1: this decision has already been made"
}

test "a waived amount is listed as a report writes amounts" {
  expect outcome(`waive 1 courses in "Count"  waive 5.50 credit in "Total"`)
    == `waive 1 course in "Count"; waive 5.5 credits in "Total"`
}

test "a waived amount is in its requirement's unit, and is more than nothing and less than all" {
  expect outcome(`waive 1 course in "Total"`) == `1:19: "Total" asks for credits, not courses`
  expect outcome(`waive 1 credit in "Count"`) == `1:19: "Count" asks for courses, not credits`
  expect outcome("waive {each("0", "6", "6.01")} credits in \"Total\"")
    == "1:7: expected more than nothing, and less than 6 credits"
  expect outcome(`waive 0.5 courses in "Count"`)
    == "1:7: expected a whole number of a sensible size"
  expect outcome(`waive 1 course in "Core"`)
    == `1:19: "Core" isn't written as N courses from or N credits from`
}

test "only one waiver may lower a requirement" {
  expect outcome("waive 1 credit in \"Total\"\nwaive 2 credits in \"Total\"")
    == `2:1: another waiver already lowers "Total"`
}

test "any requirement but the whole degree may be waived, and so may a line of a list" {
  expect outcome(`waive "X"  waive a1 in "Core"  waive B1 in "Core"  waive D1 in "Lines"`)
    == `waive "X"; waive A1 in "Core"; waive B1 in "Core"; waive D1 in "Lines"`
  expect outcome(`waive "Degree"`) == `1:7: "Degree" is the whole degree`
  expect outcome(`waive C1 in "Core"`) == `1:13: "Core" has no line for C1`
  name = each("Count", "One", "Y")
  expect outcome("waive C1 in \"{name}\"")
    == "1:13: \"{name}\" isn't written as all of A, B or 2 of A, B, C"
  expect outcome("waive") == "1:6: expected a name in double quotes, an amount or a course code"
}

test "only a substitution may be inside something that's waived, whichever comes first" {
  inner = each(`waive "Lines"`, `waive C1 in "Lines"`)
  expect outcome("waive \"Y\"\n{inner}") == `2:1: "Lines" is waived, or is inside something that is`
  expect outcome("{inner}\nwaive \"Y\"") == `2:1: an earlier decision is on or inside "Y"`
  expect outcome(`waive "Y"  substitute E1 for C1 in "Y"`)
    == `waive "Y"; substitute E1 for C1 in "Y"`
}

test "only an option may be chosen" {
  expect outcome(`choose "Y"  choose "Lines"  choose "Z"`)
    == `choose "Y"; choose "Lines"; choose "Z"`
  name = each("Degree", "Core", "Count")
  expect outcome("choose \"{name}\"") == "1:8: \"{name}\" isn't an option of a choice"
}

test "a choice has only so many places, and choosing inside an option takes one" {
  expect outcome("choose \"X\"\nchoose \"Z\"\nchoose \"Lines\"\nchoose \"Y\"")
    == `3:1: this chooses more options than "Track" needs`
  expect outcome(`waive "X"  waive "Total"  choose "Z"  choose "Lines"`).starts_with("waive")
  expect outcome("choose \"Z\"\nwaive \"Z\"") == `2:1: an earlier decision is on or inside "Z"`
}

test "a course that's passed may be applied to a count or a total, which chooses its options" {
  expect outcome(`apply b1 to "Count"  choose "X"`) == `apply B1 to "Count"; choose "X"`
  expect outcome(`apply C1 to "Count"`) == "1:7: the plan doesn't pass C1"
  expect outcome("choose \"Lines\"\napply A1 to \"Total\"")
    == `2:1: this chooses more options than "Y" needs`
  name = each("One", "Core", "X")
  expect outcome("apply A1 to \"{name}\"")
    == "1:13: \"{name}\" isn't written as N courses from or N credits from"
}

test "applied courses count twice only as the sharing rules and their limits allow" {
  text = """
    apply A1 to "Count"
    apply D1 to "Total"
    apply A1 to "Total"
    apply D1 to "Count"
    """
  problem = "the sharing rules and their limits don't let"
  expect outcome(text) == "3:1: {problem} A1 count here as well as in \"Count\""
  expect outcome(text, `share "X" with "Y" up to 6 credits`)
    == "4:1: {problem} D1 count here as well as in \"Total\""
  expect outcome(text, `share "X" with "Y" up to 7 credits`) == text.replace("\n", "; ")
}

// Draws decisions until one has to be refused, and then some more, which mustn't be blamed.
fn expect_refusal_like_model(seed: Int) {
  var rng = random.new(seed), case = decided_cases.random_case(seed), expected: Int? = none
  for _ in 0..4 {
    decision = decided_cases.any_decision(edit rng, case)
    if expected is none and not case.can_keep(decision) { expected = case.decisions.size + 1 }
    case.decisions.push(decision)
  }

  _ = degree_for(case) catch e {
    expect e.line == expected
    return
  }

  expect expected is none
}

test "the first line that the model can't keep is the one that's refused" {
  for seed in 0..3_000 { expect_refusal_like_model(seed) }
}
