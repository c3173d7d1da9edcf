import ./assignment { pools_of }
import ./samples { degree_of, placements_of, plan_of }

const parts = `"X": 2 courses from any  "Y": 2 courses from any  "Z": 2 courses from any`

fn ledger_for(degree: Degree, placements: [Placement]) -> Ledger {
  Ledger.new(degree, plan_of(degree, "A1 D1 Z1").earned, placements)
}

fn terms_for(rules: Str, placed: Str, next: Str) -> Terms {
  degree = degree_of(parts, rules)
  placements = placements_of(degree, placed)
  Placement { course, pool, .. } = placements_of(degree, next)[0]
  ledger_for(degree, placements).terms(degree, course, pools_of(placements, course), pool)
}

test "a second pool needs a sharing rule, and room in its limit" {
  expect terms_for("", "D1:Y", "A1:X") == :free
  expect terms_for("", "A1:Y", "A1:X") == :refused
  expect terms_for(`share "X" with "Y"`, "A1:Y", "A1:X") == :free
  expect terms_for(`share "X" with "Y" up to 7 credits`, "D1:X D1:Y A1:Y", "A1:X") == :charged
  expect terms_for(`share "X" with "Y" up to 6 credits`, "D1:X D1:Y A1:Y", "A1:X") == :refused
}

test "a course is charged to a limit just once, and even if it has no credits" {
  expect terms_for(`share within "Degree" up to 1 course`, "A1:X A1:Y", "A1:Z") == :free
  expect terms_for(`share within "Degree" up to 0 credits`, "Z1:X", "Z1:Y") == :charged
}

test "adding and removing a course at a time agrees with adding up the whole assignment" {
  degree =
    degree_of(parts, `share within "Degree" up to 9 credits  share "X" with "Z" up to 3 courses`)
  placements = placements_of(degree, "A1:X D1:Y A1:Y Z1:Z D1:Z A1:Z Z1:X")
  for at, placed in placements {
    holders = pools_of(placements[..at], placed.course)
    var ledger = ledger_for(degree, placements[..at])
    ledger.add(degree, placed.course, holders, placed.pool)
    expect ledger == ledger_for(degree, placements[..at + 1])
    ledger.remove(degree, placed.course, holders, placed.pool)
    expect ledger == ledger_for(degree, placements[..at])
  }
}
