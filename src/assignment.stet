// Decides whether a way of placing courses obeys the rules, and which requirements it meets. The
// search only proposes: every report is made from an Assignment, and only `check` makes one.
import ./catalog { CourseId }
import ./degree { Degree, RequirementId }
import ./plan { Plan }

// One course, counted toward one pool.
pub data Placement { course: CourseId, pool: RequirementId }

// `amounts` and `is_met` have an item for each requirement.
pub type Assignment {
  pub readonly placements: List<Placement>,
  // the courses or credits in a pool, or a group's parts that are met
  pub readonly amounts: List<Int>,
  pub readonly is_met: List<Bool>,
}

// Each course is one that the student earns, and is in a pool that accepts it.
pub spec fn all_belong(degree: Degree, plan: Plan, placements: [Placement]) -> Bool {
  every placed in placements {
    plan.earned.has(placed.course)
      and placed.course < degree.catalog.courses.size
      and placed.pool < degree.requirements.size
      and degree.requirements[placed.pool].demand is :pool(pool)
      and pool.accepted.has(placed.course)
  }
}

// No course counts twice.
pub spec fn none_count_twice(placements: [Placement]) -> Bool {
  every i, later in placements {
    every earlier in placements[..i] { earlier.course != later.course }
  }
}

pub spec fn is_valid(degree: Degree, plan: Plan, placements: [Placement]) -> Bool {
  all_belong(degree, plan, placements) and none_count_twice(placements)
}

spec fn hundredths_of(degree: Degree, course: CourseId) -> Int {
  if degree.catalog.courses.get(course) is some(found) { found.credits.units } else { 0 }
}

// Whether the placements meet a requirement, given which of its parts they meet.
spec fn meets(degree: Degree, placements: [Placement], is_met: [Bool], id: RequirementId) -> Bool {
  match degree.requirements.get(id)?.demand {
    none => false
    some(:group(group)) => group.parts.count(part => is_met.get(part) == true) >= group.needed
    some(:pool(pool)) => match pool.need.unit {
      :courses => placements.count(placed => placed.pool == id) >= pool.need.size
      :credits => pool.need.size <= placements.sum(placed => if placed.pool == id {
        hundredths_of(degree, placed.course)
      } else {
        0
      })
    }
  }
}

// A requirement is marked if the placements meet it, and only then.
pub spec fn is_marked_truly(degree: Degree, assignment: Assignment) -> Bool {
  assignment.is_met.size == degree.requirements.size and every id, is_met in assignment.is_met {
    is_met == meets(degree, assignment.placements, assignment.is_met, id)
  }
}

// Returns none if the placements break a rule.
pub fn check(degree: Degree, plan: Plan, placements: [Placement]) -> Assignment? {
  claim (result is not none) == is_valid(degree, plan, placements)
  claim if result is some(checked) {
    checked.placements == placements and is_marked_truly(degree, checked)
  }

  if not placements.all(placed => belongs(degree, plan, placed)) { return none }
  if not are_compatible(placements) { return none }
  tally(degree, placements)
}

fn belongs(degree: Degree, plan: Plan, placed: Placement) -> Bool {
  plan.earned.has(placed.course)
    and placed.course < degree.catalog.courses.size
    and placed.pool < degree.requirements.size
    and degree.requirements[placed.pool].demand is :pool(pool)
    and pool.accepted.has(placed.course)
}

fn are_compatible(placements: [Placement]) -> Bool {
  for i, later in placements {
    if not placements[..i].all(earlier => earlier.course != later.course) { return false }
  }

  true
}

fn tally(degree: Degree, placements: [Placement]) -> Assignment {
  var amounts = List<Int>(), is_met = List<Bool>()
  for id, requirement in degree.requirements {
    amount = match requirement.demand {
      :group(group) => group.parts.count(part => is_met[part])
      :pool(pool) => placements.sum(placed => {
        if placed.pool == id { pool.need.unit.worth(degree.course(placed.course)) } else { 0 }
      })
    }

    amounts.push(amount)
    is_met.push(amount >= requirement.need())
  }

  Assignment { placements: copy placements, amounts, is_met }
}

pub fn Assignment.is_complete(self) -> Bool { @is_met.last() == true }
