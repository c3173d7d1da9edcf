// Checks that no requirement with an empty box could have had one of the passed courses.
import ./assignment {
  Assignment, adds_nothing, all_belong, has_no_free_course, is_valid, keeps_applied_courses,
  pools_of, total_use, use_of,
}
import ./catalog { CourseId }
import ./degree { Degree, Placement, RequirementId, Sharing }
import ./ledger { Ledger, charge }
import ./plan { Plan }

// Returns false if a course is free for a requirement that isn't met or set aside.
pub fn are_all_counted(
  degree: Degree,
  plan: Plan,
  shown: Assignment,
  is_set_aside: [Bool],
) -> Bool {
  proved require keeps_applied_courses(degree, shown.placements)
  claim if result {
    every id, is_met in shown.is_met {
      is_met
        or is_set_aside.get(id) == true
        or has_no_free_course(degree, plan, shown.placements, id)
    }
  }

  ledger = Ledger.new(degree, plan.earned, shown.placements)
  for id, is_met in shown.is_met {
    if is_met or is_set_aside[id] { continue }
    if plan.earned.any(course => is_free(degree, plan, shown.placements, ledger, course, id)) {
      return false
    }
  }

  true
}

fn is_free(
  degree: Degree,
  plan: Plan,
  placements: [Placement],
  ledger: Ledger,
  course: CourseId,
  id: RequirementId,
) -> Bool {
  proved require keeps_applied_courses(degree, placements)
  proved require ledger.used.size == degree.sharing.size,
    every index, rule in degree.sharing {
      ledger.used[index] == total_use(degree, plan, rule, placements)
    }

  claim every extra: Placement {
    if extra.course == course
        and extra.pool == id
        and is_valid(degree, plan, placements + [extra]) {
      result or adds_nothing(degree, extra)
    }
  } by {
    room_is_needed(degree, plan, placements, extra)
  }

  :pool(pool) = degree.requirements[id].demand else return false
  pool.need.unit.worth(degree.course(course)) > 0
    and pool.roles_for(course).any(role => {
      not placements.any(placed => placed.pool == id and placed.counts_as == role)
    })
    and ledger.terms(degree, course, pools_of(placements, course), id) is not :refused
}

// What the ledger charges to the rule's limit for one more placement.
spec fn charge_for(
  degree: Degree,
  rule: Sharing,
  placements: [Placement],
  extra: Placement,
) -> Int {
  holders = pools_of(placements, extra.course)
  charge(rule, degree.course(extra.course), holders, extra.pool) else 0
}

// What `is_free` tests is true of every placement that could be added.
proof fn room_is_needed(degree: Degree, plan: Plan, placements: [Placement], extra: Placement) {
  require is_valid(degree, plan, placements + [extra])
  claim all_belong(degree, plan, [extra])
  claim every placed in placements {
    (placed.pool != extra.pool or placed.counts_as != extra.counts_as)
      and (placed.course != extra.course or degree.allows_sharing(placed.pool, extra.pool))
  }

  claim every rule in degree.sharing {
    if rule.limit is some(limit) {
      limit.size
        >= total_use(degree, plan, rule, placements) + charge_for(degree, rule, placements, extra)
    }
  } by {
    is_charged_truly(degree, plan, rule, placements, extra)
  }
}

// One more placement uses at least as much of a limit as it's charged.
proof fn is_charged_truly(
  degree: Degree,
  plan: Plan,
  rule: Sharing,
  placements: [Placement],
  extra: Placement,
) {
  require plan.earned.has(extra.course), extra.course < degree.catalog.courses.size
  claim total_use(degree, plan, rule, placements + [extra])
    >= total_use(degree, plan, rule, placements) + charge_for(degree, rule, placements, extra)

  at = plan.earned.find(extra.course) else return
  sum_differs_at(
    plan.earned,
    at,
    course => use_of(degree, rule, placements + [extra], course),
    course => use_of(degree, rule, placements, course),
  )
}
