// Tells whether a course is free to count in one more pool, without checking the whole assignment
// again. Here `used` is what `assignment.limits_used` returns.
import ./assignment {
  Assignment, adds_nothing, all_belong, has_no_free_course, is_valid, keeps_applied_courses,
  limits_used, pools_of, total_use, use_of,
}
import ./catalog { CourseId }
import ./degree { Degree, Placement, RequirementId, Sharing }
import ./plan { Plan }

// Returns whether the sharing rules let a course that counts in `holders` count in one more pool.
pub fn may_also_count(
  degree: Degree,
  used: [Int],
  course: CourseId,
  holders: [RequirementId],
  id: RequirementId,
) -> Bool {
  if not holders.all(holder => degree.allows_sharing(holder, id)) { return false }
  for index, rule in degree.sharing {
    limit = rule.limit else continue
    if used[index] + rule.charge(degree.course(course), holders, id) > limit.size { return false }
  }

  true
}

// Returns false if a course is free for a requirement that isn't met or set aside.
pub fn are_all_counted(
  degree: Degree,
  plan: Plan,
  shown: Assignment,
  is_set_aside: [Bool],
) -> Bool {
  proved require keeps_applied_courses(degree, shown.placements)
  claim if result {
    every id, is_met in shown.is_met {
      is_met
        or is_set_aside.get(id) == true
        or has_no_free_course(degree, plan, shown.placements, id)
    }
  }

  used = limits_used(degree, plan, shown.placements)
  for id, is_met in shown.is_met {
    if is_met or is_set_aside[id] { continue }
    if plan.earned.any(course => is_free(degree, plan, shown.placements, used, course, id)) {
      return false
    }
  }

  true
}

fn is_free(
  degree: Degree,
  plan: Plan,
  placements: [Placement],
  used: [Int],
  course: CourseId,
  id: RequirementId,
) -> Bool {
  proved require keeps_applied_courses(degree, placements)
  proved require used.size == degree.sharing.size,
    every index, rule in degree.sharing { used[index] == total_use(degree, plan, rule, placements) }

  claim every extra: Placement {
    if extra.course == course
        and extra.pool == id
        and is_valid(degree, plan, placements + [extra]) {
      result or adds_nothing(degree, extra)
    }
  } by {
    room_is_needed(degree, plan, placements, extra)
  }

  :pool(pool) = degree.requirements[id].demand else return false
  pool.need.unit.worth(degree.course(course)) > 0
    and pool.roles_for(course).any(role => {
      not placements.any(placed => placed.pool == id and placed.counts_as == role)
    })
    and may_also_count(degree, used, course, pools_of(placements, course), id)
}

// What `is_free` tests is true of every placement that could be added.
proof fn room_is_needed(degree: Degree, plan: Plan, placements: [Placement], extra: Placement) {
  require is_valid(degree, plan, placements + [extra])
  claim all_belong(degree, plan, [extra])
  claim every placed in placements {
    (placed.pool != extra.pool or placed.counts_as != extra.counts_as)
      and (placed.course != extra.course or degree.allows_sharing(placed.pool, extra.pool))
  }

  claim every rule in degree.sharing {
    if rule.limit is some(limit) {
      limit.size
        >= total_use(degree, plan, rule, placements)
          + rule.charge(degree.course(extra.course), pools_of(placements, extra.course), extra.pool)
    }
  } by {
    is_charged_truly(degree, plan, rule, placements, extra)
  }
}

// One more placement uses at least as much of a limit as it's charged.
proof fn is_charged_truly(
  degree: Degree,
  plan: Plan,
  rule: Sharing,
  placements: [Placement],
  extra: Placement,
) {
  require plan.earned.has(extra.course), extra.course < degree.catalog.courses.size
  claim total_use(degree, plan, rule, placements + [extra])
    >= total_use(degree, plan, rule, placements)
      + rule.charge(degree.course(extra.course), pools_of(placements, extra.course), extra.pool)

  at = plan.earned.find(extra.course) else return
  sum_differs_at(
    plan.earned,
    at,
    course => use_of(degree, rule, placements + [extra], course),
    course => use_of(degree, rule, placements, course),
  )
}
