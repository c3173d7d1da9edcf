// Decides which options of each choice the checklist sets aside, and which it shows in full.
import ./assignment { Assignment, is_chosen, is_marked_truly }
import ./degree { Degree, Placement, RequirementId }

// Whether a course counts toward the requirement, or toward anything inside it.
pub spec fn has_a_course(degree: Degree, placements: [Placement], id: RequirementId) -> Bool {
  decreases id

  requirement = degree.requirements.get(id) else return false
  placements.any(placed => placed.pool == id)
    or any part in requirement.parts() { has_a_course(degree, placements, part) }
}

// Whether this group has `id` as a part, and has no need of one that isn't begun.
spec fn can_spare(
  degree: Degree,
  shown: Assignment,
  is_within_reach: [Bool],
  is_set_aside: [Bool],
  group_id: RequirementId,
  id: RequirementId,
) -> Bool {
  degree.requirements.get(group_id)?.demand is some(:lines(group) | :group(group))
    and group.parts.has(id)
    and (is_set_aside.get(group_id) == true
      or shown.is_met.get(group_id) == true
      or group.needed <= group.parts.count(part => {
        is_chosen(degree, part)
          or ((has_a_course(degree, shown.placements, part) or shown.is_met.get(part) == true)
            and is_within_reach.get(part) == true)
      }))
}

// A requirement is set aside only if it isn't chosen and has no course, and its group is set aside
// too, is met, or has enough other options. Those are chosen, or are within reach and met or under
// way.
pub spec fn spares_only_unused_options(
  degree: Degree,
  shown: Assignment,
  is_within_reach: [Bool],
  is_set_aside: [Bool],
) -> Bool {
  is_set_aside.size == degree.requirements.size and every id, is_aside in is_set_aside {
    if is_aside {
      not is_chosen(degree, id)
        and not has_a_course(degree, shown.placements, id)
        and any group_id in 0..degree.requirements.size {
          can_spare(degree, shown, is_within_reach, is_set_aside, group_id, id)
        }
    }
  }
}

// Setting aside never hides a course that counts, a chosen option, or something unmet that isn't
// inside a choice or a waiver.
pub proof fn nothing_needed_is_hidden(
  degree: Degree,
  shown: Assignment,
  is_within_reach: [Bool],
  is_set_aside: [Bool],
  id: RequirementId,
) {
  require is_marked_truly(degree, shown),
    spares_only_unused_options(degree, shown, is_within_reach, is_set_aside)
  require id < is_set_aside.size, is_set_aside[id]
  claim id != degree.root() and not degree.requirements[id].is_chosen()
  claim every placed in shown.placements { placed.pool != id }
  claim shown.is_met[id] or any group_id, requirement in degree.requirements {
    requirement.demand is :lines(group) | :group(group)
      and group.parts.has(id)
      and (is_set_aside[group_id] or requirement.is_waived() or group.needed < group.parts.size)
  }
}

// Returns, for each requirement, whether it's set aside or is inside an option that is. An option
// is set aside when nothing counts toward it, and its group is met or has enough others under way.
// Being under way only in `shown` isn't enough, or a longer option would hide the nearest one. Nor
// is being under way but out of reach, as an option can be where the search was cut off. A chosen
// option always counts as under way, and one that's waived counts as met.
pub fn set_aside(
  degree: Degree,
  closest: Assignment,
  shown: Assignment,
  is_within_reach: [Bool],
) -> List<Bool> {
  proved require every placed in closest.placements { shown.placements.has(placed) }
  claim spares_only_unused_options(degree, shown, is_within_reach, result)

  was_under_way = under_way(degree, closest.placements)
  is_under_way = under_way(degree, shown.placements)
  prove every id, was in was_under_way {
    if was { is_under_way[id] }
  } by {
    keeps_its_course(degree, closest.placements, shown.placements, id)
  }

  var is_set_aside = List.filled(degree.requirements.size, false)
  for id, requirement in reverse degree.requirements {
    :lines(group) | :group(group) = requirement.demand else continue
    pursued = group.parts.count(part => {
      degree.requirements[part].is_chosen()
        or ((was_under_way[part] or shown.is_met[part]) and is_within_reach[part])
    })

    has_enough = shown.is_met[id] or pursued >= group.needed
    if not is_set_aside[id] and not has_enough { continue }
    for part in group.parts {
      // The claim holds after each part, since setting one aside can only excuse more.
      invariant spares_only_unused_options(degree, shown, is_within_reach, is_set_aside)
      invariant has_enough or is_set_aside[id]

      if not is_under_way[part] and not degree.requirements[part].is_chosen() {
        is_set_aside[part] = true
      }
    }
  }

  is_set_aside
}

// Returns, for each requirement, whether one of the placements is in it or in anything inside it.
pub fn under_way(degree: Degree, placements: [Placement]) -> List<Bool> {
  claim result.size == degree.requirements.size
  claim every id, is_under_way in result { is_under_way == has_a_course(degree, placements, id) }

  var is_under_way = List<Bool>()
  for id, requirement in degree.requirements {
    has_own = placements.any(placed => placed.pool == id)
    is_under_way.push(has_own or requirement.parts().any(part => is_under_way[part]))
  }

  is_under_way
}

proof fn keeps_its_course(
  degree: Degree,
  fewer: [Placement],
  more: [Placement],
  id: RequirementId,
) {
  require every placed in fewer { more.has(placed) }
  claim if has_a_course(degree, fewer, id) { has_a_course(degree, more, id) }
  decreases id

  requirement = degree.requirements.get(id) else return
  prove every part in requirement.parts() {
    if has_a_course(degree, fewer, part) { has_a_course(degree, more, part) }
  } by {
    keeps_its_course(degree, fewer, more, part)
  }
}
