// Decides which options of each choice the checklist sets aside, and which it shows in full.
import ./assignment { Assignment }
import ./degree { Degree, RequirementId }

// Returns, for each requirement, whether it's set aside or is inside an option that is. An option
// is set aside when nothing counts toward it, and its group is met or has enough others under way.
// Being under way only in `shown` isn't enough, or a longer option would hide the nearest one.
pub fn set_aside(degree: Degree, closest: Assignment, shown: Assignment) -> List<Bool> {
  var is_set_aside = List.filled(degree.requirements.size, false)
  for id, requirement in reverse degree.requirements {
    :group(group) = requirement.demand else continue
    has_enough = shown.is_met[id]
      or group.parts.count(part => is_under_way(degree, closest, part)) >= group.needed
    for part in group.parts {
      is_set_aside[part] =
        is_set_aside[id] or (has_enough and not is_under_way(degree, shown, part))
    }
  }

  is_set_aside
}

fn is_under_way(degree: Degree, assignment: Assignment, id: RequirementId) -> Bool {
  assignment.amounts[id] > 0
    or degree.requirements[id].parts().any(part => is_under_way(degree, assignment, part))
}
