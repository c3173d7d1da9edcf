// Works out what a student's `choose` decisions rule out, and what the degree is without them.
import ./choices { has_a_course }
import ./degree { Degree, Requirement }

pub fn has_choose(degree: Degree) -> Bool { degree.decisions.any(each => each is :choose(_)) }

spec fn has_waiver(requirement: Requirement) -> Bool {
  requirement.standing is :waived | :waived_but_ruled_out
}

// Whether two requirements ask for the same, with the same waivers and substitutions.
spec fn asks_the_same(a: Requirement, b: Requirement) -> Bool {
  a.name == b.name
    and a.line_of == b.line_of
    and identical(a.demand, b.demand)
    and has_waiver(a) == has_waiver(b)
}

// Whether `other` has the degree's rules and all its decisions, except that an option stays chosen
// just if a course is applied inside it.
pub spec fn keeps_other_decisions(degree: Degree, other: Degree) -> Bool {
  identical(other.catalog, degree.catalog)
    and identical(other.sharing, degree.sharing)
    and other.applied == degree.applied
    and other.requirements.size == degree.requirements.size
    and every id, requirement in degree.requirements {
      asks_the_same(other.requirements[id], requirement)
        and (other.requirements[id].standing is :chosen)
          == (requirement.standing is :chosen and has_a_course(degree, degree.applied, id))
    }
}

// Returns the degree that the same file would give without its `choose` decisions.
pub fn without_choose(degree: Degree) -> Degree {
  claim keeps_other_decisions(degree, result)

  has_applied_course = choices.under_way(degree, degree.applied)
  var requirements = copy degree.requirements
  for id in 0..requirements.size {
    requirements[id].standing = match requirements[id].standing {
      :chosen if has_applied_course[id] => :chosen
      :waived | :waived_but_ruled_out => :waived
      :usual | :chosen | :ruled_out => :usual
    }
  }

  rule_out_other_options(edit requirements)
  Degree {
    ..degree,
    requirements,
    decisions: degree.decisions.filter(each => each is not :choose(_)),
  }
}

// Rules out every option whose choice has no places left, with all that's inside it.
pub fn rule_out_other_options(edit requirements: List<Requirement>) {
  claim requirements.size == old requirements.size
  claim every id, requirement in requirements {
    asks_the_same(requirement, (old requirements)[id])
      and requirement.is_chosen() == (old requirements)[id].is_chosen()
  }

  for id in reverse 0..requirements.size {
    :lines(group) | :group(group) = copy requirements[id].demand else continue
    if not requirements[id].is_ruled_out() and group.places_left(requirements) > 0 { continue }

    for part in group.parts {
      requirements[part].standing = match requirements[part].standing {
        :chosen => :chosen
        :usual | :ruled_out => :ruled_out
        :waived | :waived_but_ruled_out => :waived_but_ruled_out
      }
    }
  }
}
