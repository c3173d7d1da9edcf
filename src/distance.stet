// Measures how far an assignment is from the degree, so that two can be compared. The distance is
// the number of courses still to take by the shortest way that's within reach, where missing
// credits count as a fraction of the largest course that could supply them.
import ./assignment { Assignment }
import ./degree { Degree, Pool, RequirementId }
import ./reach { Reach }

// The weight of one missing course. Without the difference between these, a course could be spent
// on free electives to gain a credit, or a student be told to take a course that's in the plan.
table Urgency   | weight: Int {
  required      | 10_000
  ordinary      | 100
  free_elective | 1
}

// This keeps every distance from overflowing, and most course sizes divide it.
const max_points = 720_720_000

// For each requirement, the points for one missing unit. That's above 0 for a pool and for a choice
// of lines, and 0 for anything else.
pub type Scale { pub readonly weights: List<Int> }

pub fn Scale.new(degree: Degree) -> Scale {
  var weights = List.filled(degree.requirements.size, 0)
  var is_optional = List.filled(degree.requirements.size, false)
  points = points_for_a_course(degree)
  for id, requirement in reverse degree.requirements {
    for part in requirement.parts() {
      is_optional[part] =
        is_optional[id] or (requirement.is_choice() and not degree.requirements[part].is_chosen())
    }

    weights[id] = match requirement.demand {
      :pool(pool) =>
        (urgency(pool, is_optional[id]).weight * points).ceil_div(largest(degree, pool))
      // The search counts the lines that are missing, and each is an option of one course.
      :lines(_) if requirement.is_choice() => Urgency.ordinary.weight * points
      :lines(_) | :group(_) => 0
    }
  }

  Scale { weights }
}

// Returns a number that every pool's largest course divides, since a weight that's rounded makes
// one of two equal distances look like progress. Only a degree with many odd sizes needs
// `max_points`.
fn points_for_a_course(degree: Degree) -> Int {
  var points = 1
  for requirement in degree.requirements {
    :pool(pool) = requirement.demand else continue
    size = largest(degree, pool)
    points = points / points.gcd(size) * size
    if points > max_points { return max_points }
  }

  points
}

// The options of a choice are compared with each other, so they have to be on one scale.
fn urgency(pool: Pool, is_optional: Bool) -> Urgency {
  if is_optional { return :ordinary }
  if pool.accepted.size == 1 {
    :required
  } else if pool.is_open {
    :free_elective
  } else {
    :ordinary
  }
}

fn largest(degree: Degree, pool: Pool) -> Int {
  pool.accepted.map(course => pool.need.unit.worth(degree.course(course))).max()
    else panic("a pool that accepts nothing is refused when it's read")
}

// Returns the points that are still missing, which is 0 just when the degree is complete, or none
// if the assignment leaves the degree out of reach.
pub fn Scale.distance(self, degree: Degree, reach: Reach, assignment: Assignment) -> Int? {
  is_within_reach = reach.of_each(degree, assignment.placements)
  if not is_within_reach[degree.root()] { return none }
  @distance_of(degree, assignment, is_within_reach, degree.root())
}

fn Scale.distance_of(
  self,
  degree: Degree,
  assignment: Assignment,
  is_within_reach: [Bool],
  id: RequirementId,
) -> Int {
  if degree.requirements[id].is_waived() { return 0 }
  match degree.requirements[id].demand {
    :pool(pool) => max(pool.need.size - assignment.amounts[id], 0) * @weights[id]
    :lines(group) | :group(group) => {
      var chosen = 0, others = List<Int>()
      for part in group.parts {
        if not is_within_reach[part] { continue }
        distance = @distance_of(degree, assignment, is_within_reach, part)
        if degree.requirements[part].is_chosen() {
          chosen += distance
        } else {
          others.push(distance)
        }
      }

      chosen + others.sorted()[..group.places_left(degree.requirements)].sum()
    }
  }
}
