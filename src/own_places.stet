// A course never stands in for another while its own place in that requirement is empty. The search
// ignores this rule, since moving such a course back costs nothing: the requirement keeps the same
// courses, and as many places are filled.
import ./assignment { empty_own_place }
import ./degree { Degree, Placement }

// Moves each such course to its own place, which may leave another course's place empty in turn.
pub fn restore(degree: Degree, take placements: List<Placement>) -> List<Placement> {
  var has_moved = true
  while has_moved {
    has_moved = false
    for at in 0..placements.size {
      course = placements[at].course
      pool = empty_own_place(degree, placements, placements[at]) else continue
      placements[at] = Placement { course, pool, counts_as: course }
      has_moved = true
    }
  }

  placements
}
