// A total takes courses until it's met, and a large one can leave an earlier one spare. The search
// ignores this, since letting such a course go costs nothing: the total is still met.
import ./assignment { Assignment, has_no_spare_course, is_marked_truly }
import ./degree { Degree, Placement }
import ./own_places

// Drops each course that its total is met without, beginning with the last. Then any course that
// stands in for another while its own place is empty goes back there.
pub fn let_go(degree: Degree, take placements: List<Placement>) -> List<Placement> {
  var amounts = List.filled(degree.requirements.size, 0)
  for placed in placements { amounts[placed.pool] += degree.worth_of(placed) }
  for at in reverse 0..placements.size {
    placed = placements[at]
    if not is_spare(degree, amounts, placed) { continue }
    amounts[placed.pool] -= degree.worth_of(placed)
    placements.remove(at)
  }

  own_places.restore(degree, placements)
}

// Returns whether every course is needed where it is, or is applied there.
pub fn has_none(degree: Degree, checked: Assignment) -> Bool {
  proved require is_marked_truly(degree, checked)
  proved require every placed in checked.placements {
    degree.requirements.get(placed.pool)?.standing is some(:usual | :chosen)
  }

  claim result == has_no_spare_course(degree, checked.placements)

  not checked.placements.any(placed => is_spare(degree, checked.amounts, placed))
}

fn is_spare(degree: Degree, amounts: [Int], placed: Placement) -> Bool {
  amounts[placed.pool] - degree.worth_of(placed) >= degree.pool(placed.pool).need.size
    and not degree.applied.has(placed)
}
