// Gives courses the places of one requirement, where a substitution lets some take any of several.
import ./catalog { CourseId }

// For each course, the accepted courses that it could count as, with itself first.
pub type Roles = Map<CourseId, List<CourseId>>

// `cast` has the course that fills each role. A course that could fill several switches to another
// of them, if that makes room for this one. Its own comes first, and no role is ever left again.
pub fn find_role(
  roles: Roles,
  course: CourseId,
  edit cast: Map<CourseId, CourseId>,
  edit tried: Set<CourseId>,
) -> Bool {
  for is_taken in [false, true] {
    for role in roles[course] {
      if cast.has(role) != is_taken or not tried.add(role) { continue }
      if not is_taken or find_role(roles, cast[role], edit cast, edit tried) {
        cast[role] = course
        return true
      }
    }
  }

  false
}
