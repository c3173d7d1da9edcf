// Writes one of the model's cases as files, for the real code to read.
import ./model { Case, Node, Share, course_count }

fn list_text(courses: [Int]) -> Text {
  if courses.size == course_count { "any" } else { courses.map(course => "C{course}").join(", ") }
}

fn Node.text(self) -> Text {
  ask = match @ask {
    :courses(count, from) => "{count} courses from {list_text(from)}"
    :credits(count, from) => "{count} credits from {list_text(from)}"
    :parts(count, parts) => "{count} of \{\n{parts.map(part => part.text()).join("")}}"
  }

  "\"R{@number}\": {ask}\n"
}

fn Share.text(self) -> Text {
  reach = match @reach {
    :between(a, b) => "\"R{a.number}\" with \"R{b.number}\""
    :everything(a) => "\"R{a.number}\" with everything"
    :inside(a) => "within \"R{a.number}\""
  }

  match @limit {
    :unlimited => "share {reach}\n"
    :most_courses(most) => "share {reach} up to {most} courses\n"
    :most_credits(most) => "share {reach} up to {most} credits\n"
  }
}

pub fn degree_text(case: Case) -> Text {
  var text = ""
  for course, credits in case.credits { text += "course C{course} {credits} \"Course {course}\"\n" }
  text += "degree {case.root.text()}"
  for share in case.shares { text += share.text() }
  for each in case.substitutes {
    text += "substitute C{each.course} for C{each.replaces} in \"R{each.inside.number}\"\n"
  }

  text
}

pub fn plan_text(case: Case) -> Text {
  (case.failed.map(course => "C{course} failed") + case.passed.map(course => "C{course}")).join(
    ", "
  )
}
