// Runs the search, checks its answer, and decides what may be said about the plan.
import ./additions { Additions }
import ./assignment {
  Assignment, has_no_free_course, has_no_spare_course, is_marked_truly, is_valid,
}
import ./choices { spares_only_unused_options }
import ./degree { Degree }
import ./free_courses
import ./leftovers
import ./plan { Plan }
import ./search { Search }
import ./shortfall { Scale }
import ./spare_courses

pub type Verdict = complete | incomplete | undecided

pub type Audit {
  pub readonly assignment: Assignment,    // the one that the whole report shows
  pub readonly is_set_aside: List<Bool>,  // for each requirement
  // for each requirement, or all true if reach is ignored
  pub readonly is_within_reach: List<Bool>,
  pub readonly verdict: Verdict,
  pub readonly additions: Additions?,  // only for an incomplete plan
}
  // A degree is called complete just when the assignment that goes with the verdict completes it.
  claim (@verdict is :complete) == @assignment.is_complete()

// The plan's own search gets this many tries, and the searches for additions share as many again.
pub fn run(degree: Degree, plan: Plan, tries: Size) -> Audit {
  claim is_valid(degree, plan, result.assignment.placements)
  claim is_marked_truly(degree, result.assignment)
  claim (result.verdict is :complete) == result.assignment.is_met[degree.root()]

  // A total lists only courses that it needs or that are applied, even behind a suggestion.
  claim has_no_spare_course(degree, result.assignment.placements)
  claim if result.additions is some(found) {
    every addition in found.helpful { has_no_spare_course(degree, addition.assignment.placements) }
  }

  // An unfinished search is never presented as the student's failure.
  claim if result.verdict is :incomplete {
    any Search.best returned found { found.is_finished }
  }

  // No requirement with an empty box asks for something that a passed course is free to give it.
  claim if result.verdict is :incomplete {
    every id, is_met in result.assignment.is_met {
      is_met
        or result.is_set_aside.get(id) == true
        or has_no_free_course(degree, plan, result.assignment.placements, id)
    }
  }

  // That excuses what's set aside, which can only be an option that's unused and not needed.
  claim spares_only_unused_options(
    degree, result.assignment, result.is_within_reach, result.is_set_aside,
  )

  scale = Scale.new(degree)
  var search = Search.new(degree, scale, plan.earned)
  found = search.best(tries)
  checked = assignment.check(degree, plan, found.placements else degree.applied)
    else panic("the search proposed an assignment that breaks the rules")
  verdict = verdict_on(checked.is_complete(), found.is_finished)
  is_within_reach = search.reach.of_each(degree, checked.placements)

  // Progress can only be told from the best assignment, which an unfinished search may not have.
  if verdict is not :incomplete {
    if not spare_courses.has_none(degree, checked) {
      panic("the search left a total with a spare course")
    }

    is_set_aside = choices.set_aside(degree, checked, checked, is_within_reach)
    return Audit { assignment: checked, is_set_aside, is_within_reach, verdict, additions: none }
  }

  helpful = additions.find(degree, plan, scale, checked, edit search, tries)

  // The report shows more than the search placed, though that's no closer to the degree.
  shown = assignment.check(degree, plan, leftovers.fill(degree, plan, checked, is_within_reach))
    else panic("filling the other options broke the rules")
  if shown.is_complete() {
    panic("a finished search missed a way to complete the degree")
  }

  if not spare_courses.has_none(degree, shown) { panic("a total was left with a spare course") }
  is_set_aside = choices.set_aside(degree, checked, shown, is_within_reach)
  if not free_courses.are_all_counted(degree, plan, shown, is_set_aside) {
    panic("a requirement was left without a course that's free")
  }

  Audit { assignment: shown, is_set_aside, is_within_reach, verdict, additions: helpful }
}

pub table verdict_on(is_complete: Bool, is_finished: Bool) -> Verdict {
  true  | _     => :complete
  false | true  => :incomplete
  false | false => :undecided
}
