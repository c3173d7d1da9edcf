// Runs the search, checks its answer, and decides what may be said about the plan.
import ./assignment {
  Assignment, has_no_free_course, has_no_spare_course, is_marked_truly, is_valid,
}
import ./choices { spares_only_unused_options }
import ./degree { Degree }
import ./free_courses
import ./longer_options
import ./plan { Plan }
import ./proposals
import ./search { Found, Search }
import ./suggestions { Suggestions }

pub type Verdict = complete | incomplete | undecided

pub type Audit {
  // The nearest to the degree that the search found.
  pub readonly closest: Assignment,
  // The one that the whole report shows. For an incomplete plan it has the longer options filled in
  // too, and otherwise it's the closest.
  pub readonly shown: Assignment,
  pub readonly is_set_aside: List<Bool>,  // for each requirement
  // for each requirement, or all true if reach is ignored
  pub readonly is_within_reach: List<Bool>,
  pub readonly verdict: Verdict,
  pub readonly suggestions: Suggestions?,  // only for an incomplete plan
}
  // A degree is called complete just when the assignment that goes with the verdict completes it.
  claim (@verdict is :complete) == @shown.is_complete()

// The plan's own search gets this many tries, and the searches for suggestions share as many again.
pub fn run(degree: Degree, plan: Plan, tries: Size) -> Audit {
  claim is_valid(degree, plan, result.shown.placements)
  claim is_marked_truly(degree, result.shown)
  claim (result.verdict is :complete) == result.shown.is_met[degree.root()]

  // A total lists only courses that it needs or that are applied, even behind a suggestion.
  claim has_no_spare_course(degree, result.shown.placements)
  claim if result.suggestions is some(found) {
    every suggestion in found.helpful {
      has_no_spare_course(degree, suggestion.assignment.placements)
    }
  }

  // An unfinished search is never presented as the student's failure.
  claim if result.verdict is :incomplete {
    any Search.best returned found { found.is_finished }
  }

  // No requirement with an empty box asks for something that a passed course is free to give it.
  claim if result.verdict is :incomplete {
    every id, is_met in result.shown.is_met {
      is_met
        or result.is_set_aside.get(id) == true
        or has_no_free_course(degree, plan, result.shown.placements, id)
    }
  }

  // That excuses what's set aside, which can only be an option that's unused and not needed.
  claim spares_only_unused_options(
    degree, result.shown, result.is_within_reach, result.is_set_aside,
  )

  var search = Search.new(degree, plan.earned)
  (closest, verdict) = judge(degree, plan, search.best(tries))
  is_within_reach = search.reach.of_each(degree, closest.placements)

  // Progress can only be told from the closest assignment, which an unfinished search may not have.
  var shown = closest, helpful: Suggestions? = none
  if verdict is :incomplete {
    helpful = suggestions.find(degree, plan, closest, edit search, tries)
    shown = with_longer_options(degree, plan, closest, is_within_reach)
  }

  is_set_aside = choices.set_aside(degree, closest, shown, is_within_reach)
  if verdict is :incomplete
      and not free_courses.are_all_counted(degree, plan, shown, is_set_aside) {
    panic("a requirement was left without a course that's free")
  }

  Audit { closest, shown, is_set_aside, is_within_reach, verdict, suggestions: helpful }
}

// Checks what a search found, and says what that shows. If it found nothing, only the applied
// courses are placed.
pub fn judge(degree: Degree, plan: Plan, found: Found) -> (Assignment, Verdict) {
  checked = proposals.accept(degree, plan, found.placements else degree.applied)
  verdict = verdict_on(checked.is_complete(), found.is_finished)
  (checked, verdict)
}

table verdict_on(is_complete: Bool, is_finished: Bool) -> Verdict {
  true  | _     => :complete
  false | true  => :incomplete
  false | false => :undecided
}

// The report on an incomplete plan shows more than the search placed, though that's no closer.
fn with_longer_options(
  degree: Degree,
  plan: Plan,
  closest: Assignment,
  is_within_reach: [Bool],
) -> Assignment {
  shown =
    proposals.accept(degree, plan, longer_options.fill(degree, plan, closest, is_within_reach))
  if shown.is_complete() {
    panic("a finished search missed a way to complete the degree")
  }

  shown
}
