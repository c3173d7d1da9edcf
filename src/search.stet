// Finds the assignment with the smallest shortfall, by backtracking over the agenda's steps. A
// branch is dropped as soon as it can't beat the best assignment so far.
import ./agenda { Step }
import ./assignment { Placement }
import ./catalog { CourseId }
import ./degree { Degree }
import ./partial { Partial }
import ./shortfall { Scale }

type Search {
  degree: read Degree,
  scale: read Scale,
  steps: List<Step>,
  path: List<Placement> = [],  // the placements on the way to the current step
  best: List<Placement> = [],
  best_shortfall: Int = Int.max_value(),
}

pub fn best_placements(degree: Degree, scale: Scale, courses: [CourseId]) -> List<Placement> {
  var search = Search { degree, scale, steps: agenda.steps_for(degree, courses) }
  search.explore(Partial.new(degree, search.steps), 0)
  take search.best
}

// Tries every way to answer the steps from `start` on.
fn Search.explore(edit self, take partial: Partial, start: Size) {
  for at in start..@steps.size {
    match partial.answers(@degree, @steps[at]) {
      :yes => @answer(edit partial, at, true)
      :no => @answer(edit partial, at, false)
      :either => return @branch(partial, at)
    }
  }

  if partial.lost < @best_shortfall {
    @best = @path
    @best_shortfall = partial.lost
  }
}

fn Search.branch(edit self, partial: Partial, at: Size) {
  path_size = @path.size
  for is_yes in [true, false] {
    if partial.least_shortfall(@degree, @scale) >= @best_shortfall { return }
    var next = copy partial
    @answer(edit next, at, is_yes)
    @explore(next, at + 1)
    @path.truncate(path_size)
  }
}

fn Search.answer(edit self, edit partial: Partial, at: Size, is_yes: Bool) {
  partial.apply(@degree, @scale, @steps[at], is_yes)
  if is_yes and @steps[at] is :place(offer) { @path.push(offer.placement) }
}
