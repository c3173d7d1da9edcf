// Finds the assignment with the smallest shortfall, by backtracking over the agenda's steps. A
// branch is dropped as soon as it can't beat the best assignment so far. Many branches lead to
// the same state, so what's learned about each state is kept.
import ./agenda { Step }
import ./assignment { Placement }
import ./catalog { CourseId }
import ./degree { Degree }
import ./partial { Partial }
import ./shortfall { Scale }

// The best placements that were found. Unless the search is finished, better ones may exist.
pub data Found { placements: List<Placement>, is_finished: Bool }

type OutOfTries {}

type Search {
  degree: read Degree,
  scale: read Scale,
  steps: List<Step>,
  tries_left: Size,
  // For each state that has been explored, the least that the steps from there on can lose. Its
  // key is the number of steps left, and the state's outlook.
  least_ahead: Map<(Int, List<u8>), Int> = Map(),
  path: List<Placement> = [],  // the placements on the way to the current step
  best: List<Placement> = [],
  best_shortfall: Int = Int.max_value(),
}

// A try is one answer to a step that could go either way.
pub fn best_for(degree: Degree, scale: Scale, courses: [CourseId], tries: Size) -> Found {
  steps = agenda.steps_for(degree, courses)
  var search = Search { degree, scale, steps, tries_left: tries }, is_finished = true
  _ = search.explore(Partial.new(degree, search.steps), 0) catch _ { is_finished = false }
  Found { placements: take search.best, is_finished }
}

// Tries every way to answer the steps from `start` on. Returns a shortfall that none of them beats.
fn Search.explore(edit self, take partial: Partial, start: Size) -> Int {
  max_depth 4_096  // Past this, the search ends unfinished, before the stack runs out.

  for at in start..@steps.size {
    match partial.answers(@degree, @steps[at]) {
      :yes => @answer(edit partial, at, true)
      :no => @answer(edit partial, at, false)
      :either => return @branch(partial, at)
    }
  }

  if partial.lost < @best_shortfall {
    @best = @path
    @best_shortfall = partial.lost
  }

  partial.lost
}

fn Search.branch(edit self, partial: Partial, at: Size) -> Int {
  var floor = partial.least_shortfall(@degree, @scale)
  if floor >= @best_shortfall { return floor }
  key = (@steps.size - at, partial.outlook(@degree))
  if @least_ahead.get(key) is some(ahead) { floor = partial.lost + ahead }

  path_size = @path.size
  var least = Int.max_value()
  for is_yes in [true, false] {
    if floor >= @best_shortfall { return floor }
    @tries_left = Size.of(@tries_left - 1) else fail OutOfTries {}
    var next = copy partial
    @answer(edit next, at, is_yes)
    least = min(least, @explore(next, at + 1))
    @path.truncate(path_size)
  }

  floor = max(floor, least)
  @least_ahead[key] = floor - partial.lost
  floor
}

fn Search.answer(edit self, edit partial: Partial, at: Size, is_yes: Bool) {
  partial.apply(@degree, @scale, @steps[at], is_yes)
  if is_yes and @steps[at] is :place(offer) { @path.push(offer.placement) }
}
