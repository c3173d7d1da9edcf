// Finds the assignment with the smallest distance, by backtracking over the agenda's steps. A
// branch is dropped as soon as it can't beat the best assignment so far. Many branches lead to
// the same state, so what's learned about each state is kept.
import ./agenda { Offer, Step }
import ./catalog { CourseId }
import ./degree { Degree, Placement }
import ./distance { Scale }
import ./partial { Partial }
import ./reach { Reach }
import ./spare_courses

// The best placements that were found, if any. Unless it's finished, better ones may exist.
pub data Found { placements: List<Placement>?, is_finished: Bool, tries_used: Size }

// The distance of a state from which no assignment keeps the degree within reach.
const out_of_reach = Int.max_value()

// The search over one plan. A try is one answer to a step that could go either way.
pub type Search {
  degree: read Degree,
  steps: List<Step>,
  pub readonly scale: Scale,
  // What the answers are judged by. It's ignored once no assignment is found to keep within it.
  pub readonly reach: Reach,
  // The answer to try first at each step. Once there's a best assignment, these are its answers, so
  // that a search with one more course moves the others only when that helps.
  guide: List<Bool>,
  // For each state that has been explored, the least that the steps from there on can lose. Its
  // key is the number of steps left, and the state's outlook and gaps.
  least_ahead: Map<(Int, List<u8>), Int> = Map(),
  // The states that can't end up within reach, by the steps left and their `reach_outlook`.
  dead_ends: Set<(Int, List<u8>)> = Set(),
}

// One pass of the search, over the plan's steps and any that are put before them.
type Pass {
  steps: List<Step>,
  guide: List<Bool>,
  tries_left: Size,
  to_beat: Int,
  answers: List<Bool> = [],  // those on the way to the current step
  best: List<Bool>? = none,
  is_finished: Bool = true,
}

type OutOfTries {}

pub fn Search.new(degree: Degree, courses: [CourseId]) -> Search {
  steps = agenda.steps_for(degree, courses)

  // In a tie, this favors an option that the plan has begun, and a course in its own place.
  guide = steps.map(step => match step {
    :pick(_, _, has_offers) => has_offers
    :place(offer) => not offer.has_own_place
    :hold(_) | :close(_) => true
  })

  Search { degree, steps, guide, scale: Scale.new(degree), reach: Reach.new(degree, courses) }
}

// Reach can't change whether the degree is complete, and seldom changes the closest assignment. So
// the first pass ignores it, and a second follows, with tries of its own, only if that's needed.
pub fn Search.best(edit self, tries: Size) -> Found {
  // A search that runs out of tries or of depth never says that it finished.
  claim if result.is_finished { Search.explore never failed }

  var pass = Pass { steps: @steps, guide: @guide, tries_left: tries, to_beat: out_of_reach }
  @run(edit pass, Partial.new(@degree, Reach.ignored(), @steps))
  if pass.is_finished and not @ends_within_reach(pass) {
    nearest = pass.best.take()
    pass.to_beat = out_of_reach
    pass.tries_left = tries
    @run(edit pass, Partial.new(@degree, @reach, @steps))
    if pass.best is none {
      pass.best = nearest
      if pass.is_finished { @reach = Reach.ignored() }
    }
  }

  if pass.best is some(answers) { @guide = answers }
  pass.found(@degree, tries)
}

// Looks only for an assignment that completes the degree, which can take far fewer tries than
// finding the closest. A finished search with no placements means that there's none.
pub fn Search.completion(edit self, tries: Size) -> Found {
  claim if result.is_finished { Search.explore never failed }

  var pass = Pass { steps: @steps, guide: @guide, tries_left: tries, to_beat: 1 }
  @run(edit pass, Partial.new(@degree, Reach.ignored(), @steps))
  pass.found(@degree, tries)
}

// Looks for a distance below `to_beat`, given one more course with these offers. Its steps go
// first, so that all that's known about the plan's own steps still holds.
pub fn Search.best_with(
  edit self,
  offers: [Offer],
  is_met: [Bool],
  to_beat: Int,
  tries: Size,
) -> Found {
  claim if result.is_finished { Search.explore never failed }

  steps = offers.map(offer => Step.place(offer)) + @steps
  guide = offers.map(offer => not is_met[offer.goal] and not offer.has_own_place) + @guide
  var pass = Pass { steps, guide, tries_left: tries, to_beat }
  @run(edit pass, Partial.new(@degree, @reach, pass.steps))
  pass.found(@degree, tries)
}

fn Search.ends_within_reach(self, pass: Pass) -> Bool {
  answers = pass.best else return false
  var partial = Partial.new(@degree, @reach, pass.steps)
  for at, step in pass.steps { partial.apply(@degree, @scale, @reach, step, answers[at]) }
  partial.least_distance(@degree, @scale) is not none
}

fn Search.run(edit self, edit pass: Pass, take start: Partial) {
  pass.answers.clear()

  // It fails only by running out of tries or of depth.
  _ = @explore(edit pass, start) catch _ { pass.is_finished = false }
}

// Tries every way to answer the steps that are left. Returns a distance that none of them beats.
fn Search.explore(edit self, edit pass: Pass, take partial: Partial) -> Int {
  max_depth 4_096  // Past this, the search ends unfinished, before the stack runs out.
  claim if succeeds { Search.explore never failed }

  while pass.answers.size < pass.steps.size {
    at = pass.answers.size
    is_added = pass.steps.size - at > @steps.size
    match partial.answers(@degree, pass.steps[at]) {
      // An added course does no harm in a goal that's met, but it would push another course out.
      :yes if is_added and not pass.guide[at] => return @branch(edit pass, partial)
      :yes => @answer(edit pass, edit partial, true)
      :no => @answer(edit pass, edit partial, false)
      :either => return @branch(edit pass, partial)
    }
  }

  distance = partial.least_distance(@degree, @scale) else out_of_reach
  if distance < pass.to_beat {
    pass.best = pass.answers
    pass.to_beat = distance
  }

  distance
}

fn Search.branch(edit self, edit pass: Pass, partial: Partial) -> Int {
  var floor = partial.least_distance(@degree, @scale) else out_of_reach
  if floor >= pass.to_beat { return floor }
  at = pass.answers.size
  steps_left = pass.steps.size - at
  var key = (steps_left, partial.outlook(@degree))

  // Gaps only rule assignments out, so what's known of this state without them still holds.
  if @least_ahead.get(key) is some(ahead) { floor = max(floor, partial.lost + ahead) }
  if floor < pass.to_beat and partial.has_gaps() {
    if @dead_ends.has((steps_left, partial.reach_outlook(@degree))) { return out_of_reach }
    key.1 += partial.gaps()
    if @least_ahead.get(key) is some(ahead) { floor = max(floor, partial.lost + ahead) }
  }

  var least = out_of_reach
  for is_yes in [pass.guide[at], not pass.guide[at]] {
    if floor >= pass.to_beat { return floor }
    pass.tries_left = Size.of(pass.tries_left - 1) else fail OutOfTries {}
    var next = copy partial
    @answer(edit pass, edit next, is_yes)
    least = min(least, @explore(edit pass, next))
    pass.answers.truncate(at)
  }

  floor = max(floor, least)

  // An added course's own steps differ from one pass to the next.
  if steps_left > @steps.size { return floor }
  if floor == out_of_reach {
    @dead_ends.add((steps_left, partial.reach_outlook(@degree)))
  } else {
    @least_ahead[key] = floor - partial.lost
  }

  floor
}

fn Search.answer(self, edit pass: Pass, edit partial: Partial, is_yes: Bool) {
  partial.apply(@degree, @scale, @reach, pass.steps[pass.answers.size], is_yes)
  pass.answers.push(is_yes)
}

fn Pass.found(self, degree: Degree, tries: Size) -> Found {
  placements = @best.map(answers => {
    spare_courses.let_go(degree, degree.applied + placements_from(@steps, answers))
  })

  Found { placements, is_finished: @is_finished, tries_used: tries - @tries_left }
}

fn placements_from(steps: [Step], answers: [Bool]) -> List<Placement> {
  var taken = List<Offer>()
  for at, step in steps {
    match step {
      :place(offer) if answers[at] => taken.push(offer)
      // An added course is placed before any option is picked, so its option may be given up.
      :pick(part, _, _) if not answers[at] => taken.retain(offer => offer.goal != part)
      else => {}
    }
  }

  taken.map(offer => offer.placement)
}
