// The state of an assignment partway through the agenda, and what each step does to it.
import leb128
import ./agenda { Offer, Step, is_goal }
import ./catalog { CourseId }
import ./degree { Degree, Requirement, RequirementId }
import ./distance { Scale }
import ./ledger { Ledger }
import ./reach { Reach }

type Stage = unpicked | open | closed

data Tally {
  missing: Int,  // what a goal still lacks, or how many more parts a group has to pick
  supply: Int = 0,  // what the steps to come could add to a goal
  gap: Int = 0,  // what a count, total or list still needs from passed courses to be within reach
  stage: Stage = :unpicked,
}

// The place of one listed course in one goal.
data Place { goal: RequirementId, course: CourseId }

fn place_of(offer: Offer) -> Place {
  Place { goal: offer.goal, course: offer.placement.counts_as }
}

// A passed course that a substitution names, in a requirement that still has a gap.
data Contender { id: RequirementId, course: CourseId }

pub type Partial {
  tallies: List<Tally>,  // one for each requirement
  ledger: Ledger,
  filled: List<Place> = [],  // the contested places that are taken, and may be offered again
  open_gaps: Int,            // how many of the tallies have a gap
  contenders: List<Contender> = [],
  holders: List<RequirementId> = [],  // the pools that hold the course that's being placed
  pub readonly lost: Int = 0,         // what the closed goals add to the distance
}

// The answers to a step that are worth trying.
pub type Answers = yes | no | either

pub fn Partial.new(degree: Degree, reach: Reach, steps: [Step]) -> Partial {
  is_always_pursued = agenda.always_pursued(degree)
  var tallies = List.filled_by(degree.requirements.size, id => {
    requirement = degree.requirements[id]
    if not requirement.takes_courses() {
      return Tally { missing: 0, stage: if is_always_pursued[id] { :closed } else { :unpicked } }
    }

    Tally {
      missing: max(
        requirement.need() - requirement.parts().count(part => is_always_pursued[part]),
        0,
      ),
      gap: reach.gap(degree, id, []),
      stage: if is_always_pursued[id] { :open } else { :unpicked },
    }
  })

  for id, placed in degree.applied.group_by(each => each.pool) {
    courses = placed.map(each => each.course)
    worth = courses.sum(course => degree.pool(id).need.unit.worth(degree.course(course)))
    tallies[id].missing = max(tallies[id].missing - worth, 0)
    tallies[id].gap = reach.gap(degree, id, courses)
  }

  for step in steps {
    if step is :place(offer) { tallies[offer.goal].supply += offer.supply }
  }

  open_gaps = tallies.count(tally => tally.gap > 0)
  applied_courses = Set.of(degree.applied.map(placed => placed.course)).keys()
  Partial { tallies, ledger: Ledger.new(degree, applied_courses, degree.applied), open_gaps }
}

pub fn Partial.answers(self, degree: Degree, step: Step) -> Answers {
  match step {
    :pick(_, group, _) => @answers_to_pick(degree, group)
    :place(offer) => @answers_to_offer(degree, offer)
    :hold(_) | :close(_) => :yes
  }
}

fn Partial.answers_to_pick(self, degree: Degree, group: RequirementId) -> Answers {
  wanted = @tallies[group].missing
  if wanted == 0 { return :no }
  unpicked = degree.requirements[group].parts().count(part => @tallies[part].stage is :unpicked)
  if wanted == unpicked { :yes } else { :either }
}

fn Partial.answers_to_offer(self, degree: Degree, offer: Offer) -> Answers {
  if @tallies[offer.goal].missing == 0 or @filled.has(place_of(offer)) { return :no }
  terms = @ledger.terms(degree, offer.placement.course, @holders, offer.placement.pool)
  if terms is :refused { return :no }

  // A placement that uses up nothing, and keeps the course from no goal that wants it, only helps.
  only_helps = terms is :free
    and not offer.is_contested
    and offer.rivals.all(rival => @tallies[rival].missing == 0)
  if only_helps { :yes } else { :either }
}

pub fn Partial.apply(
  edit self,
  degree: Degree,
  scale: Scale,
  reach: Reach,
  step: Step,
  is_yes: Bool,
) {
  match step {
    :pick(part, group, _) => {
      @tallies[part].stage = :open
      if is_yes { @tallies[group].missing -= 1 } else { @give_up(degree, part) }
    }
    :hold(pools) => @holders = pools
    :place(offer) => {
      @apply_offer(degree, offer, is_yes)
      if is_yes and @has_gaps() { @narrow_gap(degree, reach, offer) }
    }
    :close(id) => {
      @lost += @tallies[id].missing * scale.weights[id]

      // `all of A, B` is closed before its lines are, so its gap has to stay.
      @tallies[id] = Tally { missing: 0, gap: @tallies[id].gap, stage: :closed }
      @filled.retain(place => place.goal != id)
    }
  }
}

// An option that isn't pursued wants nothing, so it takes no courses and adds no distance.
fn Partial.give_up(edit self, degree: Degree, id: RequirementId) {
  @tallies[id].missing = 0
  if @tallies[id].gap > 0 { @close_gap(id) }
  if is_goal(degree, id) { return }
  for part in degree.requirements[id].parts() { @give_up(degree, part) }
}

fn Partial.apply_offer(edit self, degree: Degree, offer: Offer, is_yes: Bool) {
  @tallies[offer.goal].supply -= offer.supply
  if is_yes {
    @tallies[offer.goal].missing = max(@tallies[offer.goal].missing - offer.worth, 0)
    @ledger.add(degree, offer.placement.course, @holders, offer.placement.pool)
    @holders.push(offer.placement.pool)
    if offer.is_contested { @filled.push(place_of(offer)) }
  }

  // Forgetting the place lets states merge, or a ladder of substitutions would double them each
  // step.
  if offer.is_contested and offer.is_last_for_place {
    @filled.retain(place => place != place_of(offer))
  }

  if offer.is_last_of_course { @holders.clear() }
}

fn Partial.narrow_gap(edit self, degree: Degree, reach: Reach, offer: Offer) {
  id = reach.prospect_of(offer.placement) else return
  course = offer.placement.course
  if @tallies[id].gap == 0 { return }
  var gain: Int = offer.worth
  if reach.is_contender(id, course) {
    others = @contenders.filter(contender => contender.id == id).map(contender => contender.course)
    gain = reach.gap(degree, id, others) - reach.gap(degree, id, others + [course])
    @contenders.push(Contender { id, course })
  }

  if gain < @tallies[id].gap { @tallies[id].gap -= gain } else { @close_gap(id) }
}

fn Partial.close_gap(edit self, id: RequirementId) {
  @tallies[id].gap = 0
  @open_gaps -= 1
  @contenders.retain(contender => contender.id != id)
}

// No way of going on from here ends with a smaller distance than this. It's what would be left if
// every course to come could count everywhere that it fits. It's none if even that would leave the
// degree out of reach.
pub fn Partial.least_distance(self, degree: Degree, scale: Scale) -> Int? {
  @lost + try @least_for(degree, scale, degree.root())
}

fn Partial.least_for(self, degree: Degree, scale: Scale, id: RequirementId) -> Int? {
  tally = @tallies[id]
  if tally.gap > 0 and tally.gap > @supply_for(degree, id) { return none }
  if is_goal(degree, id) {
    return max(tally.missing - tally.supply, 0) * scale.weights[id]
  }

  var total = 0, options = List<Int>()
  for part in degree.requirements[id].parts() {
    least = @least_for(degree, scale, part)
    if @tallies[part].stage is not :unpicked {
      total += try least
    } else if least is some(distance) {
      options.push(distance)
    }
  }

  if tally.missing == 0 { return total }
  if options.size < tally.missing { return none }
  options.sort()
  total + options[..tally.missing].sum()
}

fn Partial.supply_for(self, degree: Degree, id: RequirementId) -> Int {
  if is_goal(degree, id) { return @tallies[id].supply }
  degree.requirements[id].parts().sum(line => min(@tallies[line].supply, @tallies[line].missing))
}

// Returns all that the steps to come depend on, apart from reach. Two states at one step have the
// same future if they have the same outlook and the same gaps. It's short, since only the
// requirements that are under way differ.
pub fn Partial.outlook(self, degree: Degree) -> List<u8> { @outlook_on(degree, _ => true) }

// Returns all that decides whether the degree can still end up within reach.
pub fn Partial.reach_outlook(self, degree: Degree) -> List<u8> {
  @outlook_on(degree, id => missing_bears_on_reach(degree.requirements[id])) + @gaps()
}

// What a count, a total or `2 of A, B, C` is missing plays no part in reach, since each takes
// courses for as long as it has a gap. A line takes just one, and the rest have parts to pick.
fn missing_bears_on_reach(requirement: Requirement) -> Bool {
  match requirement.demand {
    :pool(_) => requirement.is_line()
    :lines(_) => not requirement.is_choice()
    :group(_) => true
  }
}

fn Partial.outlook_on(self, degree: Degree, matters: fn(RequirementId) -> Bool) -> List<u8> {
  var bytes = List<u8>()
  for used in @ledger.used { leb128.put_zigzag(edit bytes, used) }
  leb128.put_zigzag(edit bytes, @holders.size)
  for holder in @holders { leb128.put_zigzag(edit bytes, holder) }
  leb128.put_zigzag(edit bytes, @filled.size)
  for place in @filled {
    leb128.put_zigzag(edit bytes, place.goal)
    leb128.put_zigzag(edit bytes, place.course)
  }

  for id, tally in @tallies {
    if tally.stage is :closed or tally.missing == degree.requirements[id].need() { continue }
    if not matters(id) { continue }
    leb128.put_zigzag(edit bytes, id)
    leb128.put_zigzag(edit bytes, tally.missing)
  }

  bytes
}

pub fn Partial.has_gaps(self) -> Bool { @open_gaps > 0 }

// Returns what goes after the outlook, which is nothing once all that's pursued is within reach. It
// begins with a negative number, so it can't be taken for more of the outlook.
pub fn Partial.gaps(self) -> List<u8> {
  var bytes = List<u8>()
  for id, tally in @tallies {
    if tally.gap == 0 { continue }
    leb128.put_zigzag(edit bytes, -tally.gap)
    leb128.put_zigzag(edit bytes, id)
  }

  for contender in @contenders {
    leb128.put_zigzag(edit bytes, contender.id)
    leb128.put_zigzag(edit bytes, contender.course)
  }

  bytes
}
