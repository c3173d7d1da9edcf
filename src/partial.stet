// The state of an assignment partway through the agenda, and what each step does to it.
import ./agenda { Offer, Step }
import ./degree { Degree, RequirementId }
import ./shortfall { Scale }

type Stage = unpicked | open | closed

data Tally {
  missing: Int,     // what a pool still lacks, or how many more parts a group has to pick
  supply: Int = 0,  // what the steps to come could add to a pool
  stage: Stage = :unpicked,
}

pub type Partial {
  tallies: List<Tally>,               // one for each requirement
  holders: List<RequirementId> = [],  // the pools that hold the course that's being placed
  pub readonly lost: Int = 0,         // the shortfall of the pools that are closed
}

// The answers to a step that are worth trying.
pub type Answers = yes | no | either

pub fn Partial.new(degree: Degree, steps: [Step]) -> Partial {
  var tallies = degree.requirements.map(requirement => Tally { missing: requirement.need() })
  for step in steps {
    if step is :place(offer) { tallies[offer.placement.pool].supply += offer.worth }
  }

  Partial { tallies }
}

pub fn Partial.answers(self, degree: Degree, step: Step) -> Answers {
  match step {
    :pick(_, group) => @answers_to_pick(degree, group)
    :place(offer) => @answers_to_offer(offer)
    :close(_) => :yes
  }
}

fn Partial.answers_to_pick(self, degree: Degree, group: RequirementId) -> Answers {
  wanted = @tallies[group].missing
  if wanted == 0 { return :no }
  unpicked = degree.requirements[group].parts().count(part => @tallies[part].stage is :unpicked)
  if wanted == unpicked { :yes } else { :either }
}

fn Partial.answers_to_offer(self, offer: Offer) -> Answers {
  if @tallies[offer.placement.pool].missing == 0 or @holders.size > 0 { return :no }

  // A course that has nowhere else to go can only help here.
  if offer.is_last_of_course { :yes } else { :either }
}

pub fn Partial.apply(edit self, degree: Degree, scale: Scale, step: Step, is_yes: Bool) {
  match step {
    :pick(part, group) => {
      @tallies[part].stage = :open
      if is_yes { @tallies[group].missing -= 1 } else { @give_up(degree, part) }
    }
    :place(offer) => @apply_offer(offer, is_yes)
    :close(id) => {
      @lost += @tallies[id].missing * scale.weights[id]
      @tallies[id] = Tally { missing: 0, stage: :closed }
    }
  }
}

// An option that isn't pursued wants nothing, so it takes no courses and adds no shortfall.
fn Partial.give_up(edit self, degree: Degree, id: RequirementId) {
  @tallies[id].missing = 0
  for part in degree.requirements[id].parts() { @give_up(degree, part) }
}

fn Partial.apply_offer(edit self, offer: Offer, is_yes: Bool) {
  edit tally = @tallies[offer.placement.pool]
  tally.supply -= offer.worth
  if is_yes {
    tally.missing = max(tally.missing - offer.worth, 0)
    @holders.push(offer.placement.pool)
  }

  if offer.is_last_of_course { @holders.clear() }
}

// No way of going on from here ends with a smaller shortfall than this. It's what would be left if
// every course to come could count everywhere that it fits.
pub fn Partial.least_shortfall(self, degree: Degree, scale: Scale) -> Int {
  @lost + @least_for(degree, scale, degree.root())
}

fn Partial.least_for(self, degree: Degree, scale: Scale, id: RequirementId) -> Int {
  tally = @tallies[id]
  :group(group) = degree.requirements[id].demand
    else return max(tally.missing - tally.supply, 0) * scale.weights[id]

  var total = 0, options = List<Int>()
  for part in group.parts {
    least = @least_for(degree, scale, part)
    if @tallies[part].stage is :unpicked { options.push(least) } else { total += least }
  }

  options.sort()
  total + options[..tally.missing].sum()
}
