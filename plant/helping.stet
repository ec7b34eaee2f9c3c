// The rules that share the packers' spare time with the products that are too fast for the packers
// on them. leaving.stet puts them in order. Nothing records which packer is the helper, so any of a
// product's may be the one that goes back.

import ./backlogs { Opening, has_caught_up_for_helping, least_in }
import ./packer { Packer }
import ./pasta { Grams, Pasta, Time, Total, max_grams }
import ./setup { max_machines }
import ./silo { Silo }
import ./situation { Situation }

// One product, and the working packers that are set up for it.
data Crew {
  // The dry grams an hour that its jobs ask for, which is 0 if it isn't being made.
  rate: Int = 0,
  // What's in its silos that have no packer.
  waiting: Int = 0,
  size: Int = 0,
  speed: Total = 0,
  // With no packers, it's the speed of the fastest that could come.
  slowest: Grams = 0,
  newest_run_began: Time = 0,
}

// Whether one of its packers couldn't keep up alone.
fn Crew.needs_help(self) -> Bool { @rate > @slowest }

fn Crew.has_help(self) -> Bool { @needs_help() and @size > 1 }

fn Crew.is_too_slow(self) -> Bool { @size > 0 and @rate > @speed }

// It's empty, and has no say, unless the packers together keep up and some product needs help.
pub type Crews {
  by_pasta: Map<Pasta, Crew> = Map(),
  // The packers with no more than a period's work left.
  caught_up: Set<Size> = Set(),
  has_egg_helper: Bool = false,
  has_plain_helper: Bool = false,
}

pub fn Crews.new(packers: [Packer], silos: [Silo], situation: Situation) -> Crews {
  proved require packers.size <= max_machines and silos.size <= max_machines
  proved require every packer in packers {
    if packer.silo is some(at) { at < silos.size }
  }

  if not situation.packers_keep_up or situation.dry_rates.is_empty() { return Crews {} }

  var crews = crews_of(packers, situation)
  if not crews.any((_, crew) => crew.needs_help()) { return Crews {} }

  taken = Set.of(packers.filter_map(packer => packer.silo))
  for at, silo in silos {
    invariant every _, crew in crews { crew.waiting <= at * 2 * max_grams }

    pasta = silo.packable() else continue
    edit crew = crews.get_or_insert(pasta, Crew {})
    if not taken.has(at) { crew.waiting += least_in(silo, situation) }
  }

  var caught_up = Set<Size>()
  for number, packer in packers {
    pasta = packer.pasta else continue
    crew = crews.get(pasta) else continue
    if has_caught_up_for_helping(packer, crew.waiting, silos, situation) { caught_up.add(number) }
  }

  Crews {
    caught_up,
    has_egg_helper: crews.any((pasta, crew) => crew.has_help() and pasta.has_egg),
    has_plain_helper: crews.any((pasta, crew) => crew.has_help() and not pasta.has_egg),
    by_pasta: crews,
  }
}

// It doesn't count what's waiting.
fn crews_of(packers: [Packer], situation: Situation) -> Map<Pasta, Crew> {
  proved require packers.size <= max_machines
  claim every _, crew in result { crew.waiting == 0 }

  fastest = packers.filter(packer => packer.can_run()).max_by(packer => packer.speed)?.speed else 0
  var crews = Map<Pasta, Crew>()
  for pasta, rate in situation.dry_rates { crews[pasta] = Crew { rate, slowest: fastest } }
  for at, packer in packers {
    invariant every _, crew in crews { crew.size <= at and crew.speed <= at * max_grams }

    pasta = packer.pasta else continue
    if not packer.can_run() { continue }
    edit crew = crews.get_or_insert(pasta, Crew {})
    crew.size += 1
    crew.speed += packer.speed
    crew.slowest = min(crew.slowest, packer.speed)
    crew.newest_run_began = max(crew.newest_run_began, packer.run_began)
  }

  crews
}

// Whether its product has no packer, and should have one before any other is helped.
pub fn Crews.is_urgent(self, opening: Opening, situation: Situation) -> Bool {
  crew = @by_pasta.get(opening.pasta) else return false
  crew.size == 0 and not crew.can_wait(opening, situation)
}

fn Crew.can_wait(self, opening: Opening, situation: Situation) -> Bool {
  @rate > 0
    and not situation.short_of_room.has(opening.pasta)
    and not opening.is_overdue_for_helping(situation)
}

// A packer whose product is being made, and a silo of another product that it could go to.
pub type Prospect {
  pasta: Pasta,
  own: Crew,
  has_caught_up: Bool,
  opening: Opening,
  other: Crew,
  // Going, or coming back, would need one.
  takes_cleaning: Bool,
  // A product of the silo's kind, egg or plain, has a helper that could go there with no cleaning.
  has_helper_of_its_kind: Bool,
}

// It's none if helping doesn't come into it.
pub fn Crews.prospect(self, number: Size, packer: Packer, opening: Opening) -> Prospect? {
  pasta = try packer.pasta
  own = try @by_pasta.get(pasta)
  if own.rate == 0 { return none }

  other = try @by_pasta.get(opening.pasta)
  has_egg = opening.pasta.has_egg
  Prospect {
    pasta,
    own,
    has_caught_up: @caught_up.has(number),
    opening,
    other,
    takes_cleaning: packer.would_taint(opening.pasta) or (has_egg and not pasta.has_egg),
    has_helper_of_its_kind: if has_egg { @has_egg_helper } else { @has_plain_helper },
  }
}

// A cleaning is only for a product that has no packer, and no helper to come back to it. A spare
// packer needn't come back, so it can be cleaned for any.
pub fn Prospect.wastes_cleaning(self, packer: Packer) -> Bool {
  is_spare = @own.speed - packer.speed >= @own.rate
  @takes_cleaning and not is_spare and (@other.size > 0 or @has_helper_of_its_kind)
}

// A product with help gives a packer up to one that can't wait. One that has caught up goes to any
// that has no packer.
pub fn Prospect.gives_helper_back(self, situation: Situation) -> Bool {
  // If one left as soon as another came, they'd only have changed places.
  if not @own.has_help() or not situation.has_lasted_a_run(@own.newest_run_began) { return false }

  if @other.size == 0 {
    return @has_caught_up or not @other.can_wait(@opening, situation)
  }

  @can_help(situation) and not @other.can_wait(@opening, situation)
}

pub fn Prospect.goes_to_help(self, situation: Situation) -> Bool {
  @has_caught_up and @can_help(situation) and @opening.is_backlog_for_helping(situation)
}

pub fn Prospect.is_still_helping(self) -> Bool { @own.has_help() and not @has_caught_up }

fn Prospect.can_help(self, situation: Situation) -> Bool {
  @other.is_too_slow() and not @takes_cleaning and not situation.at_risk.has(@pasta)
}
