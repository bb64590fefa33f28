// A game is saved as its moves, and restored by playing them again, so that no saved text can get
// round the survey's rules or give its moons away.
import json { Json }
import ./bench { Bench }
import ./dealer { Level, SkyId }
import ./game_id { GameId }
import ./resonance { Orbit, Place }
import ./survey { Survey }
import ./tour { TourNumber }

pub type Step = scanned(Place) | named(slot: Size, guess: Orbit) | gave_up
pub Step is Json

// The steps that were taken at each stop that a tour has left. At its first stop, there are none
// yet.
pub type EarlierStops = List<List<Step>>

// On a tour, all but `tour` is about the stop that's been reached, as it is in a `Play`.
pub data Record {
  sky: SkyId,
  steps: List<Step> = [],
  trials: List<Orbit?> = [],
  held: Size = 0,
  gap: Place? = none,
  tour: EarlierStops? = none,  // This is none on a single sky.
} where if tour is some(stops) { stops.size == Int(sky.level) and sky.number > 0 }

pub Record is Json { tour as "earlier_stops" }

pub fn Record.new(id: GameId) -> Record {
  claim result.id() == id and not result.is_begun()

  match id {
    :single(sky) => Record { sky }
    :tour(number) => Record.of_tour(number, [], [])
  }
}

// A tour that has left these stops behind, and has taken these steps at the next.
pub fn Record.of_tour(
  number: TourNumber,
  take earlier_stops: EarlierStops,
  take steps: List<Step>,
) -> Record {
  Record {
    sky: SkyId { level: Level.all[earlier_stops.size], number },
    steps,
    tour: some(earlier_stops),
  }
}

pub fn Record.is_tour(self) -> Bool { @tour is not none }

pub fn Record.id(self) -> GameId {
  if @is_tour() { :tour(@sky.number) } else { :single(@sky) }
}

pub fn Record.steps_at(self, level: Level) -> List<Step> {
  if level == @sky.level { return @steps }
  @tour?.get(Int(level)) else []
}

// A game that's only been looked at has nothing to keep.
pub fn Record.is_begun(self) -> Bool {
  not @steps.is_empty()
    or @trials.any(trial => trial is not none)
    or (@tour is some(stops) and not stops.is_empty())
}

// Two tabs may each have moved before hearing of the other. Neither one's move is taken back, and
// each stays at the stop where it was made.
pub fn Record.followed_by(self, other: Record) -> Record {
  require other.id() == @id()
  claim every level: Level { @steps_at(level).is_prefix_of(result.steps_at(level)) }
  claim every level: Level {
    every step: Step {
      result.steps_at(level).has(step)
        == (@steps_at(level).has(step) or other.steps_at(level).has(step))
    }
  }

  // Nobody is sent back a stop, and the trial moons are those of the stop that's been reached.
  claim result.id() == @id()
  claim result == Record {
    ..if Int(other.sky.level) > Int(@sky.level) { other } else { self },
    steps: result.steps,
    tour: result.tour,
  }

  // So tabs that agree stop saving.
  claim if Int(other.sky.level) <= Int(@sky.level) and every level: Level {
    other.steps_at(level).all(step => @steps_at(level).has(step))
  } {
    result == self
  }

  var joined = if other.sky.stop() > @sky.stop() { other } else { self }
  joined.steps = @steps_with(other, joined.sky.level)
  if joined.is_tour() {
    joined.tour = List.filled_by(joined.sky.stop(), stop => @steps_with(other, Level.all[stop]))
  }

  joined
}

fn Record.steps_with(self, other: Record, level: Level) -> List<Step> {
  steps = @steps_at(level)
  steps + other.steps_at(level).filter(step => not steps.has(step))
}

// The survey that these steps lead to.
pub spec fn played(start: Survey, steps: [Step]) -> Survey? {
  last = steps.last() else return start
  after_step(try played(start, steps[..steps.size - 1]), last)
}

// The result is optional only so that a recursive spec can call this.
fn after_step(survey: Survey, step: Step) -> Survey? {
  var next = survey
  match step {
    :scanned(aim) => _ = next.scan(aim)
    :named(_, guess) => _ = next.name_orbit(guess)
    :gave_up => next.give_up()
  }

  next
}

// Plays the record on a fresh survey of its sky, and returns the bench as it was left.
pub fn Record.replay(self, edit survey: Survey) -> Bench {
  claim played(old survey, @steps) == some(survey)
  claim survey.as_dealt() == (old survey).as_dealt()

  var bench = Bench(survey.moon_count())
  for done, step in @steps {
    invariant played(old survey, @steps[..done]) == some(survey)

    match step {
      :scanned(aim) => _ = survey.scan(aim)
      :named(slot, guess) => if survey.name_orbit(guess) is :discovered(moon) {
        bench.hold(slot)
        bench.settle(moon, survey.notes)
      }
      :gave_up => survey.give_up()
    }
  }

  // Another tab's steps may have explained the gap that was being studied, or found the first one.
  unexplained = survey.notes.unexplained_gaps()
  studied = if @gap is some(gap) and unexplained.has(gap) { @gap } else { unexplained.first() }
  if studied is some(gap) { bench.study(gap, survey.notes) }

  // If another tab has named a trial's slot, that trial mustn't push out one that's still in its
  // own.
  for slot, trial in @trials {
    bench.hold(slot)
    if trial is some(orbit) and (bench.held == slot or bench.held_trial() is none) {
      bench.place(orbit)
    }
  }

  bench.hold(@held)
  if survey.stage() != :searching { bench.close(survey.revealed_moons()) }
  bench
}
