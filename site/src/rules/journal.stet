// What's kept between visits. A game is saved as its moves, and restored by playing them again, so
// that no saved text can get round the survey's rules or give its moons away.
import json { Json }
import ./bench { Bench }
import ./dealer { Level, SkyId, last_sky_number }
import ./game_id { GameId }
import ./resonance { Orbit, Place }
import ./score { TourScore }
import ./survey { Survey }
import ./tour { TourNumber }

const games_kept = 30

pub type Step = scanned(Place) | named(slot: Size, guess: Orbit) | gave_up
pub Step is Json

pub data Record {
  sky: SkyId,
  steps: List<Step> = [],
  trials: List<Orbit?> = [],
  held: Size = 0,
  gap: Place? = none,
  // On a tour, the rest is about the stop that's been reached, and these are the steps that were
  // taken at each earlier one. It's none on a single sky.
  earlier_stops: List<List<Step>>? = none,
} where if earlier_stops is some(stops) { stops.size == Int(sky.level) and sky.number > 0 }

pub Record is Json

pub fn Record.new(id: GameId) -> Record {
  claim result.id() == id and not result.is_begun()

  match id {
    :single(sky) => Record { sky }
    :tour(number) => Record { sky: SkyId { level: :solo, number }, earlier_stops: some([]) }
  }
}

pub fn Record.id(self) -> GameId {
  if @earlier_stops is none { :single(@sky) } else { :tour(@sky.number) }
}

pub fn Record.steps_at(self, level: Level) -> List<Step> {
  if level == @sky.level { return @steps }
  @earlier_stops?.get(Int(level)) else []
}

// A game that's only been looked at has nothing to keep.
pub fn Record.is_begun(self) -> Bool {
  not @steps.is_empty()
    or @trials.any(trial => trial is not none)
    or (@earlier_stops is some(stops) and not stops.is_empty())
}

// Two tabs may each have moved before hearing of the other. Neither one's move is taken back, and
// each stays at the stop where it was made.
pub fn Record.followed_by(self, other: Record) -> Record {
  require other.id() == @id()
  claim every level: Level { @steps_at(level).is_prefix_of(result.steps_at(level)) }
  claim every level: Level {
    every step: Step {
      result.steps_at(level).has(step)
        == (@steps_at(level).has(step) or other.steps_at(level).has(step))
    }
  }

  // Nobody is sent back a stop, and the trial moons are those of the stop that's been reached.
  claim result.id() == @id()
  claim result == Record {
    ..if Int(other.sky.level) > Int(@sky.level) { other } else { self },
    steps: result.steps,
    earlier_stops: result.earlier_stops,
  }

  // So tabs that agree stop saving.
  claim if Int(other.sky.level) <= Int(@sky.level) and every level: Level {
    other.steps_at(level).all(step => @steps_at(level).has(step))
  } {
    result == self
  }

  var joined = if Int(other.sky.level) > Int(@sky.level) { other } else { self }
  joined.steps = @steps_with(other, joined.sky.level)
  if joined.earlier_stops is not none {
    joined.earlier_stops =
      List.filled_by(Int(joined.sky.level), stop => @steps_with(other, Level.all[stop]))
  }

  joined
}

fn Record.steps_with(self, other: Record, level: Level) -> List<Step> {
  steps = @steps_at(level)
  steps + other.steps_at(level).filter(step => not steps.has(step))
}

// The survey that these steps lead to.
pub spec fn played(start: Survey, steps: [Step]) -> Survey? {
  last = steps.last() else return start
  after_step(try played(start, steps[..steps.size - 1]), last)
}

// The result is optional only so that a recursive spec can call this.
fn after_step(survey: Survey, step: Step) -> Survey? {
  var next = survey
  match step {
    :scanned(aim) => _ = next.scan(aim)
    :named(_, guess) => _ = next.name_orbit(guess)
    :gave_up => next.give_up()
  }

  next
}

// Plays the record on a fresh survey of its sky, and returns the bench as it was left.
pub fn Record.replay(self, edit survey: Survey) -> Bench {
  claim played(old survey, @steps) == some(survey)
  claim survey.as_dealt() == (old survey).as_dealt()

  var bench = Bench(survey.moon_count())
  for done, step in @steps {
    invariant played(old survey, @steps[..done]) == some(survey)

    match step {
      :scanned(aim) => _ = survey.scan(aim)
      :named(slot, guess) => if survey.name_orbit(guess) is :discovered(moon) {
        bench.hold(slot)
        bench.settle(moon, survey.notes)
      }
      :gave_up => survey.give_up()
    }
  }

  // Another tab's steps may have explained the gap that was being studied, or found the first one.
  unexplained = survey.notes.unexplained_gaps()
  studied = if @gap is some(gap) and unexplained.has(gap) { @gap } else { unexplained.first() }
  if studied is some(gap) { bench.study(gap, survey.notes) }

  // If another tab has named a trial's slot, that trial mustn't push out one that's still in its
  // own.
  for slot, trial in @trials {
    bench.hold(slot)
    if trial is some(orbit) and (bench.held == slot or bench.held_trial() is none) {
      bench.place(orbit)
    }
  }

  bench.hold(@held)
  if survey.stage() != :searching { bench.close(survey.revealed_moons()) }
  bench
}

// The game that was played last comes last.
pub data Journal {
  games: List<Record> = [],
  best_stars: Map<Level, Size> = Map(),
  best_tour: TourScore? = none,
}

pub Journal is Json

pub fn Journal.find(self, id: GameId) -> Record? { @games.first_where(game => game.id() == id) }

pub fn Journal.record_of(self, id: GameId) -> Record { @find(id) else Record(id) }

// Whether 30 games seem to have been played since this one, going by the journal as it was `seen`
// before. Those that came after it there count as later, and so do any that are new or changed.
pub fn Journal.has_pushed_out(self, id: GameId, seen: Journal) -> Bool {
  claim if @games.size < 30 { not result }
  claim if @games.size >= 30 and every game in @games { not seen.games.has(game) } { result }

  position = seen.games.find_where(game => game.id() == id) else -1
  no_later = seen.games[..position + 1]
  @games.count(game => not no_later.has(game)) >= games_kept
}

// The skies that may be dealt as new. Number 0, which is Saturn's, never is.
pub fn Journal.new_skies(self, level: Level, open: SkyId) -> List<SkyId> {
  claim every sky: SkyId {
    result.has(sky)
      == (sky.level == level
        and sky.number > 0
        and sky != open
        and every game in @games { game.id() != :single(sky) and game.id() != :tour(sky.number) })
  }

  skies = List.filled_by(last_sky_number, index => SkyId { level, number: index + 1 })
  prove every sky: SkyId {
    if sky.level == level and sky.number > 0 { skies[sky.number - 1] == sky }
  }

  skies.filter(sky => sky != open and not @games.any(game => game.has_sky(sky)))
}

fn Record.has_sky(self, sky: SkyId) -> Bool {
  @sky == sky or (@earlier_stops is not none and @sky.number == sky.number)
}

// The tours that may be dealt as new.
pub fn Journal.new_tours(self, open: GameId) -> List<TourNumber> {
  claim every number: TourNumber {
    result.has(number)
      == (open != :tour(number) and every game in @games {
        game.id() != :tour(number)
          and every level: Level { game.id() != :single(SkyId { level, number }) }
      })
  }

  numbers: List<TourNumber> = List.filled_by(last_sky_number, index => index + 1)
  prove every number: TourNumber { numbers[number - 1] == number }

  numbers.filter(
    number => open != :tour(number) and not @games.any(game => game.sky.number == number)
  )
}

pub fn Journal.best(self, level: Level) -> Size { @best_stars.get(level) else 0 }

pub fn Journal.keep(edit self, take record: Record, stars: Size) {
  spec kept = old record
  claim if kept.is_begun() {
    @record_of(kept.id()) == kept and @games.last() == some(kept)
  }

  // The other games stay as they were, except that the oldest goes to make room.
  spec others = (old @games).filter(game => game.id() != kept.id() and game.is_begun())
  claim @games
    == if not kept.is_begun() {
      others
    } else if others.size < 30 {
      others + [kept]
    } else {
      others[1..] + [kept]
    }

  // Nobody's play is dropped until 30 other games have been begun.
  claim every game in others {
    @games.has(game) or (@games.size >= 30 and every other in @games { other.is_begun() })
  }

  // A worse game never costs a level its stars, no game changes another level's, and no tour any.
  claim every level: Level {
    @best(level)
      == if kept.id() is :single(sky) and level == sky.level {
        max((old self).best(level), stars)
      } else {
        (old self).best(level)
      }
  }

  claim @best_tour == old @best_tour

  if record.id() is :single(sky) { @best_stars[sky.level] = max(@best(sky.level), stars) }
  @games.retain(game => game.id() != record.id() and game.is_begun())
  if not record.is_begun() { return }
  @games.push(record)
  if @games.size > games_kept { _ = @games.remove(0) }
}

pub fn Journal.note_ended_tour(edit self, score: TourScore) {
  claim identical(self, Journal { ..old self, best_tour: @best_tour })
  claim @best_tour == some(score) or @best_tour == old @best_tour

  // No tour that's ended is better than the best.
  claim @best_tour is some(best)
    and not score.beats(best)
    and (if old @best_tour is some(before) { not before.beats(best) })

  if @best_tour?.beats(score) != some(true) { @best_tour = score }
}
