// A game in progress: its survey, its bench, and the steps that are saved. Every move goes through
// here, which keeps the three in step.
import ./bench { Bench, Placement }
import ./dealer { SkyId }
import ./notebook { Notebook }
import ./record { Record, Step, played }
import ./resonance { Orbit, Place }
import ./strip { Strip }
import ./survey { ScanResult, Survey, Verdict }
import ./system { System }
import ./tour { Stop, Tour }

pub type Play {
  pub readonly sky: SkyId,
  pub readonly tour: Tour?,  // This is none on a single sky.
  pub readonly survey: Survey,
  pub readonly bench: Bench,
  steps: List<Step>,
}
  // No move changes the survey without being saved.
  claim played(@survey.as_dealt(), @steps) == some(@survey)
  // A stop starts with the scans and the misses that the tour brought to it.
  claim if @tour is some(tour) {
    @sky == tour.sky()
      and @survey.scan_limit == tour.scans_on_arrival()
      and @survey.earlier_misses == tour.misses()
  }
  // Nothing that a player does gives back a scan or a miss, or goes back a stop.
  claim every method {
    @scans_used() >= old @scans_used()
      and @survey.miss_count() >= old @survey.miss_count()
      and Int(@sky.level) >= old Int(@sky.level)
  }

// Restores just the record's own sky, given its system, and the tour that led there if there's one.
pub fn Play.restore_sky(record: Record, system: System, tour: Tour? = none) -> Play {
  require if tour is some(so_far) { so_far.sky() == record.sky }

  var survey = new_survey(record.sky, system, tour)
  bench = record.replay(edit survey)
  Play { sky: record.sky, tour, survey, bench, steps: record.steps }
}

fn new_survey(sky: SkyId, system: System, tour: Tour?) -> Survey {
  so_far = tour else return Survey(system, sky.level.scan_limit)
  Survey(system, so_far.scans_on_arrival(), earlier_misses: so_far.misses())
}

// Restores a whole game, given the system of each of its skies. A tour goes only as far as its
// steps win the way, and what was done beyond there doesn't count.
pub fn Play.restore_game(record: Record, systems: [System]) -> Play {
  // So a reload of a tour gives nothing back and takes nothing away, at any of its stops.
  claim every saved: Play {
    if is_tour_saved_as(saved, record, systems) {
      result.tour == saved.tour and result.survey == saved.survey
    }
  }

  :tour(number) = record.id() else return Play.restore_sky(record, systems[0])
  var tour = Tour(number)
  while tour.sky() != record.sky {
    invariant tour.number == number and tour.stops_won.size <= Int(record.sky.level)
    invariant every saved: Play {
      if is_tour_saved_as(saved, record, systems) and saved.tour is some(whole) {
        tour.stops_won == whole.stops_won[..tour.stops_won.size]
      }
    }

    earlier = Record { sky: tour.sky(), steps: record.steps_at(tour.sky().level) }
    play = Play.restore_sky(earlier, systems[earlier.sky.stop()], tour: tour)
    tour = play.onward() else return play
  }

  Play.restore_sky(record, systems[record.sky.stop()], tour: tour)
}

spec fn is_tour_saved_as(play: Play, record: Record, systems: [System]) -> Bool {
  tour = play.tour else return false
  play.record() == record
    and systems.size == 4
    and play.survey.is_of(systems[tour.stops_won.size])
    and every index, stop in tour.stops_won { stop.survey.is_of(systems[index]) }
}

pub fn Play.record(self) -> Record {
  Record {
    sky: @sky,
    steps: @steps,
    trials: @bench.slots.map(slot => slot.guess()),
    held: @bench.held,
    gap: @bench.gap,
    tour: @tour.map(tour => tour.stops_won.map(stop => stop.steps)),
  }
}

pub fn Play.is_over(self) -> Bool { @survey.stage() != :searching }

// The tour as it would be after flying on. It's none unless a stop is won and there's another.
pub fn Play.onward(self) -> Tour? {
  claim (result is not none)
    == (@tour is not none and @survey.stage() == :won and @sky.level != :quartet)

  (try @tour).after(Stop { survey: @survey, steps: @steps })
}

// A tour goes on after a stop that's over, if that was won and isn't the last.
pub fn Play.has_ended(self) -> Bool { @is_over() and @onward() is none }

// The scans used at this stop and all earlier ones, or on this single sky.
pub fn Play.scans_used(self) -> Int { (@tour?.scans_used() else 0) + @survey.notes.scans.size }

// The same for the moons that have been named.
pub fn Play.moons_named(self) -> Int { (@tour?.moons_named() else 0) + @survey.notes.moons.size }

pub fn Play.scan(edit self, aim: Place) -> ScanResult {
  outcome = @survey.scan(aim)
  if outcome is :measured(gaps) {
    @steps.push(:scanned(aim))
    for gap in gaps { @bench.notice(gap, Strip.around(aim), @survey.notes) }
  }

  outcome
}

pub fn Play.study(edit self, gap: Place) {
  if not @is_over() { @bench.study(gap, @survey.notes) }
}

pub fn Play.hold(edit self, index: Size) { @bench.hold(index) }

pub fn Play.place_trial(edit self, orbit: Orbit) { @bench.place(orbit) }

pub fn Play.put(edit self, placement: Placement) { @bench.put(placement) }

// Names the orbit of the trial moon in hand. It's none if that can't be named.
pub fn Play.name_orbit(edit self) -> Verdict? {
  guess = try @bench.held_trial()
  if not @bench.can_name(@survey.notes) { return none }

  verdict = @survey.name_orbit(guess)
  @steps.push(:named(@bench.held, guess))
  if verdict is :discovered(moon) {
    @bench.settle(moon, @survey.notes)
  } else {
    @bench.remove_trial()
  }

  if @is_over() { @bench.close(@survey.revealed_moons()) }
  verdict
}

pub fn Play.give_up(edit self) {
  if @is_over() { return }
  @survey.give_up()
  @steps.push(:gave_up)
  @bench.close(@survey.revealed_moons())
}

// The systems are those of the tour's four stops.
pub fn Play.fly_on(edit self, systems: [System]) {
  claim if old @onward() is none { identical(self, old self) }
  claim if old @onward() is not none {
    @sky == SkyId { level: old @sky.level.harder(), number: old @sky.number }
      and @survey.is_of(systems[Int(@sky.level)])
      and @survey.scans_left() == old @survey.scans_left() + @sky.level.par
      and @survey.miss_count() == old @survey.miss_count()
      and @survey.notes == Notebook {}
      and @survey.stage() == :searching
  }

  tour = @onward() else return
  self = Play.restore_sky(Record { sky: tour.sky() }, systems[tour.sky().stop()], tour: tour)
}

// So a reload never gives back a scan or a miss, and never loses a gap or a moon.
pub fn resuming_restores_the_survey(play: Play, system: System) -> Bool {
  proved require play.survey.as_dealt() == new_survey(play.sky, system, play.tour)
  claim result

  Play.restore_sky(play.record(), system, tour: play.tour).survey == play.survey
}

// Scans used and scans left add up to the pars of the stops reached, and a second miss loses.
pub proof fn tour_keeps_its_accounts(play: Play, tour: Tour) {
  require play.tour == some(tour)

  spec used =
    tour.stops_won.sum(stop => stop.survey.notes.scans.size) + play.survey.notes.scans.size
  spec misses =
    tour.stops_won.sum(stop => stop.survey.notes.misses.size) + play.survey.notes.misses.size
  claim used + play.survey.scans_left() == [4, 10, 19, 30][Int(play.sky.level)]
  claim used == play.scans_used() and misses == play.survey.miss_count()
  claim if misses >= 2 { play.survey.stage() == :lost }
  claim tour.stops_won.size == Int(play.sky.level)
}
