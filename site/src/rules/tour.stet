// A Grand Tour visits the four levels' skies of one number, and carries its scans and its misses
// from each stop to the next.
import ./dealer { Level, SkyId, last_sky_number }
import ./record { Step, played }
import ./survey { Survey }

pub type TourNumber = Int where 1 <= it <= last_sky_number

pub const stop_count = 4

pub data Stop { survey: Survey, steps: List<Step> }

// The part of a tour that's been left behind. The stop that it has reached is in a `Play`.
pub type Tour { pub readonly number: TourNumber, pub readonly stops_won: List<Stop> = [] }
  claim @stops_won.size < stop_count
  // No stop is reached until every earlier one is won, by steps that are saved.
  claim every stop in @stops_won {
    stop.survey.stage() == :won and played(stop.survey.as_dealt(), stop.steps) == some(stop.survey)
  }
  // Each stop started with its par, and with the scans and misses that the one before left it.
  claim every index, stop in @stops_won {
    stop.survey.scan_limit == scans_after(@stops_won[..index])
      and stop.survey.earlier_misses == misses_after(@stops_won[..index])
  }

spec fn scans_after(stops: [Stop]) -> Int {
  (stops.last()?.survey.scans_left() else 0) + [4, 6, 9, 11][stops.size]
}

spec fn misses_after(stops: [Stop]) -> Int { stops.last()?.survey.miss_count() else 0 }

pub fn Tour.new(number: TourNumber) -> Tour { Tour { number } }

// The stop that's been reached.
pub fn Tour.sky(self) -> SkyId { SkyId { level: Level.all[@stops_won.size], number: @number } }

pub fn Tour.scans_on_arrival(self) -> Size {
  claim result == scans_after(@stops_won)
  claim @scans_used() + result == [4, 10, 19, 30][@stops_won.size]

  (@stops_won.last()?.survey.scans_left() else 0) + @sky().level.par
}

pub fn Tour.scans_used(self) -> Int { @stops_won.sum(stop => stop.survey.notes.scans.size) }

pub fn Tour.moons_named(self) -> Int { @stops_won.sum(stop => stop.survey.notes.moons.size) }

pub fn Tour.misses(self) -> Int {
  claim result == misses_after(@stops_won) and 0 <= result <= 1

  @stops_won.sum(stop => stop.survey.notes.misses.size)
}

// The tour once it has left the stop that it's reached, if it can.
pub fn Tour.after(self, take stop: Stop) -> Tour? {
  proved require played(stop.survey.as_dealt(), stop.steps) == some(stop.survey)
  proved require stop.survey.scan_limit == @scans_on_arrival()
    and stop.survey.earlier_misses == @misses()

  if stop.survey.stage() != :won or @stops_won.size + 1 == stop_count { return none }
  Tour { ..self, stops_won: @stops_won + [stop] }
}
