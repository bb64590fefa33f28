// A planet's hidden moons. A System can only be made if it's fair, so no other kind can be dealt.
import ./resonance { Orbit, Place, Ratio, clears, dust_lap, gaps_of, ticks_per_hour }

// Two gaps can be told apart if their laps differ by at least this, which is 0.2 hours.
pub const resolution = ticks_per_hour / 5

pub type System { pub readonly moons: List<Orbit> }
  claim is_fair(@moons)

pub fn System.of(take moons: List<Orbit>) -> System? {
  claim (result is none) == not is_fair(moons)
  claim if result is some(system) { system.moons == moons }

  if not is_fair(moons) { return none }
  System { moons }
}

// This asks more than the brief does: all of a moon's gaps stand apart, and not just two.
fn is_fair(moons: [Orbit]) -> Bool {
  not moons.is_empty() and moons.all(moon => {
    moons.count(other => other == moon) == 1
      and moons.all(other => other == moon or stands_apart(moon, other))
  })
}

fn stands_apart(moon: Orbit, neighbor: Orbit) -> Bool {
  Ratio.all.all(ratio => {
    gap = Place.of(dust_lap(moon, ratio)) else return true
    Ratio.all.all(other => (gap - dust_lap(neighbor, other)).abs() >= resolution)
  })
}

pub spec fn System.has_gap(self, gap: Place) -> Bool {
  any moon in @moons { clears(moon, gap) }
}

pub fn System.gaps(self) -> List<Place> {
  // Every gap has a moon behind it, and every rhythm that falls in the ring has its gap.
  claim every gap: Place {
    result.has(gap) == any moon in @moons { clears(moon, gap) }
  }

  claim result.all_distinct(gap => gap)

  gaps = @moons.flat_map(gaps_of)
  proof no_gap_is_listed_twice(self, @moons.size)
  gaps
}

proof fn no_gap_is_listed_twice(system: System, count: Int) {
  require 0 <= count <= system.moons.size
  require every moon in system.moons { gaps_of(moon) returns _ }
  claim system.moons[..count].flat_map(gaps_of).all_distinct(gap => gap)

  if count == 0 { return }
  no_gap_is_listed_twice(system, count - 1)
  moons_keep_apart(system)
  spec (earlier, last) = (system.moons[..count - 1], system.moons[count - 1])

  prove every gap in earlier.flat_map(gaps_of) { not gaps_of(last).has(gap) }
}

// No guess is within 0.05 hours of two moons, and no gap belongs to two.
pub proof fn moons_keep_apart(system: System) {
  claim system.moons.all_distinct(moon => moon)
  claim every moon in system.moons {
    every other in system.moons { moon == other or (moon - other).abs() > 10 }
  }

  claim every moon in system.moons {
    every other in system.moons {
      every gap: Place {
        if clears(moon, gap) and clears(other, gap) { moon == other }
      }
    }
  }
}

spec fn can_be_told_apart(gap: Place, moon: Orbit, system: System) -> Bool {
  every neighbor in system.moons {
    every other: Place {
      if neighbor != moon and clears(neighbor, other) { 5 * (gap - other).abs() >= ticks_per_hour }
    }
  }
}

// The brief's rule for dealing, in its own words.
pub proof fn each_moon_leaves_two_clear_gaps(system: System, moon: Orbit) {
  require system.moons.has(moon)
  claim gaps_of(moon).size >= 2 and gaps_of(moon)[1] - gaps_of(moon)[0] >= resolution
  claim every gap in gaps_of(moon) { can_be_told_apart(gap, moon, system) }
}

pub proof fn gaps_keep_away(system: System, moon: Orbit, neighbor: Orbit, ratio: Ratio) {
  require system.moons.has(moon) and system.moons.has(neighbor) and moon != neighbor
  claim every gap: Place {
    if clears(moon, gap) { (gap - dust_lap(neighbor, ratio)).abs() >= resolution }
  }
}
