// Makes a sky from its level and its number, the same way every time.
import json { Json }
import random { Rng }
import ./assistant { Move }
import ./resonance {
  Orbit, Place, Ratio, dust_lap, gaps_of, inner_edge, innermost_orbit, outer_edge, outermost_orbit,
  ticks_per_hour, ticks_per_hundredth,
}
import ./smudge { blur }
import ./survey { Survey }
import ./system { System }

// Par is about the number of scans that the assistant needs for a typical sky.
pub table Level | title: Str | moon_count: Size | smudge_count: Size | par: Size
    | scan_limit: Size {
  solo    | "Solo"    | 1 | 2 | 4  | 7
  duet    | "Duet"    | 2 | 4 | 6  | 9
  trio    | "Trio"    | 3 | 5 | 9  | 12
  quartet | "Quartet" | 4 | 6 | 11 | 14
}

pub Level is Json

pub fn Level.harder(self) -> Level { Level.all.get(Int(self) + 1) else self }

pub const last_sky_number = 9999

pub type SkyNumber = Int where 0 <= it <= last_sky_number

pub data SkyId { level: Level, number: SkyNumber }
pub SkyId is Json

// Where a sky comes on the tour of its number, counting from 0.
pub fn SkyId.stop(self) -> Size { Int(@level) }

// How a sky is written in a link, as in "trio-42".
pub fn SkyId.code(self) -> Text { "{@level.name}-{@number}" }

pub fn SkyId.read(code: Str) -> SkyId? {
  (level, some(number)) = code.cut('-') else return none
  SkyId { level: try Level.from_name(level), number: try SkyNumber.of(try number.to_int()) }
}

// The first sky that anyone sees has Saturn, and Mimas at its real period.
pub const saturn = SkyId { level: :solo, number: 0 }
const mimas = 2262

pub data Deal { system: System, smudges: List<Place> }

pub fn deal(id: SkyId) -> Deal {
  if id == saturn { return deal_saturn() }

  var rng = random.stream(id.number, Int(id.level))
  loop {
    system = propose_system(edit rng, id.level.moon_count) else continue
    smudges = propose_smudges(edit rng, system, id.level.smudge_count) else continue
    moves = try_out(system, smudges, id.level.par) else continue

    // A sky that gives itself away is no fun either.
    if moves.count(move => move is :scan(_)) >= id.level.par - 1 { return Deal { system, smudges } }
  }
}

// The published skies were chosen with ties broken in the system's order, so another order would
// move some of them.
fn try_out(system: System, smudges: [Place], par: Size) -> List<Move>? {
  gaps = system.gaps()
  assistant.solve(
    Survey(system, par),
    smudges,
    gap => gaps.find(gap) else panic("every gap has a moon"),
  )
}

fn deal_saturn() -> Deal {
  Deal {
    system: System.of([mimas]) else panic("a lone moon is always fair"),
    smudges: [1130 * ticks_per_hundredth, 1245 * ticks_per_hundredth],
  }
}

// A proposal that has no room left is dropped after this many draws.
const draws = 60

fn propose_system(edit rng: Rng, moon_count: Size) -> System? {
  var moons = List<Orbit>()
  for _ in 0..draws {
    moon: Orbit = innermost_orbit + rng.below(outermost_orbit - innermost_orbit + 1)
    if is_easy_to_chart(moon, moons) and System.of(copy moons + [moon]) is not none {
      moons.push(moon)
    }

    if moons.size == moon_count { return System.of(moons) }
  }

  none
}

// A moon keeps an hour and a half from the others, and has no rhythm right at the ring's edge.
fn is_easy_to_chart(moon: Orbit, others: [Orbit]) -> Bool {
  others.all(other => (moon - other).abs() >= 150) and Ratio.all.all(ratio => {
    lap = dust_lap(moon, ratio)
    min((lap - inner_edge).abs(), (lap - outer_edge).abs()) >= ticks_per_hour / 8
  })
}

// Every moon shows through one smudge, so that none has to be found by luck. Some of the other
// smudges hide gaps too.
fn propose_smudges(edit rng: Rng, system: System, count: Size) -> List<Place>? {
  gaps = system.gaps()
  var smudges = List<Place>()
  for _ in 0..draws {
    smudge = if system.moons.get(smudges.size) is some(moon) {
      smudge_over(edit rng, gaps_of(moon))
    } else if rng.below(4) == 0 {
      smudge_over(edit rng, gaps)
    } else {
      thin_dust(edit rng, gaps)
    }

    if smudge is some(place) and is_clear_of(place, smudges) { smudges.push(place) }
    if smudges.size == count { return smudges.sorted() }
  }

  none
}

fn smudge_over(edit rng: Rng, gaps: [Place]) -> Place? {
  gap = gaps[rng.below(gaps.size)]
  Place.of(gap + gap * (rng.below(2 * blur + 1) - blur) / 10_000)
}

fn thin_dust(edit rng: Rng, gaps: [Place]) -> Place? {
  place: Place = inner_edge + rng.below(outer_edge - inner_edge)
  if is_clear_of(place, gaps) and is_clear_of(place, [inner_edge, outer_edge]) {
    place
  } else {
    none
  }
}

fn is_clear_of(place: Place, others: [Place]) -> Bool {
  others.all(other => (place - other).abs() >= place / 22)
}
