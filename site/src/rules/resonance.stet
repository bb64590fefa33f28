// The arithmetic of orbital rhythm. Every place in the sky is known by how long one lap takes
// there, and all of it is counted in whole numbers, so that a ratio is exact and never just close.

// A moon's lap, in hundredths of an hour.
pub type Orbit = Int where innermost_orbit <= it <= outermost_orbit

pub const innermost_orbit = 1700
pub const outermost_orbit = 3800

// The laps of ring dust are counted in ticks. Sixty of them make a hundredth of an hour, since
// every ratio divides sixty evenly.
pub const ticks_per_hundredth = 60
pub const ticks_per_hour = 100 * ticks_per_hundredth

// A place in the ring, as the ticks that its dust takes to make a lap.
pub type Place = Int where inner_edge <= it <= outer_edge

pub const inner_edge = 7 * ticks_per_hour
pub const outer_edge = 16 * ticks_per_hour

// The rhythms that clear a gap, from a moon's innermost gap to its outermost.
pub table Ratio | dust_laps: Int | moon_laps: Int {
  three_to_one  | 3              | 1
  five_to_two   | 5              | 2
  two_to_one    | 2              | 1
  five_to_three | 5              | 3
  three_to_two  | 3              | 2
}

pub fn Ratio.label(self) -> Text { "{@dust_laps}:{@moon_laps}" }

// The lap, in ticks, of dust that keeps this rhythm with a moon. It may lie outside the ring.
pub fn dust_lap(moon: Orbit, ratio: Ratio) -> Int {
  // The dust's laps take exactly as long as the moon's.
  claim result * ratio.dust_laps == moon * ticks_per_hundredth * ratio.moon_laps

  moon * ticks_per_step(ratio)
}

// How far a gap moves when its moon moves by a hundredth of an hour.
pub fn ticks_per_step(ratio: Ratio) -> Int {
  ticks_per_hundredth * ratio.moon_laps / ratio.dust_laps
}

pub fn clears(moon: Orbit, gap: Place) -> Bool {
  claim result == any ratio: Ratio {
    gap * ratio.dust_laps == moon * ticks_per_hundredth * ratio.moon_laps
  }

  Ratio.all.any(ratio => dust_lap(moon, ratio) == gap)
}

pub fn gaps_of(moon: Orbit) -> List<Place> {
  claim every gap: Place { result.has(gap) == clears(moon, gap) }
  claim result.all_distinct(gap => gap)

  Ratio.all.filter_map(ratio => Place.of(dust_lap(moon, ratio)))
}

// The nearest orbit to the one that would clear this gap by this ratio, if a moon can be there.
pub fn suspect(gap: Place, ratio: Ratio) -> Orbit? {
  // The moon that did clear the gap is never overlooked.
  claim every moon: Orbit {
    if dust_lap(moon, ratio) == gap { result == some(moon) }
  }

  step = ticks_per_step(ratio)
  Orbit.of((gap + step / 2) / step)
}

pub fn suspects(gap: Place) -> List<Orbit> {
  // Any gap could belong to several ratios, though only to the nearest hundredth of an hour.
  claim result.size >= 2 and result[0] != result[1]
  claim every moon: Orbit {
    if clears(moon, gap) { result.has(moon) }
  }

  Ratio.all.filter_map(ratio => suspect(gap, ratio))
}

pub fn orbit_text(moon: Orbit) -> Text { hundredths_text(moon) }

// The instrument reads to a hundredth of an hour. More digits would hint at the ratio.
pub fn place_text(place: Place) -> Text {
  hundredths_text((place + ticks_per_hundredth / 2) / ticks_per_hundredth)
}

fn hundredths_text(hundredths: Int) -> Text {
  "{hundredths / 100}.{(hundredths % 100).zero_pad(2)}"
}
