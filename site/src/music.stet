// The sky as music. Pitch follows how often a thing goes round, so 2:1 is an octave and 3:2 a
// fifth.
import ./rules/resonance {
  Orbit, Place, Ratio, dust_lap, gaps_of, ticks_per_hour, ticks_per_hundredth,
}

// The times are in seconds.
pub data Note { hertz: F64, start: F64, length: F64 }

const bar_seconds = 1.2

// A lap of 12 hours is concert A.
fn pitch(ticks: Int) -> F64 { 440.0 * F64(12 * ticks_per_hour) / F64(ticks) }

pub fn chime(gaps: [Place]) -> List<Note> {
  List.filled_by(gaps.size, index => Note {
    hertz: pitch(gaps[index]),
    start: 0.14 * F64(index),
    length: 1.6,
  })
}

// One bar, in which the dust and the moon each sound at every lap. They begin and end together.
pub fn rhythm(moon: Orbit, ratio: Ratio) -> List<Note> {
  beats(dust_lap(moon, ratio), ratio.dust_laps) + beats(moon * ticks_per_hundredth, ratio.moon_laps)
}

fn beats(ticks: Int, laps: Int) -> List<Note> {
  List.filled_by(laps + 1, lap => Note {
    hertz: pitch(ticks),
    start: bar_seconds * F64(lap) / F64(laps),
    length: 0.35,
  })
}

// A moon's own note, and then its gaps, rising.
pub fn fanfare(moon: Orbit) -> List<Note> {
  chime(gaps_of(moon).reversed())
    + [Note { hertz: pitch(moon * ticks_per_hundredth), start: 0.0, length: 3.0 }]
}

test "two to one is an octave, with two beats against one" {
  expect rhythm(2400, :two_to_one).map(note => (note.hertz, note.start))
    == [(440.0, 0.0), (440.0, 0.6), (440.0, 1.2), (220.0, 0.0), (220.0, 1.2)]
}

expect fanfare(2400).map(note => note.hertz.round()) == [330.0, 367.0, 440.0, 550.0, 660.0, 220.0]
