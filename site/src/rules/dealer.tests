import codec
import sha256 { Sha256 }

// The brief's rules again, in hours and with none of the page's own arithmetic.
fn plain_gaps(moon: Int) -> List<F64> {
  [1.0 / 3.0, 2.0 / 5.0, 1.0 / 2.0, 3.0 / 5.0, 2.0 / 3.0]
    .map(part => F64(moon) / 100.0 * part)
    .filter(hours => 7.0 <= hours <= 16.0)
}

// The dealer's tie-break comes from the hidden moons, so the test uses one that a player could.
table needs_outer_gap_first(level: Level, number: SkyNumber) -> Bool {
  :trio    | 315 or 3560 or 4189 or 4413 or 7840 => true
  :quartet | 209 or 974 or 6149 or 6839 or 7187 or 9388 or 9483 => true
  _        | _                                   => false
}

fn check_deal(id: SkyId) {
  Deal { system, smudges } = deal(id)
  expect system.moons.size == id.level.moon_count and smudges.size == id.level.smudge_count
  direction = if needs_outer_gap_first(id.level, id.number) { -1 } else { 1 }
  expect assistant.solve(Survey(system, id.level.par), smudges, gap => direction * gap) is not none
  for moon in system.moons {
    others = system.moons.filter(other => other != moon).flat_map(other => plain_gaps(other))
    expect plain_gaps(moon).count(gap => others.all(other => (gap - other).abs() > 0.1999)) >= 2
    expect smudges.any(smudge => gaps_of(moon).any(gap => 1000 * (gap - smudge).abs() <= 7 * gap))
  }
}

// Nothing proves that the dealer's search ends, but there are few enough skies to try them all.
test "each moon has two clear gaps and a smudge, and the sky can be solved in par" {
  set_time_limit(2m)
  level = each(Level.all)
  for number in 0..=last_sky_number { check_deal(SkyId { level, number }) }
}

// A link or a saved game names its sky by number. If one of these changes, so have people's skies,
// so mend the dealer and not this table.
table published_fingerprint(level: Level) -> Str {
  :solo    => "e70620957aa33e1f"
  :duet    => "9ad1794bdf8b3013"
  :trio    => "db5c2d6694b6c573"
  :quartet => "5af29ddffb996ccb"
}

fn fingerprint(level: Level) -> Text {
  var hash = Sha256()
  for number in 0..=last_sky_number {
    Deal { system, smudges } = deal(SkyId { level, number })
    for moon in system.moons { hash.add("moon {moon}\n") }
    for smudge in smudges { hash.add("smudge {smudge}\n") }
  }

  codec.hex(hash.digest()[..8])
}

test "every sky keeps the moons and smudges that it was published with" {
  set_time_limit(2m)
  level = each(Level.all)
  expect fingerprint(level) == published_fingerprint(level)
}

test "a sky's number decides its moons" {
  moons = deal(SkyId { level: :trio, number: 7 }).system.moons
  expect moons == deal(SkyId { level: :trio, number: 7 }).system.moons
  expect moons != deal(SkyId { level: :trio, number: 8 }).system.moons
}

// The false smudge lies where a moon at 18.85 hours would clear a gap, which costs it a scan.
// The gaps at 11.31 and 13.57 hours would fit a moon at 33.93 too, so it takes the one at 7.54.
test "the assistant finds Mimas with four scans, but not with three" {
  Deal { system, smudges } = deal(saturn)
  expect assistant.solve(Survey(system, 4), smudges, gap => gap)
    == some([:scan(67_800), :scan(75_400), :scan(81_432), :scan(45_240), :name(2262)])
  expect assistant.solve(Survey(system, 3), smudges, gap => gap) is none
}

test "a sky's code reads back" (sky: SkyId) { expect SkyId.read(sky.code()) == some(sky) }

expect SkyId.read(each("", "trio", "trio-", "trio--1", "trio-10000", "octet-1")) is none
