import ../rules/dealer { Level, last_sky_number }

test "any two planets of one number are at least a quarter of the color wheel apart" {
  for number in 0..=last_sky_number {
    wheel = Level.all.map(level => hue_of(SkyId { level, number }) % 360).sorted()
    for index in 0..4 {
      expect (wheel[(index + 1) % 4] - wheel[index]).floor_mod(360) >= 90
    }
  }
}
