// Names for the planets and moons, which follow from a sky's number.
import ./rules/dealer { SkyId, saturn }

const stars: List<Text> = [
  "Alcor", "Mizar", "Vega", "Deneb", "Altair", "Capella", "Spica", "Rigel", "Mira", "Castor",
  "Pollux", "Antares", "Algol",
]

const moons: List<Text> = [
  "Aria", "Largo", "Rondo", "Coda", "Vesper", "Cadence", "Presto", "Lyra", "Tango", "Minuet",
  "Carol", "Bolero", "Tabla", "Viola", "Calypso", "Reed", "Pavane", "Tremolo", "Samba",
]

pub fn planet(sky: SkyId) -> Text {
  if sky == saturn { return "Saturn" }
  "{stars[(sky.number + Int(sky.level)) % stars.size]} {sky.number}"
}

pub fn moon(sky: SkyId, slot_index: Size) -> Text {
  if sky == saturn { return "Mimas" }
  moons[(sky.number + Int(sky.level) + 7 * slot_index) % moons.size]
}
