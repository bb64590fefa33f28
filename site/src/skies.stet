// Going from one sky to another. The address says which is open, so a link shares it.
import router
import ./game
import ./rules/dealer { Level, SkyId, last_sky_number }

pub fn follow_address() {
  linked = if router.query("sky") is some(code) { SkyId.read(code) } else { none }
  sky = linked else dealer.saturn
  game.open(sky)
  if linked is none { router.replace("?sky={sky.code()}") }
}

// The step from the current number is never 0, so this is never the sky that's already open.
pub fn deal_new(level: Level) {
  number = 1 + (game.sky.number + Random.below(last_sky_number - 1)) % last_sky_number
  router.push("?sky={SkyId { level, number }.code()}")
}
