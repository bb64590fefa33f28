// Going from one sky to another, and keeping each one's game. The address says which is open, so a
// link shares it.
import router
import storage
import ./game
import ./rules/dealer { Level, SkyId }
import ./rules/journal { Journal, Record }

live saved = storage.slot("journal", Journal {}, on.outside_change: catch_up())

// Until this is true the game is only a stand-in, which mustn't be saved.
var has_opened = false

// Saving back what another tab has just saved could overwrite its next move.
live is_saved = @saved.value.games.has(game.progress)

task follow_address {
  restart on router.url

  @saved.read_again()
  linked = if router.query("sky") is some(code) { SkyId.read(code) } else { none }
  sky = linked else @saved.value.games.last()?.sky else dealer.saturn
  game.open(@saved.value.record_of(:single(sky)))
  @has_opened = true
  if linked is none { router.replace("?sky={sky.code()}") }
}

task save_each_move {
  run while @has_opened
  restart on game.progress

  if @is_saved { return }

  // A tab that was frozen may have missed a save. It catches up on the steps first, but keeps the
  // trial moons that its player is working with.
  mine = game.progress
  @saved.read_again()
  if game.progress != mine { game.open(Record { ..mine, steps: game.progress.steps }) }
  save()
}

fn save() {
  if @is_saved { return }
  (progress, stars) = (game.progress, game.stars.size)
  @saved.change(journal => journal.keep(progress, stars))
}

// Another tab may be playing the same sky, and a save from either could undo the other's moves.
fn catch_up() {
  record = @saved.value.games.first_where(other => other.id() == game.progress.id()) else return
  if record == game.progress { return }
  game.open(record.followed_by(game.progress))
  save()
}

pub fn best_stars(level: Level) -> Size { @saved.value.best(level) }

pub fn deal_new(level: Level) {
  // Another tab may have begun a sky that this one hasn't heard of.
  @saved.read_again()
  choices = @saved.value.new_skies(level, game.sky)
  router.push("?sky={choices[Random.below(choices.size)].code()}")
}
