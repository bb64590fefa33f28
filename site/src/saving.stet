// Keeps each game in the browser's storage, and keeps up with what other tabs save there.
import storage
import ./game
import ./rules/crossing
import ./rules/deals { Deals }
import ./rules/game_id { GameId }
import ./rules/journal { Journal }
import ./rules/play { Play }
import ./rules/record { Record }
import ./rules/score { earned_stars, tour_score }

live saved = storage.slot("journal", Journal {}, on.outside_change: catch_up())
pub live journal = @saved.value

// Until this is true the game is only a stand-in, which mustn't be saved.
var has_opened = false

// The open game, as this tab last knew it to be saved.
var last_saved = Record(game.id)

// The whole journal, as this tab last knew it.
var last_seen = Journal {}

// For each game that this tab has saved, the record that its latest save replaced.
var replaced = Map<GameId, Record>()

// A tab that was frozen may have missed a save. If so, this runs `catch_up` before it returns,
// which may change both the journal and the open game.
pub fn hear_other_tabs() { @saved.read_again() }

pub fn open(id: GameId) {
  game.open(@journal.record_of(id))
  (@has_opened, @last_saved, @last_seen) = (true, game.progress, @journal)
}

task save_each_move {
  run while @has_opened
  restart on game.progress

  // A game that's only being looked at keeps its place among the others.
  if game.progress == @last_saved { return }

  // A tab that was frozen may have missed a save. It catches up on the steps first, but keeps the
  // trial moons that its player is working with, unless the tour has left their stop.
  mine = game.progress
  hear_other_tabs()
  joined = game.progress
  if joined != mine and joined.sky == mine.sky {
    game.open(Record { ..mine, steps: joined.steps, tour: joined.tour })
  }

  save()
}

fn save() {
  @last_saved = game.progress
  keep(game.play)
}

fn keep(play: Play) {
  (record, stars, ended_tour) = (play.record(), earned_stars(play).size, tour_score(play))

  // Saving back what another tab has just saved could overwrite its next move.
  if @journal.games.has(record) { return }
  @replaced[record.id()] = @journal.record_of(record.id())
  @saved.change(latest => {
    latest.keep(record, stars)
    if ended_tour is some(score) { latest.note_ended_tour(score) }
  })

  @last_seen = @journal
}

fn catch_up() {
  seen = replace(edit @last_seen, @journal)

  // Storage that's been cleared stays so.
  if @saved.found is none { return }
  put_back_own_games(seen)
  follow_open_game(seen)
}

// Another tab's save may have landed on top of this one's, whichever game that tab was playing.
fn put_back_own_games(seen: Journal) {
  for mine in seen.games {
    before = @replaced.get(mine.id()) else continue
    if @journal.games.has(mine) or @journal.has_pushed_out(mine.id(), seen) { continue }
    found = @journal.find(mine.id()) else mine

    // A save of another game only carries the old record along, and has no say in the trial moons.
    is_carried_along = found == before and @journal.games.last() != some(found)
    deals = Deals(mine.id())
    keep(deals.restore(crossing.mended(if is_carried_along { mine } else { found }, mine, deals)))
  }
}

// Another tab may be playing the same game, and a save from either could undo the other's moves.
fn follow_open_game(seen: Journal) {
  record = @journal.find(game.id) else return
  if record == game.progress or seen.games.has(record) { return }

  // A game that was pushed out may have been begun afresh, and an idle tab adds nothing to that.
  if game.progress == @last_saved and @journal.has_pushed_out(game.id, seen) {
    game.open(record)
  } else {
    game.open(crossing.mended(record, @last_saved, game.deals).followed_by(game.progress))
  }

  save()
}
