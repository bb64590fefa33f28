// Keeps each game in the browser's storage, and keeps up with what other tabs save there.
// rules/crossing.stet says how two tabs' saves are joined.
import storage
import ./game
import ./rules/crossing { Memory }
import ./rules/game_id { GameId }
import ./rules/journal { Journal }
import ./rules/play { Play }
import ./rules/record { Record }
import ./rules/score { earned_stars, tour_score }

live slot = storage.slot("journal", Journal {}, on.outside_change: catch_up())
pub live journal = @slot.value

// Until this is true the game is only a stand-in, which mustn't be saved.
var has_opened = false
var memory = Memory { open_game: Record(game.id) }

pub fn open(id: GameId) {
  game.open(@journal.record_of(id))
  (@has_opened, @memory.open_game, @memory.journal) = (true, game.progress, @journal)
}

// A tab that was frozen may have missed a save. If so, this runs `catch_up` before it returns, and
// that may change both the journal and the open game.
pub fn hear_other_tabs() { @slot.read_again() }

task save_each_move {
  run while @has_opened
  restart on game.progress

  // A game that's only being looked at keeps its place among the others.
  if game.progress == @memory.open_game { return }

  mine = game.progress
  hear_other_tabs()
  caught_up = game.progress
  if crossing.with_own_trials(caught_up, mine) is some(record) { game.open(record) }
  save_open_game()
}

fn catch_up() {
  before = @memory
  @memory.journal = @journal

  // Storage that's been cleared stays so.
  if @slot.found is none { return }
  for mine in before.journal.games {
    if before.put_back(mine, @journal) is some(play) { save(play) }
  }

  if before.follow(game.progress, @journal, game.deals) is some(record) {
    game.open(record)
    save_open_game()
  }
}

fn save_open_game() {
  @memory.open_game = game.progress
  save(game.play)
}

fn save(play: Play) {
  (record, stars, ended_tour) = (play.record(), earned_stars(play).size, tour_score(play))

  // Saving back what another tab has just saved could overwrite its next move.
  if @journal.games.has(record) { return }
  @memory.replaced[record.id()] = @journal.record_of(record.id())
  @slot.change(latest => {
    latest.keep(record, stars)
    if ended_tour is some(score) { latest.note_ended_tour(score) }
  })

  @memory.journal = @journal
}
