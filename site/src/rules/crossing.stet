// A browser can't lock its storage, so one tab's save may land on top of another's. When a tab
// hears of another's save, saving.stet applies these in order:
//
// 1. `Memory.put_back`, to each game that this tab has saved, whether or not it's open.
// 2. `Memory.follow`, to the open game.
// 3. `with_own_trials`, to the open game, if the tab only heard as it came to save a move.
//
// The first two both join steps by `mended`. Trial moons can't be joined, so one tab's have to do.
import ./deals { Deals }
import ./game_id { GameId }
import ./journal { Journal }
import ./play { Play }
import ./record { Record }

// What a tab knew before it heard. Each field answers one question.
pub data Memory {
  // Has this tab a move to save? This is the open game, as it was opened or last saved.
  open_game: Record,
  // What has the other tab changed? This is the journal, as this tab last saw it.
  journal: Journal = Journal {},
  // Which games has this tab saved? Each has the record that its latest save replaced.
  replaced: Map<GameId, Record> = Map(),
}

// The game to save again, if `mine` is this tab's to look after, and a crossed save has undone it.
pub fn Memory.put_back(self, mine: Record, now: Journal) -> Play? {
  replaced = try @replaced.get(mine.id())
  if now.games.has(mine) or now.has_pushed_out(mine.id(), @journal) { return none }
  found = now.find(mine.id()) else mine

  // A save of another game only carries the old record along, and has no say in the trial moons.
  is_carried_along = found == replaced and now.games.last() != some(found)
  deals = Deals(mine.id())
  deals.restore(mended(if is_carried_along { mine } else { found }, mine, deals))
}

// What the open game becomes, if there's a new save of it. A move that's still to be saved goes
// last.
pub fn Memory.follow(self, playing: Record, now: Journal, deals: Deals) -> Record? {
  found = try now.find(playing.id())
  if found == playing or @journal.games.has(found) { return none }

  // A game that was pushed out may have been begun afresh, and an idle tab adds nothing to that.
  if playing == @open_game and now.has_pushed_out(playing.id(), @journal) { return found }
  mended(found, @open_game, deals).followed_by(playing)
}

// A player who has just moved keeps the trial moons that they're working with. It's none if
// following changed nothing, or if the tour has left those moons' stop.
pub fn with_own_trials(followed: Record, mine: Record) -> Record? {
  if followed == mine or followed.sky != mine.sky { return none }
  Record { ..mine, steps: followed.steps, tour: followed.tour }
}

// Puts back the steps that this tab had saved, if the record that it has now found lacks them. The
// found steps go first. But an ending among those would leave this tab's scans and misses too late
// to count, so they go second if that order has more of them count.
fn mended(found: Record, saved_before: Record, deals: Deals) -> Record {
  require found.id() == saved_before.id()

  usual = found.followed_by(saved_before)
  if usual == found { return usual }
  other = saved_before.followed_by(found)
  if spent(other, deals) > spent(usual, deals) { other } else { usual }
}

fn spent(record: Record, deals: Deals) -> (Int, Int) {
  play = deals.restore(record)
  (play.survey.miss_count(), play.scans_used())
}
