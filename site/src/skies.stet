// Going from one sky or tour to another, and keeping each one's game. The address says which is
// open, so a link shares it.
import router
import storage
import ./game
import ./rules/choices
import ./rules/crossing
import ./rules/dealer { Level, SkyId }
import ./rules/deals { Deals }
import ./rules/game_id { GameId }
import ./rules/journal { Journal }
import ./rules/play { Play }
import ./rules/record { Record }
import ./rules/score { TourScore, earned_stars, tour_score }
import ./rules/tour { TourNumber }

live saved = storage.slot("journal", Journal {}, on.outside_change: catch_up())

// Until this is true the game is only a stand-in, which mustn't be saved.
var has_opened = false

// The open game, as this tab last knew it to be saved.
var last_saved = Record(game.id)

// The whole journal, as this tab last knew it.
var last_seen = Journal {}

// For each game that this tab has saved, the record that its latest save replaced.
var replaced = Map<GameId, Record>()

task follow_address {
  restart on router.url

  @saved.read_again()
  linked = GameId.read(router.query("tour") else "", router.query("sky") else "")
  id = linked else @saved.value.games.last()?.id() else GameId.single(dealer.saturn)
  game.open(@saved.value.record_of(id))
  (@has_opened, @last_saved, @last_seen) = (true, game.progress, @saved.value)
  if linked is none { router.replace(address(id)) }
}

fn address(id: GameId) -> Href {
  match id {
    :single(sky) => "?sky={sky.code()}"
    :tour(number) => "?tour={number}"
  }
}

task save_each_move {
  run while @has_opened
  restart on game.progress

  // A game that's only being looked at keeps its place among the others.
  if game.progress == @last_saved { return }

  // A tab that was frozen may have missed a save. It catches up on the steps first, but keeps the
  // trial moons that its player is working with, unless the tour has left their stop.
  mine = game.progress
  @saved.read_again()
  joined = game.progress
  if joined != mine and joined.sky == mine.sky {
    game.open(Record { ..mine, steps: joined.steps, tour: joined.tour })
  }

  save()
}

fn save() {
  @last_saved = game.progress
  keep(game.play)
}

fn keep(play: Play) {
  (record, stars, ended_tour) = (play.record(), earned_stars(play).size, tour_score(play))

  // Saving back what another tab has just saved could overwrite its next move.
  if @saved.value.games.has(record) { return }
  @replaced[record.id()] = @saved.value.record_of(record.id())
  @saved.change(journal => {
    journal.keep(record, stars)
    if ended_tour is some(score) { journal.note_ended_tour(score) }
  })

  @last_seen = @saved.value
}

fn catch_up() {
  seen = replace(edit @last_seen, @saved.value)

  // Storage that's been cleared stays so.
  if @saved.found is none { return }
  put_back_own_games(seen)
  follow_open_game(seen)
}

// Another tab's save may have landed on top of this one's, whichever game that tab was playing.
fn put_back_own_games(seen: Journal) {
  for mine in seen.games {
    before = @replaced.get(mine.id()) else continue
    if @saved.value.games.has(mine) or @saved.value.has_pushed_out(mine.id(), seen) { continue }
    found = @saved.value.find(mine.id()) else mine

    // A save of another game only carries the old record along, and has no say in the trial moons.
    is_carried_along = found == before and @saved.value.games.last() != some(found)
    deals = Deals(mine.id())
    keep(deals.restore(crossing.mended(if is_carried_along { mine } else { found }, mine, deals)))
  }
}

// Another tab may be playing the same game, and a save from either could undo the other's moves.
fn follow_open_game(seen: Journal) {
  record = @saved.value.find(game.id) else return
  if record == game.progress or seen.games.has(record) { return }

  // A game that was pushed out may have been begun afresh, and an idle tab adds nothing to that.
  if game.progress == @last_saved and @saved.value.has_pushed_out(game.id, seen) {
    game.open(record)
  } else {
    game.open(crossing.mended(record, @last_saved, game.deals).followed_by(game.progress))
  }

  save()
}

pub fn best_stars(level: Level) -> Size { @saved.value.best(level) }

pub fn best_tour() -> TourScore? { @saved.value.best_tour }

pub fn unfinished_tour() -> TourNumber? { choices.unfinished_tour(@saved.value.games) }

pub fn open_tour(number: TourNumber) { router.push(address(:tour(number))) }

pub fn deal_new_tour() {
  @saved.read_again()
  numbers = choices.new_tours(@saved.value.games, game.id)
  open_tour(numbers[Random.below(numbers.size)])
}

pub fn deal_new(level: Level) {
  // Another tab may have begun a sky that this one hasn't heard of.
  @saved.read_again()
  skies = choices.new_skies(@saved.value.games, level, game.sky)
  router.push(address(:single(skies[Random.below(skies.size)])))
}
