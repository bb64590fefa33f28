// What's kept between visits: the latest games, and the best scores.
import json { Json }
import ./dealer { Level }
import ./game_id { GameId }
import ./record { Record }
import ./score { TourScore }

const games_kept = 30

// The game that was played last comes last.
pub data Journal {
  games: List<Record> = [],
  best_stars: Map<Level, Size> = Map(),
  best_tour: TourScore? = none,
}

pub Journal is Json

pub fn Journal.find(self, id: GameId) -> Record? { @games.first_where(game => game.id() == id) }

pub fn Journal.record_of(self, id: GameId) -> Record { @find(id) else Record(id) }

// Whether 30 games seem to have been played since this one, going by the journal as it was `seen`
// before. Those that came after it there count as later, and so do any that are new or changed.
pub fn Journal.has_pushed_out(self, id: GameId, seen: Journal) -> Bool {
  claim if @games.size < 30 { not result }
  claim if @games.size >= 30 and every game in @games { not seen.games.has(game) } { result }

  position = seen.games.find_where(game => game.id() == id) else -1
  no_later = seen.games[..position + 1]
  @games.count(game => not no_later.has(game)) >= games_kept
}

pub fn Journal.best(self, level: Level) -> Size { @best_stars.get(level) else 0 }

pub fn Journal.keep(edit self, take record: Record, stars: Size) {
  spec kept = old record
  claim if kept.is_begun() {
    @record_of(kept.id()) == kept and @games.last() == some(kept)
  }

  // Nobody's play is dropped until 30 other games have been begun. The exact claim below implies
  // this, but it mirrors the code, so one slip could get into both.
  spec others = (old @games).filter(game => game.id() != kept.id() and game.is_begun())
  claim every game in others {
    @games.has(game) or (@games.size >= 30 and every other in @games { other.is_begun() })
  }

  // The other games stay as they were, except that the oldest goes to make room.
  claim @games
    == if not kept.is_begun() {
      others
    } else if others.size < 30 {
      others + [kept]
    } else {
      others[1..] + [kept]
    }

  // A worse game never costs a level its stars, no game changes another level's, and no tour any.
  claim every level: Level {
    @best(level)
      == if kept.id() is :single(sky) and level == sky.level {
        max((old self).best(level), stars)
      } else {
        (old self).best(level)
      }
  }

  claim @best_tour == old @best_tour

  if record.id() is :single(sky) { @best_stars[sky.level] = max(@best(sky.level), stars) }
  @games.retain(game => game.id() != record.id() and game.is_begun())
  if not record.is_begun() { return }
  @games.push(record)
  if @games.size > games_kept { _ = @games.remove(0) }
}

pub fn Journal.note_ended_tour(edit self, score: TourScore) {
  claim identical(self, Journal { ..old self, best_tour: @best_tour })
  claim @best_tour == some(score) or @best_tour == old @best_tour

  // No tour that's ended is better than the best.
  claim @best_tour is some(best)
    and not score.beats(best)
    and (if old @best_tour is some(before) { not before.beats(best) })

  if @best_tour?.beats(score) != some(true) { @best_tour = score }
}
