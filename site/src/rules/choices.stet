// Which games are on offer next, given those that are kept.
import ./dealer { Level, SkyId, last_sky_number }
import ./deals { Deals }
import ./game_id { GameId }
import ./record { Record }
import ./tour { TourNumber }

// The skies that may be dealt as new. Number 0, which is Saturn's, never is.
pub fn new_skies(kept: [Record], level: Level, open: SkyId) -> List<SkyId> {
  claim every sky: SkyId {
    result.has(sky)
      == (sky.level == level
        and sky.number > 0
        and sky != open
        and every game in kept { game.id() != :single(sky) and game.id() != :tour(sky.number) })
  }

  skies = List.filled_by(last_sky_number, index => SkyId { level, number: index + 1 })
  prove every sky: SkyId {
    if sky.level == level and sky.number > 0 { skies[sky.number - 1] == sky }
  }

  skies.filter(sky => sky != open and not kept.any(game => visits(game, sky)))
}

fn visits(game: Record, sky: SkyId) -> Bool {
  game.sky == sky or (game.is_tour() and game.sky.number == sky.number)
}

// The tours that may be dealt as new.
pub fn new_tours(kept: [Record], open: GameId) -> List<TourNumber> {
  claim every number: TourNumber {
    result.has(number)
      == (open != :tour(number) and every game in kept {
        game.id() != :tour(number)
          and every level: Level { game.id() != :single(SkyId { level, number }) }
      })
  }

  numbers: List<TourNumber> = List.filled_by(last_sky_number, index => index + 1)
  prove every number: TourNumber { numbers[number - 1] == number }

  numbers.filter(
    number => open != :tour(number) and not kept.any(game => game.sky.number == number)
  )
}

// The tour to continue is the unfinished one that was played last. Only playing a tour's steps
// again can tell whether it has ended.
pub fn unfinished_tour(kept: [Record]) -> TourNumber? {
  for game in reverse kept {
    if game.id() is :tour(number) and not Deals(game.id()).restore(game).has_ended() {
      return number
    }
  }

  none
}
