// Going from one sky or tour to another. The address says which is open, so a link shares it.
import router
import ./game
import ./rules/choices
import ./rules/dealer { Level }
import ./rules/game_id { GameId }
import ./rules/tour { TourNumber }
import ./saving

task follow_address {
  restart on router.url

  saving.hear_other_tabs()
  linked = GameId.read(router.query("tour") else "", router.query("sky") else "")
  id = linked else saving.journal.games.last()?.id() else GameId.single(dealer.saturn)
  saving.open(id)
  if linked is none { router.replace(address(id)) }
}

fn address(id: GameId) -> Href {
  match id {
    :single(sky) => "?sky={sky.code()}"
    :tour(number) => "?tour={number}"
  }
}

pub fn open_tour(number: TourNumber) { router.push(address(:tour(number))) }

pub fn deal_new_tour() {
  saving.hear_other_tabs()
  numbers = choices.new_tours(saving.journal.games, game.id)
  open_tour(numbers[Random.below(numbers.size)])
}

pub fn deal_new(level: Level) {
  saving.hear_other_tabs()
  skies = choices.new_skies(saving.journal.games, level, game.sky)
  router.push(address(:single(skies[Random.below(skies.size)])))
}
