// What's dealt for each of a game's skies. The systems are private to this file, so the page can
// play with the hidden moons, but can't look at them.
import ./dealer { SkyId }
import ./game_id { GameId }
import ./play { Play }
import ./record { Record }
import ./resonance { Place }
import ./system { System }

pub type Deals { systems: List<System> = [], smudges: Map<SkyId, List<Place>> = Map() }

pub fn Deals.new(id: GameId) -> Deals {
  var deals = Deals {}
  for sky in id.skies() {
    dealt = dealer.deal(sky)
    deals.systems.push(dealt.system)
    deals.smudges[sky] = dealt.smudges
  }

  deals
}

pub fn Deals.smudges_of(self, sky: SkyId) -> List<Place> { @smudges[sky] }

pub fn Deals.restore(self, record: Record) -> Play { Play.restore_game(record, @systems) }

pub fn Deals.fly_on(self, edit play: Play) { play.fly_on(@systems) }
