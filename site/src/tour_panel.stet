// The parts of the notebook that only a tour has.
import ./clicks { is_deliberate }
import ./game
import ./names
import ./rules/tour { Tour }

// Between a stop that's won and the next.
pub view Layover(onward: Tour) {
  <section class="ending">
    <h2 id="outcome" tabindex="-1" autofocus>"{names.planet(game.sky)} surveyed"</h2>
    <button class="primary" on.click={if is_deliberate(event) { game.fly_on() }}>
      "Fly on to {names.planet(onward.sky())} with {onward.scans_on_arrival()} scans"
    </button>
  </section>
}
