// The parts of the notebook that only a tour has.
import icons { Icon }
import ./clicks { is_deliberate }
import ./game
import ./names
import ./rules/dealer { SkyId }
import ./rules/survey { Stage }
import ./rules/tour { Tour, stop_count }

pub view Route(tour: Tour) {
  live here = tour.sky().stop()

  <section>
    <header>
      <h2>"Grand Tour {tour.number}"</h2>
      <small id="stop">"Stop {@here + 1} of {stop_count}"</small>
    </header>
    <ol id="route" role="list" aria-label="Route">
      for index, sky in game.id.skies() key index {
        stage: Stage? = if index < @here {
          :won
        } else if index == @here {
          game.survey.stage()
        } else {
          none
        }
        <Waypoint sky={sky} stage={stage} is_here={index == @here}/>
      }
    </ol>
  </section>
}

// The stage is none if the stop hasn't been reached.
view Waypoint(sky: SkyId, stage: Stage?, is_here: Bool) {
  <li class={stage?.name else "ahead"} aria-current={if is_here { "step" } else { "false" }}>
    <svg class="planet" viewBox="0 0 44 28" aria-hidden="true">
      <ellipse cx="22" cy="14" rx="19" ry="5" transform="rotate(-14 22 14)"/>
      <circle cx="22" cy="14" r="10"/>
    </svg>
    if stage == some(:won) { <Icon name={icons.check}/> }
    if stage == some(:lost) { <Icon name={icons.x}/> }
    {names.planet(sky)}
    <span class="sr-only">
      match stage {
        some(:won) => "(done)"
        some(:lost) => "(lost)"
        some(:searching) => "(you are here)"
        none => "(not reached)"
      }
    </span>
  </li>
}

// Between a stop that's won and the next.
pub view Layover(onward: Tour) {
  <section class="ending">
    <h2 id="outcome" tabindex="-1" autofocus>"{names.planet(game.sky)} surveyed"</h2>
    <button class="primary" on.click={if is_deliberate(event) { game.fly_on() }}>
      "Fly on to {names.planet(onward.sky())} with {onward.scans_on_arrival()} scans"
    </button>
  </section>
}
