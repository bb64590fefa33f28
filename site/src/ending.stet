// How the survey came out.
import ./game
import ./rules/dealer { saturn }
import ./rules/score { Star }

pub view Ending() {
  <section class="ending">
    <h2 id="outcome" tabindex="-1" autofocus>
      if game.survey.stage() == :won { "Survey complete" } else { "Survey lost" }
    </h2>
    <ul id="stars">
      for star in Star.all {
        is_earned = game.stars.has(star)
        <li class.earned={is_earned}>
          <b role="img" aria-label={if is_earned { "Earned" } else { "Not earned" }}>
            if is_earned { "★" } else { "☆" }
          </b>
          {demand(star, game.sky.level.par)}
        </li>
      }
    </ul>
    if game.sky == saturn {
      <p>
        "Mimas is real, and so is its 2:1 gap. That's the Cassini Division, which a small telescope can show you."
      </p>
    }
  </section>
}

fn demand(star: Star, par: Size) -> Text {
  match star {
    :all_named => "Name every moon"
    :no_misses => "with no wrong orbit"
    :within_par => "in {par} scans or fewer"
  }
}
