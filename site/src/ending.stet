// How the survey or the tour came out.
import browser
import widgets/toasts
import ./clicks { is_deliberate }
import ./game
import ./names
import ./rules/dealer { Level, saturn }
import ./rules/score { Star, TourScore, tour_par }
import ./rules/tour { Tour, TourNumber }
import ./skies
import ./tour_log { TourLog }

pub view Ending() {
  live next_level = if game.survey.stage() == :won {
    game.sky.level.harder()
  } else {
    game.sky.level
  }

  <section class="ending">
    <h2 id="outcome" tabindex="-1" autofocus>
      if game.survey.stage() == :won { "Survey complete" } else { "Survey lost" }
    </h2>
    <Stars par={game.sky.level.par}/>
    if game.sky == saturn {
      <p>
        "Mimas is real, and so is its 2:1 gap. That's the Cassini Division, which a small telescope can show you."
      </p>
    }
    <footer>
      <button class="primary" on.click={if is_deliberate(event) { skies.deal_new(@next_level) }}>
        "Next sky: {@next_level.moon_count.with_noun("moon", "moons")}"
      </button>
      <button on.click={await share()}>"Copy a challenge"</button>
    </footer>
  </section>
}

pub view TourEnding(tour: Tour, score: TourScore) {
  <section class="ending">
    <h2 id="outcome" tabindex="-1" autofocus>
      if game.survey.stage() == :won { "Tour complete" } else { "Tour lost" }
    </h2>
    if game.survey.stage() == :won { <Stars par={tour_par}/> }
    <TourLog tour={tour}/>
    <footer>
      <button class="primary" on.click={if is_deliberate(event) { skies.deal_new_tour() }}>
        "New tour"
      </button>
      <button on.click={await share_tour(tour.number, score)}>"Copy a challenge"</button>
    </footer>
  </section>
}

view Stars(par: Size) {
  <ul id="stars">
    for star in Star.all {
      is_earned = game.stars.has(star)
      <li class.earned={is_earned}>
        <b role="img" aria-label={if is_earned { "Earned" } else { "Not earned" }}>
          if is_earned { "★" } else { "☆" }
        </b>
        {demand(star, par)}
      </li>
    }
  </ul>
}

fn demand(star: Star, par: Size) -> Text {
  match star {
    :all_named => "Name every moon"
    :no_misses => "with no wrong orbit"
    :within_par => "in {par} scans or fewer"
  }
}

fn share() {
  notes = game.survey.notes
  challenge = "I found {notes.moons.size} of {game.survey.moon_count().with_noun("moon", "moons")} "
    + "at {names.planet(game.sky)} in {notes.scans.size.with_noun("scan", "scans")}. "
    + "Your turn: {window.location.href}"
  await copy_challenge(challenge, "sky")
}

fn share_tour(number: TourNumber, score: TourScore) {
  moon_count = Level.all.sum(level => level.moon_count)
  challenge = "I found {score.moons} of {moon_count} moons on Grand Tour {number} "
    + "in {score.scans.with_noun("scan", "scans")}. "
    + "Your turn: {window.location.origin}{window.location.pathname}?tour={number}"
  await copy_challenge(challenge, "tour")
}

fn copy_challenge(challenge: Str, subject: Str) {
  if await Clipboard.write(challenge) {
    toasts.show("Copied your score, and a link to this {subject}.")
  } else {
    toasts.show("This browser wouldn't copy it, but the page's address leads to this {subject}.")
  }
}
