// How the survey or the tour came out.
import browser
import widgets/toasts
import ./clicks { is_deliberate }
import ./game
import ./names
import ./rules/dealer { saturn }
import ./rules/score { Star, tour_par }
import ./rules/tour { Tour }
import ./skies
import ./tour_log { TourLog }

pub view SkyEnding() {
  live next_level = if game.survey.stage() == :won {
    game.sky.level.harder()
  } else {
    game.sky.level
  }

  <Ending
    title="Survey"
    next="Next sky: {@next_level.moon_count.with_noun("moon", "moons")}"
    on.next={skies.deal_new(@next_level)}
  >
    <Stars par={game.sky.level.par}/>
    if game.sky == saturn {
      <p>
        "Mimas is real, and so is its 2:1 gap. That's the Cassini Division, which a small telescope can show you."
      </p>
    }
  </Ending>
}

pub view TourEnding(tour: Tour) {
  <Ending title="Tour" next="New tour" on.next={skies.deal_new_tour()}>
    if game.survey.stage() == :won { <Stars par={tour_par}/> }
    <TourLog tour={tour}/>
  </Ending>
}

view Ending(title: Str, next: Str, on.next, children: view()) {
  <section class="ending">
    <h2 id="outcome" tabindex="-1" autofocus>
      if game.survey.stage() == :won { "{title} complete" } else { "{title} lost" }
    </h2>
    children()
    <footer>
      <button class="primary" on.click={if is_deliberate(event) { on.next() }}>
        {next}
      </button>
      <button on.click={await share()}>"Copy a challenge"</button>
    </footer>
  </section>
}

view Stars(par: Size) {
  <ul id="stars">
    for star in Star.all {
      is_earned = game.stars.has(star)
      <li class.earned={is_earned}>
        <b role="img" aria-label={if is_earned { "Earned" } else { "Not earned" }}>
          if is_earned { "★" } else { "☆" }
        </b>
        {demand(star, par)}
      </li>
    }
  </ul>
}

fn demand(star: Star, par: Size) -> Text {
  match star {
    :all_named => "Name every moon"
    :no_misses => "with no wrong orbit"
    :within_par => "in {par} scans or fewer"
  }
}

fn share() {
  location = window.location
  (subject, place, link): (Text, Text, Text) = match game.id {
    :single(sky) => ("sky", "at {names.planet(sky)}", location.href)
    :tour(number) =>
      ("tour", "on Grand Tour {number}", "{location.origin}{location.pathname}?tour={number}")
  }

  moon_count = game.id.skies().sum(sky => sky.level.moon_count)
  challenge = "I found {game.play.moons_named()} of {moon_count.with_noun("moon", "moons")} "
    + "{place} in {game.scans_used.with_noun("scan", "scans")}. Your turn: {link}"
  if await Clipboard.write(challenge) {
    toasts.show("Copied your score, and a link to this {subject}.")
  } else {
    toasts.show("This browser wouldn't copy it, but the page's address leads to this {subject}.")
  }
}
