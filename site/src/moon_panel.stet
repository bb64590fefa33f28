// A card for each moon. The one in hand is open, and lists the gaps that it predicts.
import widgets/dialog
import ./clicks { is_deliberate }
import ./game
import ./names
import ./rules/bench { Slot }
import ./rules/notebook { Prediction }
import ./rules/resonance { orbit_text, place_text }
import ./words

pub view Moons() {
  <section>
    <header>
      <h2>"Moons"</h2>
      if not game.has_ended {
        <small id="misses" class.at-risk={game.survey.miss_count() > 0}>
          if game.survey.miss_count() == 0 { "One miss is forgiven" } else { "The next miss loses" }
        </small>
      }
    </header>
    for index, slot in game.bench.slots key index { <MoonCard index={index} slot={slot}/> }
    if not game.is_over {
      <button class="ghost small" on.click={if is_deliberate(event) { await give_up() }}>
        "Give up"
      </button>
    }
  </section>
}

fn give_up() {
  asked_at = game.sky
  question = if game.tour is none { "Give up on this sky?" } else { "Give up on this tour?" }
  if await dialog.confirm(question, accept: "Show the moons", decline: "Keep looking") {
    // Another tab may have flown on while the question was open.
    if game.sky == asked_at { game.give_up() }
  }
}

view MoonCard(index: Size, slot: Slot) {
  live is_held = game.bench.held == index and slot.is_open()

  <article class="moon moon-{index}" class.held={@is_held}>
    <button
      class="ghost"
      aria-pressed={@is_held}
      disabled={not slot.is_open()}
      on.click={game.hold(index)}
    >
      <i class="token" class.named={slot is :named(_)}>{words.letter(index)}</i>
      match slot {
        :empty => <small>"Not placed yet"</small>
        :named(orbit) | :overlooked(orbit, _) => {
          <b>{names.moon(game.sky, index)}</b>
          <small>
            if slot is :named(_) { "{orbit_text(orbit)} h" } else { "was at {orbit_text(orbit)} h" }
          </small>
        }
        :trial(orbit) => {
          <b>"{orbit_text(orbit)} h"</b>
          <small>{words.standing(orbit, game.survey.notes)}</small>
        }
      }
    </button>
    if @is_held and slot is :trial(orbit) {
      <div class="tiles" id="predictions">
        for prediction in game.survey.notes.predictions(orbit) key prediction.ratio {
          <PredictionTile prediction={prediction}/>
        }
      </div>
      <button
        class="primary"
        disabled={not game.can_name}
        on.click={if is_deliberate(event) { game.name_orbit() }}
      >
        "Name this orbit"
      </button>
    }
  </article>
}

view PredictionTile(prediction: Prediction) {
  live can_check = prediction.finding == :unscanned and game.can_scan

  <button
    style.grid-column={Int(prediction.ratio) + 1}
    class.matched={prediction.finding is :matched(_)}
    class.refuted={prediction.finding is :solid | :taken(_)}
    disabled={not @can_check}
    on.pointerenter={game.point_at(prediction.place)}
    on.pointerleave={game.point_at(none)}
    on.click={if is_deliberate(event) { game.scan(prediction.place) }}
  >
    <span>{prediction.ratio.label()}</span>
    <b>{place_text(prediction.place)}</b>
    <em>
      if @can_check { "Scan" } else { {words.finding(prediction.finding)} }
    </em>
  </button>
}
