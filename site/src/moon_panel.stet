// A card for each moon. The one in hand is open, and lists the gaps that it predicts.
import ./game
import ./rules/bench { Slot }
import ./rules/notebook { Prediction }
import ./rules/resonance { orbit_text, place_text }
import ./words

pub view Moons() {
  <section>
    <header><h2>"Moons"</h2></header>
    for index, slot in game.bench.slots key index { <MoonCard index={index} slot={slot}/> }
  </section>
}

view MoonCard(index: Size, slot: Slot) {
  live is_held = game.bench.held == index

  <article class="moon moon-{index}" class.held={@is_held}>
    <button class="ghost" aria-pressed={@is_held} on.click={game.hold(index)}>
      <i class="token">{words.letter(index)}</i>
      match slot {
        :empty => <small>"Not placed yet"</small>
        :trial(orbit) | :named(orbit) => {
          <b>"{orbit_text(orbit)} h"</b>
          <small>{words.standing(orbit, game.survey.notes)}</small>
        }
      }
    </button>
    if @is_held and slot is :trial(orbit) {
      <div class="tiles" id="predictions">
        for prediction in game.survey.notes.predictions(orbit) key prediction.ratio {
          <PredictionTile prediction={prediction}/>
        }
      </div>
    }
  </article>
}

view PredictionTile(prediction: Prediction) {
  live can_check = prediction.finding == :unscanned and game.can_scan

  <button
    class.matched={prediction.finding is :matched(_)}
    class.refuted={prediction.finding is :solid | :taken(_)}
    disabled={not @can_check}
    on.pointerenter={game.point_at(prediction.place)}
    on.pointerleave={game.point_at(none)}
    on.click={game.scan(prediction.place)}
  >
    <span>{prediction.ratio.label()}</span>
    <b>{place_text(prediction.place)}</b>
    <em>
      if @can_check { "Scan" } else { {words.finding(prediction.finding)} }
    </em>
  </button>
}
