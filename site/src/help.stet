import widgets/dialog
import widgets/shortcuts
import ./gap_panel { Beats }
import ./keys
import ./rules/dealer { Level }
import ./rules/resonance { Ratio, dust_lap, place_text }
import ./rules/score { tour_par }

const example_moon = 2400

pub view Help(on.close) {
  <dialog.Dialog class="help" aria-label="How to play" on.close={on.close()}>
    <h2 tabindex="-1" autofocus>"How to play"</h2>
    <p>
      "Dust that makes exactly two laps to a moon's one is tugged at the same spot every time, until "
      "a gap is cleared. Five rhythms do that here, so a moon with a lap of 24 hours leaves gaps at:"
    </p>
    <div class="tiles moon-0" id="example">
      for ratio in Ratio.all {
        <div>
          <b>{ratio.label()}</b>
          <Beats ratio={ratio}/>
          <span>"{place_text(dust_lap(example_moon, ratio))} h"</span>
        </div>
      }
    </div>
    <ol>
      <li>
        <b>"Scan a smudge. "</b>
        "Every moon shows through one, but some are only thin dust, and many gaps have none."
      </li>
      <li>
        <b>"Try a moon. "</b>
        "Any gap could belong to several ratios. Trial moons are free, and each predicts more gaps."
      </li>
      <li>
        <b>"Check a prediction. "</b>
        "Solid ring rules that orbit out, and another gap supports it. No two moons share a gap. "
        "But gaps from different moons can mimic one moon, so rule out a gap's other ratios to be sure."
      </li>
      <li>
        <b>"Name the orbit, "</b>
        "to within 0.05 hours. Name them all to win. A second wrong orbit loses."
      </li>
    </ol>
    <p id="tour-help">
      <b>"The Grand Tour, "</b>
      "under New sky, visits four planets in a row. Arriving adds {pars_in_turn()} scans to those "
      "you have left, and you fly on once every moon there is named. One miss is forgiven on the whole "
      "tour. A second loses it, and so does giving up. There's a star for finishing, one for no miss, "
      "and one for {tour_par} scans or fewer."
    </p>
    <details class="wide-only">
      <summary>"Keys"</summary>
      <shortcuts.Sheet commands={keys.commands}/>
    </details>
    <footer><button class="primary" on.click={on.close()}>"Back to the sky"</button></footer>
  </dialog.Dialog>
}

fn pars_in_turn() -> Text {
  pars = Level.all.map(level => "{level.par}")
  "{pars[..pars.size - 1].join(", ")} and then {pars[pars.size - 1]}"
}
