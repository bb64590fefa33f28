// The gaps that have been measured, and the moons that could have cleared the one being studied.
import ./game
import ./rules/resonance { Place, Ratio, orbit_text, place_text, suspect }
import ./words

pub view Gaps() {
  <section>
    <div class="chips" id="gaps">
      <h2>"Gaps"</h2>
      for gap in game.survey.notes.gaps.sorted() {
        <button
          aria-label="Study the gap at {place_text(gap)} h"
          aria-pressed={game.bench.gap == some(gap)}
          disabled={game.survey.notes.owner(gap) is not none}
          on.click={game.study(gap)}
        >
          {place_text(gap)}
        </button>
      }
    </div>
    <div class="study">
      if game.bench.gap is some(gap) {
        <p id="question">
          "Which rhythm cleared {place_text(gap)} h? Try moon {words.letter(game.bench.held)} at:"
        </p>
        <div class="tiles moon-{game.bench.held}" id="suspects">
          for ratio in Ratio.all { <Suspect gap={gap} ratio={ratio}/> }
        </div>
      } else {
        <p>
          "A moon clears a gap wherever dust keeps a simple rhythm with it, such as two laps to its one."
        </p>
      }
    </div>
  </section>
}

view Suspect(gap: Place, ratio: Ratio) {
  live orbit = suspect(gap, ratio)
  live is_ruled_out = @orbit is some(orbit) and game.survey.notes.rules_out(orbit)

  <button
    class.ruled-out={@is_ruled_out}
    disabled={@orbit is none}
    aria-pressed={@orbit is not none and @orbit == game.bench.held_trial()}
    on.click={game.try_ratio(ratio)}
  >
    <b>{ratio.label()}</b>
    <Beats ratio={ratio}/>
    <span>
      if @orbit is some(orbit) { "{orbit_text(orbit)} h" } else { "no orbit" }
    </span>
    if @is_ruled_out { <span class="sr-only">"ruled out"</span> }
  </button>
}

// A ratio as a bar of music: the dust's laps above, and the moon's below.
pub view Beats(ratio: Ratio) {
  <svg class="beats" viewBox="0 0 48 16" aria-hidden="true">
    <path d="M3 3V12M45 3V12"/>
    for lap in 0..=ratio.dust_laps {
      <circle cx={3.0 + 42.0 * F64(lap) / F64(ratio.dust_laps)} cy="3" r="1.6"/>
    }
    for lap in 0..=ratio.moon_laps {
      <circle class="moon-beat" cx={3.0 + 42.0 * F64(lap) / F64(ratio.moon_laps)} cy="12" r="2.8"/>
    }
  </svg>
}
