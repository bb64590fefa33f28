// The notebook beside the pictures. A whole game can be played from its buttons.
import ./ending { SkyEnding, TourEnding }
import ./game
import ./gap_panel { Gaps }
import ./miss_panel { Misses }
import ./moon_panel { Moons }
import ./rules/resonance { place_text }
import ./rules/smudge { is_resolved, leads }
import ./tour_panel { Layover, Route }

pub view Panel() {
  <aside aria-label="Notebook" tabindex="-1">
    if game.tour is some(tour) { <Route tour={tour}/> }
    <Scans/>
    if game.onward is some(onward) {
      <Layover onward={onward}/>
    } else if game.tour is some(tour) and game.has_ended {
      <TourEnding tour={tour}/>
    } else if game.is_over {
      <SkyEnding/>
    } else {
      <Gaps/>
    }
    <Moons/>
    if not game.miss_lines.is_empty() { <Misses/> }
  </aside>
}

view Scans() {
  live left = game.survey.scans_left()

  <section>
    <header>
      <h2 id="scans-left">"{@left.with_noun("scan", "scans")} left"</h2>
      <small id="scans-used">
        "{game.scans_used} used"
        if game.tour is none { " · par {game.sky.level.par}" } else { " on this tour" }
      </small>
    </header>
    <div class="pips" aria-hidden="true">
      for pip in 0..game.survey.scan_limit { <i class.spent={pip >= @left}></i> }
    </div>
    if not game.is_over { <Smudges/> }
  </section>
}

view Smudges() {
  live best_leads = leads(game.scene.smudges, game.survey.notes)

  <div class="chips" id="smudges">
    <small>"Smudges"</small>
    for smudge in game.scene.smudges {
      <button
        aria-label="Scan the smudge at {place_text(smudge)} h"
        on.pointerenter={game.point_at(smudge)}
        on.pointerleave={game.point_at(none)}
        class.lead={@best_leads.has(smudge)}
        disabled={not game.can_scan or is_resolved(smudge, game.survey.notes)}
        on.click={game.scan(smudge)}
      >
        {place_text(smudge)}
      </button>
    }
  </div>
}
