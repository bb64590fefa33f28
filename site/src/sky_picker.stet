import widgets/dialog
import ./rules/choices
import ./rules/dealer { Level }
import ./saving
import ./skies

pub view SkyPicker(on.close) {
  <dialog.Dialog aria-label="Choose a sky" on.close={on.close()}>
    <h2>"Choose a sky"</h2>
    <div class="levels">
      for level in Level.all {
        <button
          on.click={
            skies.deal_new(level)
            on.close()
          }
        >
          <span class="beads" aria-hidden="true">
            for index in 0..level.moon_count { <i class="moon-{index}"></i> }
          </span>
          <b>{level.title}</b>
          <small>"{level.moon_count.with_noun("moon", "moons")}, {level.scan_limit} scans"</small>
          best = saving.journal.best(level)
          <span class="best" role="img" aria-label="Your best is {best} of 3 stars">
            for star in 0..3 {
              if star < best { "★" } else { "☆" }
            }
          </span>
        </button>
      }
    </div>
    <Tours on.close={on.close()}/>
    <footer><button class="ghost" on.click={on.close()}>"Stay here"</button></footer>
  </dialog.Dialog>
}

view Tours(on.close) {
  live unfinished = choices.unfinished_tour(saving.journal.games)

  <div class="tours">
    <button
      id="grand-tour"
      on.click={
        skies.deal_new_tour()
        on.close()
      }
    >
      <b>"Grand Tour"</b>
      <small>"All four in a row, on one supply of scans"</small>
      if saving.journal.best_tour is some(best) {
        <span id="best-tour">
          "Best: {best.moons.with_noun("moon", "moons")}, {best.stars.with_noun("star", "stars")}, {best.scans.with_noun("scan", "scans")}"
        </span>
      }
    </button>
    if @unfinished is some(number) {
      <button
        class="primary"
        on.click={
          skies.open_tour(number)
          on.close()
        }
      >
        "Continue tour {number}"
      </button>
    }
  </div>
}
