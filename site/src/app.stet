import widgets/dialog
import widgets/toasts
import ./advice { advice }
import ./chart { Chart }
import ./game
import ./names
import ./panel { Panel }
import ./sky { Sky }
import ./sky_picker { SkyPicker }

var is_picking = false

view Page() {
  <main class="observatory dark">
    <div class="stage">
      <Sky/>
      <header>
        <hgroup>
          <h1>"Moons Between the Rings"</h1>
          <p id="planet">
            "{names.planet(game.sky)} · {game.survey.moon_count().with_noun("moon", "moons")}"
          </p>
        </hgroup>
        <nav><button on.click={@is_picking = true}>"New sky"</button></nav>
      </header>
    </div>
    <p class="coach" role="status">
      <strong id="news">{game.news}</strong>
      " "
      <span id="advice">{advice(game.survey, game.bench, game.scene.smudges)}</span>
    </p>
    <Chart/>
    <Panel/>
    if @is_picking { <SkyPicker on.close={@is_picking = false}/> }
    <dialog.ConfirmDialog/>
    <toasts.ToastList/>
  </main>
}
