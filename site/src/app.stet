import widgets/dialog
import ./chart { Chart }
import ./game
import ./panel { Panel }
import ./sky { Sky }

view Page() {
  <main class="observatory dark">
    <div class="stage">
      <Sky/>
      <header><h1>"Moons Between the Rings"</h1></header>
    </div>
    <p class="coach" role="status"><strong id="news">{game.news}</strong></p>
    <Chart/>
    <Panel/>
    <dialog.ConfirmDialog/>
  </main>
}
