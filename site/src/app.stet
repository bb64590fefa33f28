import icons { Icon }
import widgets/dialog
import widgets/shortcuts
import widgets/toasts
import ./advice { advice }
import ./chart { Chart }
import ./clicks
import ./game
import ./help { Help }
import ./keys
import ./moon_panel
import ./names
import ./panel { Panel }
import ./rules/dealer
import ./rules/deals
import ./rules/play
import ./sky { Sky }
import ./sky_picker { SkyPicker }
import ./sound { SoundSwitch }

// The only way to give up is the one that asks first.
claim before game.give_up() { dialog.confirm returned true }
claim never uses play.Play.give_up except [moon_panel.give_up]

// Only rules/deals.stet is dealt the hidden moons.
claim never uses dealer.deal except [deals.Deals.new]

var is_picking = false
var shows_help = false
var listener = shortcuts.Listener()

view Page() {
  <main
    class="observatory dark"
    on.keydown={if @listener.press(event, keys.commands) is some(command) { keys.perform(command) }}
    on.pointerup={clicks.note_release(event)}
  >
    <div class="stage">
      <Sky/>
      <Masthead/>
    </div>
    <p class="coach" role="status">
      <strong id="news">{game.news}</strong>
      " "
      <span id="advice">{advice(game.survey, game.bench, game.scene.smudges)}</span>
    </p>
    <Chart/>
    <Panel/>
    if @is_picking { <SkyPicker on.close={@is_picking = false}/> }
    if @shows_help { <Help on.close={@shows_help = false}/> }
    <dialog.ConfirmDialog/>
    <toasts.ToastList/>
  </main>
}

view Masthead() {
  <header>
    <hgroup>
      <h1>"Moons Between the Rings"</h1>
      <p id="planet">
        "{names.planet(game.sky)} · {game.survey.moon_count().with_noun("moon", "moons")}"
      </p>
    </hgroup>
    <nav>
      <SoundSwitch/>
      <button class="ghost" aria-label="How to play" on.click={@shows_help = true}>
        <Icon name={icons.book_open}/><span class="wide-only">"How to play"</span>
      </button>
      <button on.click={@is_picking = true}>"New sky"</button>
    </nav>
  </header>
}
