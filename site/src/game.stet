// The game that's on the screen, and everything that a player can do to it.
import ./motion
import ./music
import ./names
import ./paint/planet
import ./paint/scene { Aim, Scene }
import ./rules/bench { Bench, Placement }
import ./rules/dealer
import ./rules/deals { Deals }
import ./rules/game_id { GameId }
import ./rules/play { Play }
import ./rules/record { Record }
import ./rules/resonance { Orbit, Place, Ratio, suspect }
import ./rules/score
import ./rules/strip { Strip }
import ./sound
import ./words

const scan_sweep = 600ms
const final_sweep = 1.6s

pub var id = GameId.single(dealer.saturn)
pub live deals = Deals(@id)

pub var play = @deals.restore(Record(@id))
pub var news = ""
pub var pointed_at: Place? = none
var is_aimed_by_keys = false
var sweep = 1.0

// A trial moon that's under the pointer is only shown. It isn't played or saved until it's put
// down, since the press may yet turn out to be a scroll. So `bench` has it, and `play` doesn't.
var carried: Placement? = none
pub live bench = with_carried(@play.bench, @carried)

pub live sky = @play.sky
pub live tour = @play.tour
pub live onward = @play.onward()
pub live scans_used = @play.scans_used()
pub live survey = @play.survey
pub live is_over = @play.is_over()
pub live has_ended = @play.has_ended()
pub live stars = score.earned_stars(@play)
pub live can_scan = not @is_over and @survey.scans_left() > 0
pub live can_name = @bench.can_name(@survey.notes)
pub live miss_lines = words.miss_lines(@play)
pub live progress = @play.record()

pub live scene = Scene {
  seed: @sky.number,
  planet_hue: planet.hue_of(@sky),
  moon_names: List.filled_by(@survey.moon_count(), index => names.moon(@sky, index)),
  notes: @survey.notes,
  bench: @bench,
  smudges: @deals.smudges_of(@sky),
  aim: aim_to_show(),
  is_over: @is_over,
  sweep: @sweep,
}

// Page tests try this after every event: a reload would bring back the very same game.
tested claim @deals.restore(@progress) == @play

pub fn open(record: Record) {
  @id = record.id()
  @play = @deals.restore(record)
  clear_view()
}

pub fn fly_on() {
  if @onward is none { return }
  @deals.fly_on(edit @play)
  clear_view()
  @news = "You've arrived at {names.planet(@sky)}."
}

fn clear_view() {
  play_sweep.stop()
  (@news, @pointed_at, @carried, @sweep) = ("", none, none, 1.0)
}

pub fn point_at(place: Place?) { (@pointed_at, @is_aimed_by_keys) = (place, false) }

pub fn aim_by_keys(place: Place) { (@pointed_at, @is_aimed_by_keys) = (place, true) }

fn aim_to_show() -> Aim? {
  place = try @pointed_at
  is_on_offer = @can_scan and not @survey.notes.has_scanned(place)
  is_shown = is_on_offer or (@is_aimed_by_keys and not @is_over)
  if is_shown { Aim { place, is_on_offer } } else { none }
}

// A press on a part that's been scanned is free, so a double click is harmless. The exception is a
// prediction that an earlier scan only half covered.
pub fn press_ring(place: Place) {
  if @is_over { return }
  prediction = open_prediction_at(place)
  if not @survey.notes.has_scanned(place) or prediction == some(place) { return scan(place) }

  nearby = @survey.notes.unexplained_gaps().filter(gap => Strip.around(place).has(gap))
  if nearby.min_by(gap => (gap - place).abs()) is some(gap) {
    study(gap)
  } else if prediction is some(predicted) {
    scan(predicted)
  } else {
    @news = words.scan_news(:already_scanned, place, @survey.notes)
  }
}

// A press is on a prediction if it's within this many thousandths of its lap. That's about half a
// scan's reach, and on a wide chart it's about the radius of the prediction's badge.
const prediction_reach = 8

fn open_prediction_at(place: Place) -> Place? {
  reach = place * prediction_reach / 1000
  @survey.notes.predictions(try @bench.held_trial())
    .first_where(prediction => {
      prediction.finding == :unscanned and (prediction.place - place).abs() < reach
    })?.place
}

pub fn scan(aim: Place) {
  outcome = @play.scan(aim)
  @news = words.scan_news(outcome, aim, @survey.notes)
  :measured(gaps) = outcome else return
  sound.play(music.chime(gaps))
  play_sweep(scan_sweep)
}

pub fn study(gap: Place) {
  @play.study(gap)
  @news = ""
}

pub fn hold(index: Size) {
  @play.hold(index)
  @news = ""
}

pub fn place_trial(orbit: Orbit) {
  if @is_over { return }
  @play.place_trial(orbit)
  @news = ""
}

pub fn carry(placement: Placement) {
  if @is_over { return }
  (@carried, @news) = (placement, "")
}

pub fn put_down() {
  if @carried.take() is some(placement) { @play.put(placement) }
}

pub fn put_back() { @carried = none }

fn with_carried(take bench: Bench, placement: Placement?) -> Bench {
  if placement is some(moon) { bench.put(moon) }
  bench
}

// Puts the moon in hand where it would clear the gap being studied by this ratio.
pub fn try_ratio(ratio: Ratio) {
  gap = @bench.gap else return
  orbit = suspect(gap, ratio) else return
  place_trial(orbit)
  sound.play(music.rhythm(orbit, ratio))
}

pub fn name_orbit() {
  // A key can press the button in the middle of a drag. No other move takes its orbit from the
  // card, so only this one needs `play` to have the moon that's shown there.
  put_down()
  guess = @bench.held_trial() else return
  name = names.moon(@sky, @bench.held)
  verdict = @play.name_orbit() else return
  @news = words.verdict_news(verdict, guess, name)
  if verdict is :discovered(moon) { sound.play(music.fanfare(moon)) }
  if @is_over { play_sweep(final_sweep) }
}

pub fn give_up() {
  if @is_over { return }
  @play.give_up()
  @news = ""
  play_sweep(final_sweep)
}

action play_sweep(time: Duration) {
  restart if running

  if motion.is_reduced() { return }
  @sweep = 0.0
  began = await Window.next_frame()
  while @sweep < 1.0 {
    now = await Window.next_frame()
    @sweep = min((now - began) / F64(time.ms()), 1.0)
  }
}
