// The player's working guesses: a slot for each moon, the slot that's in hand, and the gap that
// they're trying to explain. Guessing is free, and changes nothing in the survey.
import ./notebook { Notebook, is_near }
import ./resonance { Orbit, Place, suspects }
import ./strip { Strip }

// An overlooked moon remembers the trial that it replaced, so that a saved loss keeps its letters.
pub type Slot = empty | trial(Orbit) | named(Orbit) | overlooked(moon: Orbit, trial: Orbit?)

pub fn Slot.orbit(self) -> Orbit? {
  match self {
    :empty => none
    :trial(orbit) | :named(orbit) | :overlooked(orbit, _) => orbit
  }
}

pub fn Slot.guess(self) -> Orbit? {
  match self {
    :empty | :named(_) => none
    :trial(orbit) => orbit
    :overlooked(_, trial) => trial
  }
}

pub fn Slot.is_open(self) -> Bool { self is :empty | :trial(_) }

// A trial moon's slot, and an orbit to put it on.
pub data Placement { slot: Size, orbit: Orbit }

pub type Bench {
  pub readonly slots: List<Slot>,
  pub readonly held: Size = 0,
  pub readonly gap: Place? = none,
}
  claim @held < @slots.size

pub fn Bench.new(moon_count: Size) -> Bench {
  require moon_count > 0

  Bench { slots: List.filled(moon_count, Slot.empty) }
}

pub fn Bench.held_trial(self) -> Orbit? {
  if @slots[@held] is :trial(orbit) { orbit } else { none }
}

// A right orbit is never ruled out, so this only ever saves the player from a miss.
pub fn Bench.can_name(self, notes: Notebook) -> Bool {
  @held_trial() is some(trial) and not notes.rules_out(trial)
}

// The slot of a moon that's been named or revealed. A trial on the same orbit isn't that moon.
pub fn Bench.slot_of(self, moon: Orbit) -> Size? {
  @slots.find_where(slot => not slot.is_open() and slot.orbit() == some(moon))
}

// A named moon is settled, so it can't be picked up.
pub fn Bench.hold(edit self, index: Size) {
  if @slots.get(index) is some(slot) and slot.is_open() { @held = index }
}

pub fn Bench.place(edit self, orbit: Orbit) {
  claim every index, slot in old @slots {
    @slots[index]
      == if index == @held and slot is :empty | :trial(_) { Slot.trial(orbit) } else { slot }
  }

  if @slots[@held].is_open() { @slots[@held] = :trial(orbit) }
}

pub fn Bench.put(edit self, placement: Placement) {
  @hold(placement.slot)
  @place(placement.orbit)
}

pub fn Bench.remove_trial(edit self) {
  if @slots[@held] is :trial(_) { @slots[@held] = :empty }
}

// This also picks up the trial moon that already explains the gap, or else the one that's easiest
// to spare, so that trying a ratio doesn't undo good work.
pub fn Bench.study(edit self, gap: Place, notes: Notebook) {
  @gap = gap
  if explains(@slots[@held], gap, notes) { return }
  explainer = @slots.find_where(slot => explains(slot, gap, notes))
  @hold(explainer else @weakest(notes))
}

// A new gap becomes the one to study, unless the scan was a test of the trial moon in hand.
pub fn Bench.notice(edit self, gap: Place, scan: Strip, notes: Notebook) {
  if notes.owner(gap) is not none { return }
  was_a_test = @held_trial() is some(trial)
    and notes.predictions(trial).any(prediction => scan.has(prediction.place))
  if @gap is none and was_a_test { @gap = gap }
  if not was_a_test { @study(gap, notes) }
}

// Puts a newly named moon in the slot in hand, and turns to what's still unexplained.
pub fn Bench.settle(edit self, moon: Orbit, notes: Notebook) {
  @slots[@held] = :named(moon)
  @gap = none
  @hold(@weakest(notes))
  if notes.unexplained_gaps().first() is some(gap) { @study(gap, notes) }
}

// When the survey is over, each moon that wasn't named replaces the first trial that was right
// about it. The rest fill the slots that are left, shortest lap first.
pub fn Bench.close(edit self, overlooked: [Orbit]) {
  @gap = none
  var unguessed = List<Orbit>()
  for moon in overlooked {
    if @slots.find_where(slot => slot is :trial(orbit) and is_near(orbit, moon)) is some(index) {
      @slots[index] = :overlooked(moon, @slots[index].guess())
    } else {
      unguessed.push(moon)
    }
  }

  for moon in unguessed.sorted() {
    index = @slots.find_where(slot => slot.is_open()) else panic("each moon has a slot")
    @slots[index] = :overlooked(moon, @slots[index].guess())
  }
}

fn explains(slot: Slot, gap: Place, notes: Notebook) -> Bool {
  slot is :trial(orbit)
    and notes.predictions(orbit).any(prediction => prediction.finding == :matched(gap))
}

fn Bench.weakest(self, notes: Notebook) -> Size {
  var weakest: Size = 0
  for index, slot in @slots {
    if strength(slot, notes) < strength(@slots[weakest], notes) { weakest = index }
  }

  weakest
}

fn strength(slot: Slot, notes: Notebook) -> Int {
  match slot {
    :empty => -1
    :trial(orbit) => if notes.rules_out(orbit) { -1 } else { notes.match_count(orbit) }
    :named(_) | :overlooked(_, _) => Int.max_value()
  }
}

// A dragged moon clicks into an orbit that would explain a gap, once it's within 0.7% of one.
pub fn snapped(orbit: Orbit, notes: Notebook) -> Orbit {
  notes.unexplained_gaps()
      .flat_map(suspects)
      .filter(suspect => (suspect - orbit).abs() * 1000 <= orbit * 7)
      .min_by(suspect => (suspect - orbit).abs())
    else orbit
}
