import widgets/shortcuts { Command }
import ./game
import ./paint/scale
import ./rules/resonance { Orbit, Ratio, suspect }

pub type Action = aim(Int) | scan | next_ratio | slide(Int)

pub live commands: List<Command<Action>> = [
  Command { id: :aim(-1), label: "Aim further in", keys: "left" },
  Command { id: :aim(1), label: "Aim further out", keys: "right" },
  Command { id: :scan, label: "Scan there", keys: "s" },
  Command { id: :next_ratio, label: "Try the next ratio", keys: "r" },
  Command { id: :slide(-1), label: "Slide the trial moon in", keys: "," },
  Command { id: :slide(1), label: "Slide it out", keys: "." },
]

// A step of the aim is a hundredth of the ring.
const aim_step = 0.01

// A step of a moon is 0.04 hours. One that landed right on the tolerance would single out the real
// suspect, since the others are rounded.
const slide_step = 4

pub fn perform(command: Action) {
  match command {
    :aim(direction) => {
      across = game.pointed_at.map(place => scale.across_ring(place)) else 0.5
      game.aim_by_keys(scale.place_at(across + aim_step * F64(direction)))
    }
    :scan => if game.pointed_at is some(place) { game.press_ring(place) }
    :next_ratio => try_next_ratio()
    :slide(direction) => {
      orbit = game.bench.held_trial() else scale.orbit_at(0.5)
      if Orbit.of(orbit + slide_step * direction) is some(next) { game.place_trial(next) }
    }
  }
}

fn try_next_ratio() {
  gap = game.bench.gap else return
  ratios = Ratio.all.filter(ratio => suspect(gap, ratio) is not none)
  current = ratios.find_where(ratio => suspect(gap, ratio) == game.bench.held_trial()) else -1
  game.try_ratio(ratios[(current + 1) % ratios.size])
}
