// How the ring's dust looks from its inner edge to its outer one. The chart and the sky both use
// this, one on a straight gradient and the other on a round one.
import browser
import math { pi }
import ./scale { across_ring }
import ./scene { Scene }

// Before a scan, there are only faint bands and smudges to be seen.
pub fn blurred(gradient: CanvasGradient, scene: Scene) -> CanvasGradient {
  for stop in 0..=160 {
    across = F64(stop) / 160.0
    bands = 4.0 * ripple(across, 7.0, scene.seed) + 3.0 * ripple(across, 110.0, scene.seed)
    light = (42.0 + 8.0 * (across * pi).sin() + bands) * (1.0 - 0.55 * smudging(across, scene))
    gradient.add_color_stop(
      across,
      "hsl({(250.0 - 40.0 * across).to_fixed(0)} 17% {light.to_fixed(1)}%)",
    )
  }

  gradient
}

// A scan shows fine ringlets, none of which is dark enough to be taken for a gap.
pub fn sharp(gradient: CanvasGradient, scene: Scene, pixels: F64) -> CanvasGradient {
  // Ringlets that are finer than the pixels would shimmer.
  stops = (pixels / 2.5).to_int_clamped(20, 500)
  for stop in 0..=stops {
    across = F64(stop) / F64(stops)
    ringlets = 5.0 * ripple(across, 70.0, scene.seed) + 8.0 * ripple(across, 430.0, scene.seed)
    light = 75.0 + 3.0 * ripple(across, 7.0, scene.seed) + ringlets - 9.0 * smudging(across, scene)
    gradient.add_color_stop(across, "hsl(39 58% {light.to_fixed(1)}%)")
  }

  gradient
}

// An uneven wave between -1 and 1.
pub fn ripple(across: F64, pace: F64, seed: Int) -> F64 {
  phase = across * pace + F64(seed)
  (phase.sin() + (phase * 1.7 + 1.0).sin() + (phase * 2.9 + 4.0).sin()) / 3.0
}

// This is 1 in the middle of a smudge, and fades to 0 away from it.
fn smudging(across: F64, scene: Scene) -> F64 {
  scene.smudges.sum(smudge => (-((across - across_ring(smudge)) / 0.016).powi(2)).exp())
}
