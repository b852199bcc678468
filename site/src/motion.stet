// How far the pictures have got in catching up with the scene.
import math { pi }
import ./scene { Scene }
import ./sight { Spot }

const fan_seconds = 0.55
const pop_seconds = 0.25
const sunset_seconds = 1.6
const cheer_seconds = 3.0

// Each number runs from 0 to 1.
pub data Motion {
  // The sight lines fan out afresh whenever this changes.
  eye: Spot? = none,
  fan: F64 = 0.0,
  pops: Map<Spot, F64> = Map(),
  sunset: F64 = 0.0,
  cheer: F64 = 0.0,
}

pub fn Motion.after(self, seconds: F64, scene: Scene) -> Motion {
  fan = if @eye == scene.eye() { @fan } else { 0.0 }
  Motion {
    eye: scene.eye(),
    fan: min(fan + seconds / fan_seconds, 1.0),
    pops: Map.of(
      scene.children(),
      child => (child, min((@pops.get(child) else 0.0) + seconds / pop_seconds, 1.0)),
    ),
    sunset: (
      @sunset + (if scene.is_solved { seconds } else { -3.0 * seconds }) / sunset_seconds
    ).clamp(0.0, 1.0),
    cheer: if scene.is_solved { min(@cheer + seconds / cheer_seconds, 1.0) } else { 0.0 },
  }
}

pub fn at_rest(scene: Scene) -> Motion { Motion {}.after(cheer_seconds, scene) }

// How far out a sight line has got. `turn` is from 0 for the first to set off to 1 for the last.
pub fn Motion.reach(self, turn: F64) -> F64 { eased((2.0 * @fan - turn).clamp(0.0, 1.0)) }

// A child springs up, and overshoots a little.
pub fn Motion.size_of(self, child: Spot) -> F64 {
  pop = @pops.get(child) else 1.0
  eased(pop) + 0.2 * (pi * pop).sin()
}

pub fn Motion.is_cheering(self) -> Bool { 0.0 < @cheer < 1.0 }

// How high a child has jumped, as a share of their height. The jumps cross the plain as a wave.
pub fn Motion.hop_of(self, child: Spot) -> F64 {
  bounce = (6.0 * pi * @cheer - 0.45 * F64(child.column + child.row)).sin().abs()
  0.25 * bounce * min(8.0 * @cheer * (1.0 - @cheer), 1.0)
}

pub fn eased(progress: F64) -> F64 { 1.0 - (1.0 - progress) * (1.0 - progress) }
