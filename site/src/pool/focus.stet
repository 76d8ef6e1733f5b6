// Judges how sharp the lines are, and picks the depth at which they're sharpest.
import ./caustics
import ./floor { Floor, sunlight, suns, wrap }
import ./patch { Patch, Patches, cover_everything }
import ./rhythm
import ./scene { Depth, Scene }

const fewest_moments = 7
const judging_zoom = 3

// This much light already looks white. A speck can have hundreds of suns, and would outweigh all
// of the lines.
const white = 16 * sunlight

// Without this, ripples that are too faint to see could count as sharp.
const least_contrast = 0.1

pub data Trial { depth: Depth, sharpness: Int }

pub fn all_depths() -> List<Depth> {
  claim every depth: Depth { result.has(depth) }
  claim every at in 1..result.size { result[at - 1] < result[at] }

  List.filled_by(57, step => 20 + 5 * step)
}

pub fn try_depth(scene: Scene, depth: Depth) -> Trial {
  claim result.depth == depth

  Trial { depth, sharpness: score(as_judged(scene, depth)) }
}

// Every pool is judged on the same tiles, so the choice of them can't affect a score.
fn as_judged(scene: Scene, depth: Depth) -> Scene {
  Scene { ..scene, depth, glaze: :aqua, tile_size: :small, patches: undarkened(scene.patches) }
}

fn undarkened(patches: Patches) -> Patches { patches.map(patch => Patch { ..patch, darkening: 0 }) }

pub fn has_lines(scene: Scene) -> Bool {
  not scene.is_calm() and not cover_everything(scene.patches)
}

// How many evenly spaced moments of the loop to judge. If that shared a factor with a wave's count
// of cycles, they would catch it in the same few poses.
fn moment_count(scene: Scene) -> Int {
  rippling = scene.ripples.filter(ripple => ripple.is_on)
  cycles = rippling.map(ripple => rhythm.cycles_per_loop(ripple.tempo, scene.pace, scene.seconds))
  var count = fewest_moments
  while cycles.any(each => each.gcd(count) > 1) { count += 1 }
  count
}

fn score(scene: Scene) -> Int {
  moments = moment_count(scene)
  var total = 0.0
  for moment in 0..moments {
    frame = u16(rhythm.frame_count(scene.seconds) * moment / moments)
    total += sharpness(caustics.light(scene, frame, judging_zoom).floor)
  }

  (total / F64(moments) * 1_000_000.0).to_int_clamped()
}

// How much the light changes from one pixel to the next, for how much it varies in all. Thin lines
// score above both the blurs that come before the focus and the ribbons that come after it.
fn sharpness(floor: Floor) -> F64 {
  var edges = 0.0, contrast = 0.0
  for y, row in floor.rows {
    below = floor.rows[wrap(y + 1, floor.rows.size)]
    for x, light in row {
      edges += squared_step(light, row[wrap(x + 1, row.size)]) + squared_step(light, below[x])
      contrast += squared_step(light, sunlight) + least_contrast
    }
  }

  edges / contrast
}

fn squared_step(light: Int, other: Int) -> F64 {
  step = suns(min(light, white) - min(other, white))
  step * step
}

// A tie goes to the earlier trial.
pub fn sharpest(trials: [Trial]) -> Trial? {
  claim (result is none) == trials.is_empty()
  claim if result is some(best) {
    trials.has(best) and (every trial in trials { trial.sharpness <= best.sharpness })
  }

  var best = try trials.first()
  for trial in trials {
    if trial.sharpness > best.sharpness { best = trial }
  }

  best
}

// Whether two scenes differ only in what has no bearing on the sharpest depth.
pub fn are_alike(scene: Scene, other: Scene) -> Bool {
  as_judged(scene, scene.depth) == as_judged(other, scene.depth)
}

// A search's scores are kept for any scene that's alike, and a new search would give the same ones.
pub proof fn kept_scores_are_never_stale(scene: Scene, other: Scene, depth: Depth) {
  require are_alike(scene, other)
  claim if try_depth(scene, depth) returns kept {
    if try_depth(other, depth) returns fresh { kept == fresh }
  }
}
