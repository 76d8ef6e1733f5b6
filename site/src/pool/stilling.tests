import ./caustics { Lighting, light }
import ./floor { Span, suns }
import ./patch { Patch, Spot }
import ./patch_model { across_edge, is_inside }
import ./presets { Preset }
import ./scene { Scene }

test "a patch has plain sunlight, and beyond its edge the nets are all scaled alike" (
  scene: Scene,
  frame: u16,
) {
  set_time_limit(120s)
  Lighting { floor, stilling, .. } = light(scene, frame, 1)
  bare = light(Scene { ..scene, patches: [] }, frame, 1).floor
  gain = stilling?.gain else 1.0
  for y, row in floor.rows {
    for x, level in row {
      if scene.patches.any(patch => is_inside(patch, scene.shape, 1, x, y)) {
        expect level == sunlight
      } else if scene.patches.all(patch => across_edge(patch, scene.shape, 1, x, y) >= 1.0) {
        expect (suns(level) - gain * suns(bare.rows[y][x])).abs() < 0.001
      }
    }
  }
}

test "the nets come back gently across the soft edge, with no rim" {
  patch = Patch { ..Spot.icons.patch, edge: each(5, 15, 40) }
  rows = light(Scene { ..Preset.lagoon.scene(), patches: [patch] }, 40, 4).floor.rows
  bare = light(Preset.lagoon.scene(), 40, 4).floor.rows

  // This is how much of the nets each column has, by least squares.
  kept = List.filled_by(640, x => {
    var both = 0.0, squares = 0.0
    for y, row in bare {
      both += (suns(rows[y][x]) - 1.0) * (suns(row[x]) - 1.0)
      squares += (suns(row[x]) - 1.0).powi(2)
    }

    both / squares
  })

  (start, end) = (96, 96 + 4 * patch.edge)
  expect kept[start - 1] == 0.0 and kept[start] < 0.005 and (kept[end - 1] - 1.0).abs() < 0.02
  expect (kept[(start + end) / 2] - 0.5).abs() < 0.06
  for x in start..end {
    expect -0.002 < kept[x] - kept[x - 1] < 1.6 / F64(end - start)
  }

  for share in kept[end..] { expect (share - 1.0).abs() < 0.02 }
}

test "where no light falls outside the patches, what they don't take is spread over the rest" {
  var nets = Floor.dark(3, 1)
  for _ in 0..3 {
    nets.shine(Span { start: 0, end: 256 }, Span { start: 0, end: 256 })
  }

  expect still(nets, [[whole, whole / 2, 0]]).0.rows == [[sunlight, sunlight, sunlight]]
}
