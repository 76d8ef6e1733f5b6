import ./patch_model { across_edge }

// What's left of a patch's effect this far across its soft edge.
fn eased(part: F64) -> F64 {
  if part >= 1.0 { 0.0 } else { 1.0 - 3.0 * part.powi(2) + 2.0 * part.powi(3) }
}

test "stillness and darkness fade across each soft edge, and the strongest wins" (
  scene: Scene,
  zoom: Zoom,
  row: u16,
) {
  y = row % (scene.shape.height * zoom)
  (stilled, darkened_by) = (stillness(scene, zoom, y), darkness(scene, zoom, y))
  for x in 0..scene.shape.width * zoom {
    var still = 0.0, dark = 0.0
    for patch in scene.patches {
      effect = eased(across_edge(patch, scene.shape, zoom, x, y))
      still = max(still, effect)
      dark = max(dark, effect * F64(patch.darkening) / 100.0)
    }

    expect (F64(stilled[x]) / F64(whole) - still).abs() < 0.0001
    expect (darkened(Color.from_hex(0xffffff), darkened_by[x]).green - (1.0 - dark)).abs() < 0.0001
  }
}
