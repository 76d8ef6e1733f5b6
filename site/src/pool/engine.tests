import ./presets { Preset }

test "a video's frame is the same picture as the page's" {
  scene = Preset.lido.scene()
  expect render_for_video(scene, 77, 2) == yuv.from_rgba(render(scene, 77, 2).pixels, 320, 180)
}
