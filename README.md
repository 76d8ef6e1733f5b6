# Light on the Pool Floor

Place ripples over a tiled pool, and get a seamless loop of the nets of light that they cast on the
bottom. It's a web page written in Stet. Stet's pages are experimental, and this one has only been
tried in Chromium.

    stet run --watch    # serves it at http://127.0.0.1:8080
    stet test           # needs Node 22.15 or later, and Chromium
    stet prove
    stet release        # writes the site to site/dist

## Using it

- Start from one of six pools. Click the water to add a ripple, up to eight. Drag its number to move
  it, or use the arrow keys, and Delete removes it.
- Set the sun and the depth, or press **Find the sharpest depth**.
- **Loop** has the loop's length, and shows how each rhythm was nudged to fit it.
- **Save…** makes an MP4 of one loop at up to 4K, or a PNG at up to 5K, in the shape of a monitor, a
  laptop or a phone. Video needs a browser with WebCodecs, on https or localhost.
- F fills the screen, P plays or pauses, and Ctrl+Z undoes. The browser remembers the pool that you
  changed last, and the link button copies an address that opens it for someone else.

## Where the brief was silent

- The *allowed* counts of cycles run from 1 to one and a half for each second of the loop, so that no
  wave stands still or flickers. A tie goes to the slower count.
- The pool has no walls. Waves and light that leave by one edge come back at the opposite one, so all
  of the light stays in the picture. The picture also follows a slanting sun's light sideways, so
  that rings stay under their markers.
- *Sharpness* is how much the light changes from one pixel to the next, for how much it varies in
  all. It's judged at three moments of the loop, for every depth on the slider.

## The rules, and what's proved

These are proved for all settings, in site/src/pool. A proof covers the calls that return, and that
none panics is only tested.

- **Every wave gets a whole number of cycles per loop, and no allowed count is nearer the one asked
  for.** Its phase takes the same step from the last frame to the first as between any other two
  (rhythm.stet). That the water and the picture follow that phase is only tested.
- **Ripples redistribute the light without adding any.** In every frame and at every size, the light
  on the floor adds up to exactly what calm water lets through, and no pixel's is negative
  (`light` in caustics.stet).
- **With all ripples off, the floor is lit evenly.** Every pixel gets exactly the same light (also
  `light`).
- The search's list has every depth, and the pick from a list of scores is a highest one
  (focus.stet). The scoring, and the page's running of the search, are only tested.

The two rules about light stop at the floor. Turning that light into colors, with the tiles, the
water's tint, a glint and a film-like exposure, is only tested, and the colors don't keep a fixed sum.

## What's only tested

- The waves against a plain model of their heights, the bending against Snell's law, and the
  gathering against single rays and a lens's focal length.
- The controls, dragging, Undo, links and storage, by page tests that read back the figures and the
  canvas.
- A still's size and moment, and a video's structure and its count of frames. That count is also
  checked on every recording.

No test plays a video or runs real workers, and none covers the notices for a browser that can't draw
or save. H.264 and VP9 videos were decoded by hand in Chromium. Video is lossy, so its first frame has
slightly different noise from its last, and some players pause as they start over.

## The code

In site/src, pool/ is the rules and the rendering, which runs as Wasm in workers. A frame goes through
`rhythm`, `surface`, `refraction`, `caustics` and `picture`, in that order. video/ writes MP4 files,
views/ is the markup, and the files beside them hold the page's state. While the loop plays, it's
drawn as finely as the device can keep up with, and it sharpens when it's paused.

The page uses Stet's look, icons, dialog, tabs, toasts, tooltips, shortcuts and extra/undo. It leaves
out extra/data_table, since the loop's few rows are drawings with nothing to sort; extra/zoomable and
extra/gestures, since the picture is never panned or zoomed; and extra/panes, since the settings need
no more room than they have.
