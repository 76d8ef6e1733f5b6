# Light on the Pool Floor

Place ripples over a tiled pool, and get a seamless loop of the nets of light that they cast on the
bottom. It's a web page written in Stet. Stet's pages are experimental, and this one has only been
tried in Chromium.

    stet run --watch      # serves it at http://127.0.0.1:8080
    stet test             # needs Node 22.15 or later, and Chromium
    stet test --scripts   # also tries the built site, which needs Python 3.10 or later
    stet prove
    stet release          # writes the site to site/dist

## Using it

- Start from one of six pools. Click the water to add a ripple, up to eight. Drag its number to move
  it, or use the arrow keys, and Delete removes it.
- Set the sun and the depth, or press **Find the sharpest depth**. Moving a ripple stops the search.
  One that's only being held when the search ends can still be dragged, as the next step to undo.
- The meter compares the light on the floor with calm water's. It says so itself when it's pressed
  or reached by Tab, and to a screen reader.
- **Loop** has the loop's length and the water's pace, and shows how each rhythm was nudged to fit.
- **Patches** keeps parts of the floor calm, for icons or a clock. Add one, and drag its outline or its
  dots, or use the sliders. On an outline the arrow keys move it, with Shift they resize it, and Delete
  removes it. While that tab is open the outlines take the ripples' place, and a click adds no ripple.
- **Save…** makes an MP4 of one loop at up to 4K, or a PNG at up to 5K, in the shape of a monitor, a
  laptop or a phone. Video needs a browser with WebCodecs, on https or localhost. Once a recording
  is under way, the dialog says about how long is left.
- F fills the screen, P plays or pauses, and Ctrl+Z undoes. The browser remembers the pool that you
  changed last, and the link button copies an address that opens it for someone else. Opening a link
  leaves your own pool remembered, until you change the link's.
- If the clipboard is refused or missing, as it is on plain http, the link is shown and selected, to
  copy by hand. It stays until it's dismissed.

## What changes your pool

The remembered pool is replaced only by a change that you meant to make, or by undoing or redoing one.
Looking at a link, leaving it and scrolling never replace it.

- A finger's tap or slide on a setting's slider counts once it's lifted. If the touch becomes a scroll,
  or is canceled, the pool is as it was, with no step of Undo. Undo during such a touch only takes it
  back, and a search that it would stop waits to see how it ends.
- Undoing back to a link's unchanged pool puts back the remembered pool that your change replaced. If
  another tab has saved a pool since, that one stays, or comes back if you went on to replace it too.
  To tell, each save is signed by its tab, under a second key in the browser's storage. A browser has no
  lock on that, so of two tabs' saves within a few milliseconds, one can be lost.
- Back from a link's unchanged pool shows your own, which is the remembered one, and Forward shows the
  link's again. Each is one step of Undo, and neither changes what's remembered. A link's pool that you've
  changed is your own, and Back leaves it showing, unless it goes to another link.
- A search changes only the pool that it was asked of. Opening or leaving a link stops it, even by Undo
  or Redo, and so does undoing your own pool back to a link's.
- Download waits for a running search, and says so. It then saves the pool that's showing, whether or not
  there was an answer. Cancel saves nothing, and the search goes on.

## The pace

The pace multiplies every ripple's rhythm, including those that are added or switched on later. It
runs from 25% to 200% in steps of 5, and is 100% at first.

- Each Rhythm slider keeps its own figure, so sliding the pace anywhere and back leaves the pool just as
  it was. When the pace isn't 100%, a line under that slider says what the rhythm comes to.
- That figure isn't rounded: 17 a minute at 35% asks for 5.95. It's nudged to fit the loop as any rhythm
  is, so a small step of the pace may change no wave, and waves don't all change at the same step.
- The allowed counts of cycles stay as they are. However slow the pace, a wave makes one cycle in a
  loop, and a longer loop lets it go slower. However fast, it makes no more than 90 a minute, so 60 at
  200% comes to 120 and runs at 90. The page shows both the count that's asked for and the one that's used.
- The picture, stills, videos and full screen follow the pace. The loop's length and a video's 30 frames
  a second don't change. At 100%, a pool has the picture that it had before there was a pace.
- One slide is one step of Undo, and for the search it changes the pool. A preset puts it back to 100%.
- Links and the remembered pool carry it, and older ones open at 100%. One whose pace is out of range or
  off its steps is refused.

## Quiet patches

A patch is a rectangle where the floor lies as it does under calm water, for icons or a clock to sit
on. There can be four. Each is placed in whole percent of the picture, is at least 4% each way, and
lies wholly in the picture. A pixel is inside if its center is.

- Inside a patch nothing moves. Each pixel is just what it would be with all ripples off. Ripples may
  lie there, and still send waves beyond it.
- The nets and the tiles' sway come back across a *soft edge* of 5 to 40 cm, which lies outside the
  rectangle. A patch doesn't come back at the picture's opposite edge.
- Patches add no light and take none away. The nets would seldom have put just calm water's light in a
  patch, so all that remain are made brighter or dimmer together, frame by frame. On Lagoon with Icons
  that's by up to 1%, and on Night swim with Icons, Clock and Dock by 6%. It grows as less water is left.
- *Darkening* takes a share from the light that the tiles and grout reflect, and fades out across the
  soft edge. Where patches or their edges overlap, the stronger darkening wins. Black tiles still glint
  as any glaze does, so 100% shows as a very dark gray.
- The chosen patch shows white text's contrast against its brightest pixel in a still of any size, by
  WCAG 2, rounded down to a tenth. **Make white text readable** sets the least darkening that gives 4.5.
- Presets and shapes leave patches alone. Links and the remembered pool carry them, and older ones
  have none.
- The search judges the light with its patches, so any change to one but its darkening changes the
  pool. If they cover everything, there's nothing to search. An answer that comes in the middle of a
  slide or a drag is the step before it, for Undo.
- A frame takes about 15% longer with a few patches, and 45% with four of the widest soft edges.

## Where the brief was silent

- The *allowed* counts of cycles run from 1 to one and a half for each second of the loop, so that no
  wave stands still or flickers. A tie goes to the slower count.
- The pool has no walls. Waves and light that leave by one edge come back at the opposite one, so all
  of the light stays in the picture. The picture also follows a slanting sun's light sideways, so
  that rings stay under their markers. A lone ring that reaches past the edge crosses itself.
- The browser remembers one pool. Choosing a preset, changing a link's pool or making a change in a
  second tab replaces it, and Undo only lasts until the tab is reloaded.
- *Sharpness* is how much the light changes from one pixel to the next, for how much it varies in
  all. Light that's brighter than white counts as white. It's judged for every depth on the slider,
  at seven or more moments of the loop, which catch each wave all round its cycle.

## How a video hides its seam

A frame's *detail* is the mean difference in red, green and blue between each pixel and the one on its
left. A video *snaps* where that changes by over a tenth from one frame to the next, counting the
first as next after the last.

A recording starts out compact, at up to a quarter of a bit for each pixel, and is played back as it's
made. If it snaps or its tiles fade, it starts again with every frame stored by itself, so that the
last is made just as the first is. The bar and the time left start again too. That file is up to four
times the size, which for the largest is about 1 GB. There are three limits:

- The very busiest water needs more bits than that, so it's softer than on the page, evenly all round
  the loop. Eight rings of 8 cm at full strength, 300 cm deep, keep about four fifths of their detail
  in Small.
- A video follows the water. Fast waves that all fall into step can change the picture's own detail
  by about a tenth in one frame, and the video's by a little more. Eight such rings on an exact 40 cm
  grid gave 8% on the page and 11% in the video.
- The sizes were measured with Chromium's own encoders. Another browser's may make busy water softer.

## The rules, and what's proved

These are proved for all settings, in site/src/pool. The proofs end at a frame's pixels, so the
controls, the canvas and saved files are only tested. So is that the work always finishes, without a
crash.

- **Every wave gets a whole number of cycles per loop, and no allowed count is nearer the one asked
  for.** A wave moves on as far from the last frame to the first as between any other two
  (rhythm.stet). That's proved of each wave's timing. That the water follows it is only tested.
- **The pace multiplies a rhythm.** A wave gets the count that it would if its rhythm were multiplied by
  hand, and at 100% the one that it got before there was a pace. Lowering the pace never speeds a wave
  up, and no pace stops one or takes it past 90 a minute (rhythm.stet). That the picture, the search and
  the page's figures use the pool's pace is only tested, and so is that the slider changes nothing else.
- **One loop later, the picture is the same to the last byte** (picture.stet). The list of frames for a
  video has each frame of the loop once, in order, after a few that warm up the encoder (rhythm.stet).
  That the file holds just the loop's frames is only tested.
- **Ripples and patches redistribute the light without adding any.** In every frame, the light on the
  floor adds up to exactly what calm water lets through, and no pixel's is negative (caustics.stet). So
  the meter's average is exactly 1. Where the light lands is only tested, and so are the meter's other
  two figures. The rule is about the light before it's colored: red and blue fringes, the tiles, the
  water's tint and the exposure come afterward, so the picture's own brightness can vary.
- **With all ripples off, the floor is lit evenly.** Every pixel gets exactly the same light
  (caustics.stet), and two spots of floor that have the same color look the same (picture.stet). The
  tiles' colors, their darkening, and how bright the light makes them, are only tested.
- **Inside a patch nothing moves.** In every frame and in any water, each pixel whose center is in a
  patch has the color that it has with all ripples off (picture.stet). A video's compression can still
  change it slightly. The soft edge, and that the nets go on beyond it, are only tested.
- **A patch moves or resizes as far as it's asked to, or stops at a limit,** and nothing else about it
  changes (patch.stet). Which sides a handle pulls, and how far a drag or a key asks for, are only tested.
- **The search picks a depth with the highest score, from a list that has every depth.** A change to
  the pool that keeps the search's answer can't alter any score (focus.stet). That a higher score means
  sharper lines is only tested. So is the page's part: trying the whole list, and hiding the answer
  after any other change.

## What's checked as it runs

- A link or a remembered pool is refused if a setting is out of range or off its steps, or a patch
  breaks a limit.
- A recording is refused unless the encoder gave back exactly one loop's count of frames.
- A compact video is kept only if it neither snaps nor fades, going by every seventh row of each frame.
  It's proved that this check lets no snap through in the figures that it's given (video/evenness.stet).
  Measuring them, and the check for fading, are only tested. A video that starts again with every frame
  stored by itself is saved without either check.

## What's only tested

By `stet test`:

- The waves against a plain model of their heights, the bending against Snell's law, and the
  gathering against single rays and a lens's focal length. The tiles, tints and fringes by examples.
- Soft edges and darkening against a plain model, and the contrast against every pixel that's drawn in
  a patch. Pools without patches against checksums from before there were any.
- Every frame of a pool at three paces against one whose rhythms were multiplied by hand, and pools at
  100% against checksums from before there was a pace.
- The controls, dragging, Undo, the search, links and storage, by page tests that read back the
  figures and the canvas.
- What changes your pool. Every setting's slider is scrolled from and canceled, and two tabs take drawn
  steps against a plain model of what's shown and remembered. Links are opened and left during a search,
  and a still that waited for one is compared with the next, to the byte.
- That each picture given to the encoder is the right frame (a `tested claim` in recorder.stet), a
  video's levels against BT.709, its header, and that the 4K videos which need VP9 get under way.

By the scripts in test/, on the built site with real workers:

- A small video in each codec, in Chromium's own player, with every frame compared with the canvas.
- The detail of every frame, and the file's size, for the busiest water in each codec and for a few
  pools drawn at random.
- The time that a recording says is left, against the clock.
- A 5K still in each shape against the canvas, and an HD one to the last bit.
- Patches in HD stills, the contrast in a 5K one, and that a patch holds still in a video of Lagoon.
- A still, a video and the full screen at half the pace, against stills at 100%.
- A video that's asked for during a search, against a still at the depth that's found.
- The notices for a browser that can't draw, search or save, and a frame that's late or lost.
- That the link is the same, and opens its pool, whether the clipboard works, refuses or is missing.
- Filling the screen and leaving it faster than the browser can follow.

slow/every_video.py saves a two-second video in every shape and size, and compares five frames of each.
slow/every_seam.py looks for a snap in the six presets, in Lagoon at 300 cm and in 30 more drawn pools.
slow/patch_videos.py checks that a patch holds still in each codec, and in the busiest water. They take
ten, twenty and three minutes, so run them by hand, after `stet build`, when the recorder or a size changes.

No test saves a video of over 20 seconds, or uses another player. Some players pause as they start over.

## The code

In site/src, pool/ is the rules and the rendering, which runs as Wasm in workers. A frame goes through
`rhythm`, `surface`, `refraction`, `caustics`, `stilling` and `picture`, in that order. video/ writes MP4
files and judges their detail, views/ is the markup, and the files beside them hold the page's state.
Of those, `studio` has the pool and its history, and only `memory` reads or saves the remembered one.
While the loop plays, it's drawn as finely as the device can keep up with, and it sharpens when it's
paused.

The page uses Stet's look, icons, dialog, tabs, toasts, tooltips, a popover, shortcuts and extra/undo.
It leaves out extra/data_table, since the loop's few rows are drawings with nothing to sort;
extra/zoomable and extra/gestures, since the picture is never panned or zoomed; the cropper, which moves
a picture under one fixed frame, where patches are several frames on a fixed picture; and extra/panes,
since the settings need no more room than they have. `palette.contrast` isn't in this copy of Stet.
