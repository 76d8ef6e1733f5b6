# Light on the Pool Floor

This web page makes restful backgrounds for a screen. You place ripples over a tiled pool, and it draws
the nets of light that they cast on the bottom. You can save them as a video that loops without a seam,
or as a large still, and keep parts of the floor calm for your icons or a clock.

It's written in Stet. Stet's pages are experimental, and this one has only been tried in Chromium.

## Save your first loop

Start the page from the project's top, and open http://127.0.0.1:8080.

    stet run --watch

1. Choose **Hammam**, which is one of the six pools to start from.
2. Press **Find the sharpest depth**. After a few seconds, the depth is set to 115 cm.
3. Open **Loop**, and set **Length** to 6 s.
4. Open **Patches**, and press **Clock**. A calm rectangle appears near the top of the picture.
5. Press **Make white text readable**. The patch darkens until its contrast is 4.5.
6. Press **Save…**, choose **Small**, and press **Download**.

The browser saves pool-1280x720.mp4, which is six seconds long. Play it on repeat.

## How the page behaves

### Ripples and light

- A click on the water adds a ripple, and there can be eight. You move one by dragging its number or with
  the arrow keys, and Delete removes it.
- The pool has no walls. Waves and light that leave by one edge come back at the opposite one, so a lone
  ring that reaches past the edge crosses itself.
- The picture follows a slanting sun's light sideways, so that rings stay under their markers.
- The meter compares the light on the floor with calm water's. It explains that when it's pressed or
  reached by Tab, and to a screen reader.
- P plays or pauses, and F fills the screen. A playing loop is drawn as finely as the device can keep up
  with, and it sharpens when it's paused.

### The loop and the pace

Each ripple asks for a rhythm, which is nudged to a whole number of cycles so that all of the waves repeat
together. The Loop tab shows both the count that's asked for and the one that's used.

- The *allowed* counts run from 1 in the whole loop to 90 a minute, so that no wave stands still or
  flickers. A longer loop lets a wave go slower. A tie goes to the slower count.
- The *pace* multiplies every ripple's rhythm, including those that are added or switched on later. It runs
  from 25% to 200% in steps of 5. It's 100% at first, and a preset puts it back to that.
- A paced rhythm isn't rounded before it's nudged: 17 a minute at 35% asks for 5.95, and 60 at 200% asks for
  120 and runs at 90. So a small step of the pace may change no wave, and waves don't all change at once.
- Each Rhythm slider keeps its own figure, so sliding the pace anywhere and back leaves the pool just as it
  was. When the pace isn't 100%, a line under that slider says what the rhythm comes to.
- The picture, stills, videos and full screen follow the pace. The loop's length and a video's 30 frames a
  second don't change with it.

### Quiet patches

A *patch* is a rectangle where the floor lies as it does under calm water. There can be four. Each is placed
in whole percent of the picture, is at least 4% each way, and lies wholly in the picture.

- You move or resize a patch by its outline, its dots or its sliders. On an outline the arrow keys move it,
  with Shift they resize it, and Delete removes it.
- While the Patches tab is open, the outlines take the ripples' place, and a click adds no ripple.
- Presets and shapes leave patches alone. A ripple may lie in a patch, and still sends waves beyond it.
- The nets and the tiles' sway come back across a *soft edge* of 5 to 40 cm, which lies outside the
  rectangle. Unlike a wave, a patch doesn't come back at the picture's opposite edge.
- To make up for the light that a patch evens out, the nets that remain are made brighter or dimmer
  together, frame by frame. On Lagoon with Icons that's by up to 1%, and on Night swim with Icons, Clock and
  Dock it's by 6%. It grows as less water is left.
- *Darkening* takes a share from the light that the tiles and grout reflect, and fades out across the soft
  edge. Where patches or their edges overlap, the stronger darkening wins. Black tiles still glint as any
  glaze does, so 100% shows as a very dark gray.
- The chosen patch shows white text's contrast against its brightest pixel in a still of any size, by WCAG 2,
  rounded down to a tenth. **Make white text readable** sets the least darkening that gives 4.5.
- A frame takes about 15% longer to draw with a few patches, and 45% with four of the widest soft edges.

### The search for the sharpest depth

*Sharpness* is how much the light changes from one pixel to the next, for how much it varies in all. Light
that's brighter than white counts as white. The search judges it at seven or more moments of the loop, which
catch each wave all round its cycle.

- Any change to the pool stops a search, or hides its answer, unless it's a change of depth, of tiles or of
  a patch's darkening. A depth that you choose during a search is kept.
- The light is judged with its patches. If they cover everything, there's nothing to search.
- A search changes only the pool that it was asked of. Opening or leaving a link stops it, even by Undo or
  Redo, and so does undoing your own pool back to a link's.
- An answer may come in the middle of a slide or a drag, or while a ripple is only being held. That gesture
  then goes on, and the answer is the step before it, for Undo.

### Undo, links and the remembered pool

Ctrl+Z undoes, as far back as the tab's last reload. One slide or drag is one step.

The browser remembers one pool, which is the one that you changed last. Choosing a preset, changing a link's
pool and making a change in a second tab all replace it, and so does undoing or redoing a change. Looking at a
link, leaving it and scrolling never do.

- The link button copies an address that opens your pool for someone else. If the clipboard is refused or
  missing, as it is on plain http, the link is shown and selected until you dismiss it.
- Links and the remembered pool carry the patches and the pace. One that doesn't mention them opens with no
  patches, at 100%.
- A finger's tap or slide on a setting's slider counts once it's lifted. If the touch becomes a scroll, or is
  canceled, the pool is as it was, with no step of Undo. Undo during such a touch only takes it back, and a
  search that it would stop waits to see how it ends.
- Undoing back to a link's unchanged pool puts back the remembered pool that your change replaced. If another
  tab has saved a pool since, that one stays, or comes back if you went on to replace it too. To tell, each
  save is signed by its tab, under a second key in the browser's storage.
- Back from a link's unchanged pool shows the remembered one, and Forward shows the link's again. Each is one
  step of Undo. A link's pool that you've changed is your own, and Back leaves it showing, unless it goes to
  another link.

### Saving

**Save…** makes an MP4 of one loop at up to 4K, or a PNG at up to 5K. Either has the pool's shape, which is
that of a monitor, a laptop or a phone. Video needs a browser with WebCodecs, on https or localhost.

- Download waits for a running search, and says so. It then saves the pool that's showing, whether or not
  there was an answer. Cancel saves nothing, and the search goes on.
- Once a recording is under way, the dialog says about how long is left.
- A frame's *detail* is the mean difference in red, green and blue between each pixel and the one on its
  left. A video *snaps* where that changes by over a tenth from one frame to the next, counting the first as
  next after the last.
- A recording starts out *compact*, at up to a quarter of a bit for each pixel, and is played back as it's
  made. If it snaps or its tiles fade, it starts again with every frame stored by itself, and so do the bar
  and the time left. That file is up to four times the size, which for the largest is about 1 GB.

## Limits

- The water's own detail can halve in one frame, as it does with two opposed swells, and a video follows it.
- The very busiest water is softer in a video than on the page, evenly all round the loop. Eight rings of
  8 cm at full strength, 300 cm deep, keep about four fifths of their detail in Small.
- The videos' sizes were measured with Chromium's own encoders. Another browser's may make busy water softer,
  and some players pause as they start over.
- A large patch, such as one over 80% of the floor, can make the rest pulse visibly.
- The contrast is for stills. Lagoon with Clock reads 4.5 once it's made readable, and its HD video has 4.0.
- The full screen crops a picture of another shape, and can crop a patch away.
- The meter's Brightest depends on how finely the picture is drawn.
- A held key on a slider is many steps of Undo.
- The search answers even when the only ripple is hidden in a patch.
- A browser has no lock on its storage, so of two tabs' saves within a few milliseconds, one can be lost.

## What's proved

`stet prove` proves these for all settings, in site/src/pool. The proofs end at a frame's pixels, so the
controls, the canvas and saved files are only tested. So is that the work always finishes, without a crash.

- **Every wave gets a whole number of cycles per loop, and no allowed count is nearer the one asked for.** A
  wave moves on as far from the last frame to the first as between any other two (rhythm.stet). That's proved
  of each wave's timing. That the water follows it is only tested.
- **At any pace, a wave gets the count that it would if its rhythm were multiplied by hand.** At 100% it gets
  the one that its rhythm alone asks for, and lowering the pace never speeds it up (rhythm.stet). That the
  picture, the search and the page's figures use the pool's pace is only tested, and so is that the slider
  changes nothing else.
- **One loop later, the picture is the same to the last byte** (picture.stet). The list of frames for a video
  has each frame of the loop once, in order, after a few that warm up the encoder (rhythm.stet). That the file
  holds just the loop's frames is only tested.
- **Ripples and patches redistribute the light without adding any.** In every frame, the light on the floor
  adds up to exactly what calm water lets through, and no pixel's is negative (caustics.stet). So the meter's
  average is exactly 1. Where the light lands is only tested, and so are the meter's other two figures. The
  rule is about the light before it's colored. Red and blue fringes, the tiles, the water's tint and the
  exposure come afterward, so the picture's own brightness can vary.
- **With all ripples off, the floor is lit evenly.** Every pixel gets exactly the same light (caustics.stet),
  and two spots of floor that have the same color look the same (picture.stet). The tiles' colors, their
  darkening, and how bright the light makes them are only tested.
- **Inside a patch nothing moves.** In every frame and in any water, each pixel whose center is in a patch has
  the color that it has with all ripples off (picture.stet). A video's compression can still change it
  slightly. The soft edge, and that the nets go on beyond it, are only tested.
- **A patch moves or resizes as far as it's asked to, or stops at a limit,** and nothing else about it changes
  (patch.stet). Which sides a handle pulls, and how far a drag or a key asks for, are only tested.
- **The search picks a depth with the highest score, from a list that has every depth on the slider.** A
  change to the pool that keeps the search's answer can't alter any score (focus.stet). That a higher score
  means sharper lines is only tested. So is the page's part, which is trying the whole list and hiding the
  answer after any other change.

## What's checked as it runs

- A link or a remembered pool is refused if a setting is out of range or off its steps, or a patch breaks a
  limit.
- A recording is refused unless the encoder gave back exactly one loop's count of frames.
- A compact video is checked for snaps and fading by every seventh row of each frame. It's proved that this
  lets no snap through in the figures that it's given (video/evenness.stet). Measuring them, and the check for
  fading, are only tested. A video with every frame stored by itself is saved without either check.

## What's only tested

`stet test` needs Node 22.15 or later, and Chromium.

- It compares the waves with a plain model of their heights, the bending with Snell's law, and the gathering
  with single rays and a lens's focal length. It tries the tiles, tints and fringes on examples.
- It compares soft edges and darkening with a plain model, and the contrast with every pixel that's drawn in
  a patch.
- It compares every frame of a pool at three paces with one whose rhythms were multiplied by hand. Checksums
  guard the exact pictures of the presets and of two other pools.
- It works the controls, dragging, Undo, the search, links and storage, and reads back the figures and the
  canvas. Every setting's slider is scrolled from and canceled. Two tabs take random steps, and are compared
  with a plain model of what's shown and remembered.
- It opens and leaves links during a search, and compares a still that waited for one with the next, to the
  byte.
- It checks that each picture given to the encoder is the right frame (a `tested claim` in recorder.stet),
  that a video's levels follow BT.709, that its header is right, and that the 4K videos which need VP9 get
  under way.

`stet test --scripts` also runs the scripts in test/, which need Python 3.10 or later. They use the built site,
with real workers.

- They follow the steps for a first loop, above.
- They play a small video in each codec in Chromium's own player, and compare every frame with the canvas.
- They measure every frame's detail, and the file's size, for the busiest water in each codec and for a few
  random pools. They compare the time that a recording says is left with the clock.
- They compare a 5K still in each shape with the canvas, and an HD one to the last bit.
- They check patches in HD stills, the contrast in a 5K one, and that a patch holds still in a video of Lagoon.
- They compare a still, a video and the full screen at half the pace with stills at 100%. They compare a video
  that's asked for during a search with a still at the depth that's found.
- They look for the notices of a browser that can't draw, search or save, and try a frame that's late or lost.
- They check that the link is the same, and opens its pool, whether the clipboard works, refuses or is missing.
- They fill the screen and leave it faster than the browser can follow, and try dragging with the right button.

Three more scripts are slow. Run them by hand, after `stet build`, when the recorder or a size changes.

- slow/every_video.py saves a two-second video in every shape and size, and compares five frames of each. It
  takes ten minutes.
- slow/every_seam.py looks for a snap in the six presets, in Lagoon at 300 cm and in 30 more random pools. It
  takes twenty minutes.
- slow/patch_videos.py checks that a patch holds still in each codec, and in the busiest water. It takes three
  minutes.

No test saves a video of over 20 seconds, or uses another player.

## The code

The code is in site/src, and `stet release` writes the finished site to site/dist.

- pool/ has the rules and the rendering, which runs as Wasm in workers. A frame goes through `rhythm`,
  `surface`, `refraction`, `caustics`, `stilling` and `picture`, in that order.
- video/ writes MP4 files and judges their detail, and views/ has the markup.
- `studio` has the pool that's showing and the gesture that's under way, and `preview` has what a finger is
  trying out. `history` has the steps of Undo, and only `memory` reads or saves the remembered pool.
- `selection` and `handling` choose, drag and remove both ripples and patches. What differs between the two is
  in `sources` and `placing`.
- `recorder` makes a video. It leaves the encoder to `encoding`, the check to `playback`, and the bar to
  `progress`.

The page uses Stet's look, icons, dialog, tabs, toasts, tooltips, a popover, shortcuts and extra/undo. It
leaves out these parts:

- extra/data_table isn't needed, since the loop's few rows are drawings with nothing to sort.
- extra/zoomable and extra/gestures aren't needed, since the picture is never panned or zoomed.
- The cropper moves a picture under one fixed frame, but patches are several frames on a fixed picture.
- extra/panes isn't needed, since the settings have all the room that they need.
- `palette.contrast` compares two colors, but most of the work here is finding a patch's brightest pixel.
