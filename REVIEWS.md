# Reviews

## 2027-01-08, at a6b702d

I read the code and used the built site in Chromium, with real workers and by mouse, touch and keys.
I found three bugs, all in uncommon cases. No proved rule failed.

### Bugs, worst first

**1. Undo in a link's tab brings back an outdated pool, and the latest one is lost.**

- Input: in tab A, choose Hammam. Open any link in tab B, and only look at it. In A, choose Night swim
  and set the depth to 65 cm. In B, move a slider and press Undo. Reload A.
- Right answer: Night swim at 65 cm. README says that the browser remembers the pool that you changed
  last, and B's only change was taken back. With one tab, that Undo does put your own pool back.
- What it did: A opens Hammam at 140 cm, with nothing to undo. That's the pool from when B was opened,
  which neither tab was showing. No Undo or Redo in B reaches the Night swim, and there's no warning.

**2. A slide that a phone interrupts is shown, but isn't remembered.**

- Input: in a 352-pixel touch window, slide Pace from 100% to 165%, and have the touch canceled, as the
  system does when it takes over a gesture. I sent `touchCancel` by DevTools. Wait, and then reload.
- Right answer: the pool that was showing, since the browser remembers the pool that you changed last.
  So either 165% is kept, or the slider goes back at once, as an interrupted marker or outline does.
- What it did: the page stayed at 165%, and opened at 100% after the reload.

**3. A video can snap by five times the limit that README gives.**

- Input: two swells in the middle of the pool, with headings of 90° and 270°. Each has a wavelength of
  20 cm, strength 50, reach 160 cm and rhythm 90. Use large Slate tiles, a depth of 100 cm and a
  2 s loop, and save a Small video.
- Right answer: README says that fast waves in step change the detail "by about a tenth in one frame,
  and the video's by a little more".
- What it did: the last frame's detail is 1.73 and the first's 0.84, a change of 52%. Slow waves do it
  too: at rhythm 30 it's 20% at the seam, and 39% elsewhere. At rhythm 20, in a 3 s loop on small Aqua
  tiles, it's 12% at the seam. HD stills of the first pool change as much (1.15 and 0.43), so the video
  is true to the water, and it may be the stated limit that's wrong.

### For the owner to decide

- **Should one Undo be the only way back to your own pool?** On a link's pool, any change replaces the
  remembered one without a word, and a reload makes that final. Pressing **Find the sharpest depth**
  counts. So does scrolling a phone's page with a finger that starts on a slider: one such swipe took
  the depth from 200 cm to 50 cm. Chromium moves any slider that way.
- **May a large patch make the open floor pulse?** README says that the nets' scaling grows as less
  water is left, but its largest figure is 6%. Cover the left 80% with a 5 cm edge, and put a swell at
  80% across and halfway down: heading 90°, wavelength 60 cm, strength 100, reach 40 cm, 300 cm deep
  under a 90° sun. The top right corner, which holds still without the patch, then swings between
  (51, 166, 189) and (70, 194, 213) in each cycle.
- **Should a held arrow key be one step of Undo on a slider?** It is on a patch's outline. On Pace, a
  held key went from 100% to 45%, and Undo went back only to 50%.
- **Should the search answer when no lines show?** With one weak ring wholly inside a patch, the floor
  is even at every depth. The search calls 20 cm the sharpest, and sets it.

### Tried, and found right

- The cycles used and the paced rhythm, against exact fractions, for 108 settings out to the limits.
- Half pace against full pace to the byte. Sliding the pace away and back, with a search's answer.
- 14 random pools with patches: each patch matched calm water exactly in an HD still, the contrast was
  never overstated, and the meter's average was 1. With all ripples off, the darkest light was 1 too.
- The search on lone swells, on the busiest water and with 60% of the floor covered.
- The largest pool, with eight ripples, four patches and 30 s at 200% in 21:9. A 5K still took 9 s, and
  a search 10 s.
- Small videos of calm water, a black floor and a phone at 25%. Escape during a recording, and saving
  after three canceled ones.
- Links that were cut short, unpadded, percent-encoded or out of range, Back between links, and a
  remembered pool that was cut short. Undo and full screen in the middle of a slide or a drag.

I tried no other browser, no real phone, and no video that was larger than Small or longer than 7 s.

## 2027-01-08, second review, at d521984

I read the code and used the built site in Chromium, looking where the first review didn't: at large
and long videos, long runs, failures partway, and two things happening at once. I found one more bug,
in a rare case. No proved rule failed. The code hasn't changed since the first review, so its three
bugs are still open.

### Bug

**4. A search that ends after a link has opened replaces your own pool with the link's.**

- Input: choose Hammam and copy its link. Make the pool your own, with Rose glaze and large tiles. Press
  **Find the sharpest depth**, and open the link in that tab before the search ends, which takes a few
  seconds. Touch nothing else, wait for the search, and reload.
- Right answer: your Rose pool is still remembered. README says that opening a link leaves it so until
  you change the link's, and this search was asked of your own pool, before the link was opened.
- What it did: the link's pool went from 140 cm to 115 cm by itself, and its address was cleared. The
  reload opened Jade mosaic at 115 cm, with nothing to undo. The Rose pool was gone, with no warning.
  It's rare, since the link has to have the same water and depth as the pool that's being searched.

### For the owner to decide

- **Should Download wait for a search that's running?** Set Lagoon to 40 cm and a 4 s loop, start a
  search, and save a Small video at once. The page moves to 110 cm behind the dialog and then says
  "Saved", but the video is of 40 cm. Its first frame's detail is 1.67, as at 40 cm, and 110 cm gives 2.24.
- **Should "Make white text readable" allow for video?** README gives the contrast for stills alone, but
  the page doesn't say so. Lagoon with Clock shows 4.5, and its HD video has 4.0, with 3% of the patch's
  pixels under 4.5. The busiest water on Sand mosaic has 3.9 in Small.
- **Should Back leave a link's pool?** Open a link in the tab that has your own pool, and press the
  browser's Back. The address is the plain one again, but the link's pool stays, so the next change
  replaces your own. Undo is the way back, as in the first review's first question.
- **May the full screen crop a patch away?** It crops a picture that isn't the screen's shape, and
  README doesn't say so. A 21:9 pool on a 16:10 screen loses the whole of its Icons patch.
- **Should the meter's Brightest depend on the window?** Lagoon's first frame, paused, reads 34.7× in a
  window 352 pixels wide, 131.6× at 1280 and 301.0× at 2560. Darkest and Average stay the same.

### Tried, and found right

- The largest video: the busiest water for 30 s in 21:9 at 4K. It took 34 minutes on a busy machine and
  909 MB, had all 900 frames, and its detail never changed by more than 2%.
- Lagoon in HD and for 30 s at 25%, calm mosaic in HD, the busiest water in HD with a patch, and the
  busiest phone at 4K. None snapped, or was larger than README says. In the busiest, the patch changed
  by up to 1.8 levels from one frame to the next, and in the slow Lagoon by 0.5.
- A recording whose tab was hidden and frozen for two minutes, one whose encoder was closed partway, one
  whose decoder was, and one during which a link was opened. Each saved a whole loop.
- Twenty minutes of play in full screen, which drew 32,000 frames with no growth in memory.
- 880 random clicks, drags and keys, some of the keys in the middle of a drag. Each slider matched its
  figure, the remembered pool matched the page, and Undo and Redo reached both ends exactly.
- Two fingers on two markers, or on a marker and a slider. Double clicks on Save…, on Cancel and to
  leave the full screen. Keys after the focused marker was deleted, and 152 steps of Undo from a link.
- Storage that's full, which the page reports, or denied, where it still runs.
- The search on Lagoon at other paces, lengths and shapes, and on eight ripples whose counts of cycles
  make it judge many moments, which took 19 s. The contrast on four overlapping patches of mosaic.
- Touch windows of 320 × 568, 740 × 340 and 900 × 420. None slides sideways, though the last cuts the
  end off the word "Patches".

I tried no other browser or video player, no real phone, and no hardware encoder.
