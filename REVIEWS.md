# Reviews

## 2027-01-08, at a6b702d

I read the code and used the built site in Chromium, with real workers and by mouse, touch and keys.
I found three bugs, all in uncommon cases. No proved rule failed.

### Bugs, worst first

**1. Undo in a link's tab brings back an outdated pool, and the latest one is lost.**

- Input: in tab A, choose Hammam. Open any link in tab B, and only look at it. In A, choose Night swim
  and set the depth to 65 cm. In B, move a slider and press Undo. Reload A.
- Right answer: Night swim at 65 cm. README says that the browser remembers the pool that you changed
  last, and B's only change was taken back. With one tab, that Undo does put your own pool back.
- What it did: A opens Hammam at 140 cm, with nothing to undo. That's the pool from when B was opened,
  which neither tab was showing. No Undo or Redo in B reaches the Night swim, and there's no warning.

**2. A slide that a phone interrupts is shown, but isn't remembered.**

- Input: in a 352-pixel touch window, slide Pace from 100% to 165%, and have the touch canceled, as the
  system does when it takes over a gesture. I sent `touchCancel` by DevTools. Wait, and then reload.
- Right answer: the pool that was showing, since the browser remembers the pool that you changed last.
  So either 165% is kept, or the slider goes back at once, as an interrupted marker or outline does.
- What it did: the page stayed at 165%, and opened at 100% after the reload.

**3. A video can snap by five times the limit that README gives.**

- Input: two swells in the middle of the pool, with headings of 90° and 270°. Each has a wavelength of
  20 cm, strength 50, reach 160 cm and rhythm 90. Use large Slate tiles, a depth of 100 cm and a
  2 s loop, and save a Small video.
- Right answer: README says that fast waves in step change the detail "by about a tenth in one frame,
  and the video's by a little more".
- What it did: the last frame's detail is 1.73 and the first's 0.84, a change of 52%. Slow waves do it
  too: at rhythm 30 it's 20% at the seam, and 39% elsewhere. At rhythm 20, in a 3 s loop on small Aqua
  tiles, it's 12% at the seam. HD stills of the first pool change as much (1.15 and 0.43), so the video
  is true to the water, and it may be the stated limit that's wrong.

### For the owner to decide

- **Should one Undo be the only way back to your own pool?** On a link's pool, any change replaces the
  remembered one without a word, and a reload makes that final. Pressing **Find the sharpest depth**
  counts. So does scrolling a phone's page with a finger that starts on a slider: one such swipe took
  the depth from 200 cm to 50 cm. Chromium moves any slider that way.
- **May a large patch make the open floor pulse?** README says that the nets' scaling grows as less
  water is left, but its largest figure is 6%. Cover the left 80% with a 5 cm edge, and put a swell at
  80% across and halfway down: heading 90°, wavelength 60 cm, strength 100, reach 40 cm, 300 cm deep
  under a 90° sun. The top right corner, which holds still without the patch, then swings between
  (51, 166, 189) and (70, 194, 213) in each cycle.
- **Should a held arrow key be one step of Undo on a slider?** It is on a patch's outline. On Pace, a
  held key went from 100% to 45%, and Undo went back only to 50%.
- **Should the search answer when no lines show?** With one weak ring wholly inside a patch, the floor
  is even at every depth. The search calls 20 cm the sharpest, and sets it.

### Tried, and found right

- The cycles used and the paced rhythm, against exact fractions, for 108 settings out to the limits.
- Half pace against full pace to the byte. Sliding the pace away and back, with a search's answer.
- 14 random pools with patches: each patch matched calm water exactly in an HD still, the contrast was
  never overstated, and the meter's average was 1. With all ripples off, the darkest light was 1 too.
- The search on lone swells, on the busiest water and with 60% of the floor covered.
- The largest pool, with eight ripples, four patches and 30 s at 200% in 21:9. A 5K still took 9 s, and
  a search 10 s.
- Small videos of calm water, a black floor and a phone at 25%. Escape during a recording, and saving
  after three canceled ones.
- Links that were cut short, unpadded, percent-encoded or out of range, Back between links, and a
  remembered pool that was cut short. Undo and full screen in the middle of a slide or a drag.

I tried no other browser, no real phone, and no video that was larger than Small or longer than 7 s.
