# Reviews

## 2027-01-08, at 6de0ffc

I found two bugs, both small, and none in "Move to".

I drove the built page in Chromium with mouse, key and touch events, and listened to its output.

- **Moves:** to a pan with and without the color, during play, with Undo, and on touch screens 360 and
  390 pixels wide.
- **Random use:** about 2,100 steps in two tabs, 262 of them moves. After each, the tabs agreed and the
  counts added up to the stored piece. No move changed the number of kernels, or a third pan.
- **Saved work:** a full storage, and files that are empty, cut short, very long, or have a pan or a
  batch twice. A sketched piece of 90 s and 7,500 kernels came back the same from a file and from
  Earlier pieces, and took under 3 s to record.
- **Edges:** the sliders' ends, Escape during a slide, shortcuts with the focus on a slider or a list,
  and pops at the very start and end of playing.

### Bugs

**1. A slide of "Goes in at" can be shown, but never saved.**

- Input: open "One cold pan", set "Goes in at" to 25 s, and change the length to 20 s. The page says
  that Gold never goes in. With the mouse, drag the thumb to the left and back to the right end, and
  let go. The page now shows 19.5 s, and the notice has gone. Reload.
- Right answer: 19.5 s. README.md says that the piece is kept in the browser, and a slide is meant to
  be one step to undo. Letting go at 18 s does both.
- It did: went back to 25.0 s and "Gold never goes in", without a word. Before the reload, the slide
  is no step to undo. Pressing Escape takes it back, though it's over. If Kernels is dragged next,
  one Undo takes back both slides.

**2. Pops at the very start or end of playing are counted, but not heard.**

- Input: a piece of 20 s has a copper pan at full flame, with 12 kernels at 150–150 °C that go in at
  15 s. Load the page, put the playhead on their marker at 15.0 s, and press Play.
- Right answer: the burst is heard, since README.md says "What's heard is what's counted". It is
  heard if the same is done a second time.
- It did: counted 12 + 0 = 12 in silence, three times out of three. From 14.9 s the burst was heard.
  But with 300 ms added to each download, as on a slow connection, it was lost from 14.7 s too.
  sound.tests expects a late synthesizer to skip pops, so this may be deliberate, but nothing tells
  the user.
- At the other end: a piece of 10 s has a copper pan with no flame until 8.5 s and full flame after,
  and 30 kernels at 142–142 °C, which pop at 9,999 ms. Played from 9.3 s with Loop off, all 30 were
  counted each time, but two plays out of six were silent. Pops at 9,990 ms were heard all six times.

### For the owner to decide

- **A move can put twins in one pan.** In an empty Pan A, pour a batch and move it to an empty Pan B,
  and then do both again. Pan B has 600 kernels, but each Ruby has the note and the millisecond of a
  Gold. So its cloud has 300 doubled pops, and Gold's dots are hidden. Shake parts them. Should a
  newly poured batch differ from one that was moved away?
- **A batch that's moved during play may sit out the pass.** In the piece of the ticket's cases, play
  for 3 s and move Pan C's Gold, which hasn't popped, to Pan A. Its 8 kernels lie unpopped in the hot
  pan until the next pass, while the summary says "all pop". That follows your rule for edits behind a
  running playhead, but the ticket says that a batch "pops by its new pan's heat".
- **"Keep flame" in a shortened piece drops what lay past the end.** Sketch a swell from 6 s to 26 s,
  shorten the piece to 10 s, keep the flame, and lengthen it again. The pops now stop at 9.9 s, and
  only Undo brings back the rest. Without "Keep flame", shortening loses nothing.
