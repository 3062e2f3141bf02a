# Reviews

## 2027-01-08, at 6de0ffc

I found two bugs, both small, and none in "Move to".

I drove the built page in Chromium with mouse, key and touch events, and listened to its output.

- **Moves:** to a pan with and without the color, during play, with Undo, and on touch screens 360 and
  390 pixels wide.
- **Random use:** about 2,100 steps in two tabs, 262 of them moves. After each, the tabs agreed and the
  counts added up to the stored piece. No move changed the number of kernels, or a third pan.
- **Saved work:** a full storage, and files that are empty, cut short, very long, or have a pan or a
  batch twice. A sketched piece of 90 s and 7,500 kernels came back the same from a file and from
  Earlier pieces, and took under 3 s to record.
- **Edges:** the sliders' ends, Escape during a slide, shortcuts with the focus on a slider or a list,
  and pops at the very start and end of playing.

### Bugs

**1. A slide of "Goes in at" can be shown, but never saved.**

- Input: open "One cold pan", set "Goes in at" to 25 s, and change the length to 20 s. The page says
  that Gold never goes in. With the mouse, drag the thumb to the left and back to the right end, and
  let go. The page now shows 19.5 s, and the notice has gone. Reload.
- Right answer: 19.5 s. README.md says that the piece is kept in the browser, and a slide is meant to
  be one step to undo. Letting go at 18 s does both.
- It did: went back to 25.0 s and "Gold never goes in", without a word. Before the reload, the slide
  is no step to undo. Pressing Escape takes it back, though it's over. If Kernels is dragged next,
  one Undo takes back both slides.

**2. Pops at the very start or end of playing are counted, but not heard.**

- Input: a piece of 20 s has a copper pan at full flame, with 12 kernels at 150–150 °C that go in at
  15 s. Load the page, put the playhead on their marker at 15.0 s, and press Play.
- Right answer: the burst is heard, since README.md says "What's heard is what's counted". It is
  heard if the same is done a second time.
- It did: counted 12 + 0 = 12 in silence, three times out of three. From 14.9 s the burst was heard.
  But with 300 ms added to each download, as on a slow connection, it was lost from 14.7 s too.
  sound.tests expects a late synthesizer to skip pops, so this may be deliberate, but nothing tells
  the user.
- At the other end: a piece of 10 s has a copper pan with no flame until 8.5 s and full flame after,
  and 30 kernels at 142–142 °C, which pop at 9,999 ms. Played from 9.3 s with Loop off, all 30 were
  counted each time, but two plays out of six were silent. Pops at 9,990 ms were heard all six times.

### For the owner to decide

- **A move can put twins in one pan.** In an empty Pan A, pour a batch and move it to an empty Pan B,
  and then do both again. Pan B has 600 kernels, but each Ruby has the note and the millisecond of a
  Gold. So its cloud has 300 doubled pops, and Gold's dots are hidden. Shake parts them. Should a
  newly poured batch differ from one that was moved away?
- **A batch that's moved during play may sit out the pass.** In the piece of the ticket's cases, play
  for 3 s and move Pan C's Gold, which hasn't popped, to Pan A. Its 8 kernels lie unpopped in the hot
  pan until the next pass, while the summary says "all pop". That follows your rule for edits behind a
  running playhead, but the ticket says that a batch "pops by its new pan's heat".
- **"Keep flame" in a shortened piece drops what lay past the end.** Sketch a swell from 6 s to 26 s,
  shorten the piece to 10 s, keep the flame, and lengthen it again. The pops now stop at 9.9 s, and
  only Undo brings back the rest. Without "Keep flame", shortening loses nothing.

## 2027-01-08, at d9d7442

I found three more bugs, and none in the proved rules. The two above are still open.

I drove the built page in Chromium where the last review hadn't, and measured its sound and its WAVs.

- **Sketches:** 600 random sketched pans, against a model of my own. "Follows", and the notices of a
  slow pan and of a shortage, were always true. "Shrink to fit" left no shortage, and "Keep flame" moved
  no pop. Neither changed another pan. All 414 batches of one temperature had the model's millisecond.
- **Leaving and returning:** Back, with and without the browser's cache of pages, a frozen tab that
  missed an edit, a minute of loops in a hidden tab, and a browser that's closed or killed.
- **Sound:** recordings of every example, bursts alone and together, recording during play, a page
  that's stalled for 3 s, and outputs at 16 and 96 kHz.
- **Input:** scrolls and cancelled touches on sliders, scrolls on lanes, double clicks, held keys,
  Space on sliders, lists and lanes, blocked storage, and files with a BOM, CRLF or indents, each twice.

### Bugs

**1. After Back, the sound runs behind the playhead, and pops are lost.**

- Input: a piece of 20 s has a copper pan at full flame, with 30 Gold that go in at 10 s and 30 Ruby
  that go in at 18 s, all at 150–150 °C. Turn Loop off and press Play. At 2 s, go to another page in
  the same tab, and 5 s later press Back. The piece is still playing.
- Right answer: the bursts are heard with the playhead at 10.0 s and 18.0 s, as they are if you stay.
  README.md says "What's heard is what's counted", and its Limits don't cover this.
- It did: played Gold with the playhead at 15.0 s, never played Ruby, and counted 60 + 0 = 60, three
  times out of three. The sound is late by the time spent away, until the next loop. The same happened
  when I suspended the page's AudioContext for 2 s, to stand for an interruption such as a call.

**2. A burst in one pan can wipe out the notes of another.**

- Input: a piece of 20 s has two copper pans at full flame. Pan A has 100 Glass kernels on C, and Pan B
  has 300 Crackle kernels on F♯. Both batches have the chord "octaves", octaves 5–5 and 150–220 °C, and
  go in at 15 s. Save the sound as a WAV, and measure the C (523 Hz) from 15 s to 16 s.
- Right answer: both notes ring. README.md lets pops be "softer in a crowd", but says that all that are
  counted are heard, less the muted pans.
- It did: left Pan A's note out. The C is at −8 dB with Pan B muted, and at −48 dB with both playing,
  which is no more than the −47 dB with Pan A itself muted. With 60 kernels in Pan B, it's still −8 dB.
- The loss depends on the moment. At four other times, and in live play, the C lost from 8 to 26 dB.
  With Wood in place of Crackle, it lost from 18 to 29 dB. When both batches go in at 0, and so don't
  burst, it loses under 2 dB.

**3. A slide by touch that's interrupted is shown, but never saved.** This has the effect of the last
review's first bug, but needs no time past the end.

- Input: on a touch screen, open Matinee and drag Kernels from 260 to 421. Have the touch cancelled
  before the finger lifts, as a phone does when something takes over the screen. (I sent Chromium a
  touch cancel.) Reload.
- Right answer: either 421 is kept, as one step to undo, or the slider goes back to 260 at once.
- It did: showed 421 with Undo disabled, and went back to 260 at the reload, without a word. "Goes in
  at", the temperatures and the octaves weren't saved either.

### For the owner to decide

- **Scrolling on a phone can change the piece.** A swipe up or down that begins on a slider scrolls the
  page, but also sets the slider, and that's saved. One swipe took Kernels from 320 to 460, and another
  took "Goes in at" from 0 to 27 s. It's how Chromium's sliders work, but on a phone they span the panel.
- **A click that slips by one pixel replaces a flame.** Click near the right end of Pan A's cloud in
  Matinee, as if to choose the pan, and move a pixel. That's a sketch, so the pan's 500 pops become 9.
  Undo or "Discard sketch" brings them back. Should a stroke need a few pixels to begin?
- **A held arrow key can use up all of Undo.** Each repeat is a step, and 200 are kept. Remove a pan,
  and hold the right arrow on Kernels from 260 to 471. Undo stops at 271, and the pan is gone for good.
  With the mouse, that slide is one step.
- **Muting a pan in one tab clears Undo in the others.** Limits says so of any change, but the page
  doesn't. A pan that had just been removed in the first tab couldn't be brought back.
- **A burst is very loud.** 300 Wood kernels that go into a hot pan reach full scale, at −3 dB over a
  tenth of a second. The loudest tenth of any example is −15 dB. That could startle someone who has set
  their headphones by the examples.
