# Popcorn Cloud Composer

A page for composing clouds of tiny notes. You don't place the notes. You pour tuned kernels into
pans and draw the flames under them, and the page predicts the pops and performs them with its own
synthesizer.

It's written in Stet, whose pages are experimental, and has been tried only in Chromium.

    stet run --watch      # serves it at http://127.0.0.1:8080, with Node 22.15 or later
    stet test             # runs the tests, some of them in Chromium
    stet test --scripts   # also plays the built page in Chromium, in real time
    stet prove            # proves the rules below
    stet release          # writes the site to site/dist

The sound needs https or localhost. slow/long-stalls.mjs is a longer test, and says how to run it.

## Using it

- **Press Play,** or Space. Drag along the ruler to move the playhead. You can edit while it plays.
- **Draw a flame** in a pan's lower lane. The white line is the pan's heat, which lags behind the
  flame. A kernel pops the first time that it's in the pan, and the pan is hot enough for it.
- **Or sketch a swell** in the upper lane, and the page proposes a flame for it. Red marks where the
  pan can't heat fast enough, and gray where it has run out of kernels. You can keep the flame, draw
  over it, or discard the sketch to get the old flame back.
- **Pour batches** in the side panel. Each has up to 500 kernels, a chord, a voice and a spread of
  popping temperatures. A pan holds four batches, and the stove holds four pans.
- **Choose when a batch goes in** with "Goes in at", by half seconds. See the next section.
- **Move a batch** to another pan with "Move to". See the section after that.
- **The piece is kept in the browser.** Save writes it to a file, or records it as a WAV.
- **Earlier pieces** has the last ten that you replaced by opening another. Choose one to open it.

With a finger, begin a stroke or a slide sideways, since up and down only scrolls the page. With the
keyboard, the arrows move a pen in a lane, and it draws while Shift is held.

## Playing and sound

- **After Play, the playhead waits until the sound is ready.** Pause works meanwhile, and an edit counts
  as one that's made while it plays.
- **If the browser refuses sound, or hasn't started it in 5 s,** the piece plays silently, and the page
  says so at each such Play. Sound that starts later joins in at the playhead.
- **It pauses** when you go to another page, when the browser freezes the tab, and when the browser
  interrupts sound that had started. Play carries on in the same pass. A hidden tab goes on playing.
- **After a stall,** as when the computer hangs or sleeps, it goes on playing, and the sound is back in
  step within a second. Limits says which pops that skips.

## A batch's sliders

- **Letting go** keeps what the page shows, as one step to undo if anything changed. So does choosing
  another pan or batch during a slide. Escape or a cancelled touch takes the slide back, with no step.
- **A finger** changes nothing until it has moved sideways, or lifted without scrolling.

## Batches that go in later

- **Pops.** Heat from before a batch's time doesn't count, and a batch doesn't cool the pan. Kernels
  that the pan is already hot enough for pop as they go in. That's a burst, and the page reports it.
- **Counts.** A kernel counts as poured once the playhead is at or past its batch's time, or it has
  popped in this pass. The others are "to come", and aren't drawn in the pan.
- **Lanes.** A marker in the batch's color shows its time, and its band of heat begins there.
- **The end.** A batch whose time isn't before the end keeps that time, but never goes in, and the
  page says so. Its kernels stay "to come", and aren't "left unpopped".
- **A pan with no pops** says how hot it gets once the batch that comes nearest to popping is in.
- **Sketches** go by what the pan holds at each moment. When a batch goes in, the total that the
  sketch has asked for is cut back to what the pan held until then. If that loses a whole pop, the
  first such shortage is reported. "Shrink to fit" removes every shortage, and isn't offered if the
  pan was empty at the first.
- **The proposed flame** lets the pan cool in time for a batch, and otherwise keeps it ready for the
  next pop. Pops that are due come first. It allows a burst only if it has been off ever since the
  last quarter of a second, before the batch's time, in which a pop was owed that the pan had a kernel
  for. A burst counts as early, and its report takes the place of "follows" and of the warning of
  bunches.

## Moving a batch

- **"Move to"** lists the other pans. One that has four batches can't be chosen, and with no other
  pan the button is disabled.
- **The batch** keeps its settings, and each kernel its note and its popping temperature. It comes
  last in its new pan. If that pan has its color, it takes the first that's free of Gold, Ruby, Blue,
  Jade, Plum and Pearl.
- **The pans** keep their metal, flame, sketch and mute, even if one is left empty.
- **The side panel** and the keyboard's focus go with the batch. A move is one step to undo, and
  undoing it leaves the panel on the pan that it's showing. But an Undo or a Redo that takes away the
  chosen pan or batch shows the first one instead, and one that brings it back shows it again.
- **While it plays,** kernels that have popped stay popped, and aren't heard again in that pass. The
  others pop by their new pan's heat, but wait for the next pass if that would have popped them
  already. While it's paused, a move begins a new pass for both pans.

## The rules that it keeps

The proofs cover the rules in site/src/rules, and assume that memory doesn't run out. It's only tested
that the page hands those rules the right things, and shows and plays their answers.

A **pass** is one run through the piece. A new one begins at each loop, when you move the playhead or
open a piece, and when you change the length while it's paused. Editing a pan while it's paused begins
a new pass for that pan alone. When passes begin is only tested. A pan's **forecast** is the page's
prediction of its heat and its pops.

**Each kernel pops at most once per pass,** however the piece is edited meanwhile. If an edit puts an
unpopped kernel's pop behind a running playhead, that kernel waits for the next pass.

- Proved: no kernel pops twice, and every unpopped one pops when the pass reaches its time. A pass
  never goes back, and remembers just what it has popped. One that begins partway counts just the
  kernels that were due before then as popped.

**A kernel counts as popped only if that very kernel has popped.** "Pour a batch", "Add a pan" and
opening a different piece make new kernels, which begin unpopped. Changing, shaking or moving a batch
keeps the same kernels, even if you lower their number and raise it again. Undo and Redo bring back the
very kernels that were taken away, so those that had popped in this pass aren't heard again. All of
that holds for an edit in another tab too.

- A kernel is known by three things: the pan and color that it was poured with, a random number that's
  drawn for that pouring, and its place in the batch. Two pourings draw the same number about once in
  four billion times.
- Proved: two kernels count as one exactly when all three match. Changing, shaking or moving a batch
  alters none of the three.
- Only tested: each pouring and each opened piece gets a new number, and Undo, Redo and other tabs
  keep it.

**Popped plus unpopped equals poured, and poured plus "to come" equals all of a pan's kernels.**

- Proved: both sums hold in any pass, with each kernel counted once, and the popped count rises by
  just the number that pop. The kernels to come are just those that haven't popped in this pass, and
  whose batch goes in after the playhead, or never.
- Those proofs need a piece that has no batch twice. That's checked at each edit of a pan and whenever
  a piece is read, and proved of a move.
- Only tested: the picture of the pan leaves out those to come.

**A proposed flame stays within the burner's range.** That's proved for every sketch and every pan.

**The marks on a sketch are true of the pops.** They're judged at the end of each quarter of a second,
by the batches that have gone in and the sketch's total, cut back as described above. These are proved:

- Red, or too slow, is exactly where a pop is overdue that the pan has a kernel for. The flame there
  is at 100%. Any flame that had the pan over a quarter of a degree hotter by then would have caused a
  burst, or at some point been hot enough for a kernel that the proposed flame is saving for later.
- Elsewhere gray, or out of kernels, is exactly where the sketch is still asking for pops, and has
  asked for more than the pan holds.
- Elsewhere again, the kernels count as popping in bunches in just two cases. One is that the early
  pops are more than five, and more than a twentieth of the pan. The other is that something has just
  popped, and they're more than five plus a second's worth, at the sketch's rate just then.
- Once the pan has caught up with the sketch, nothing but a burst pops until the quarter of a second
  in which the next pop is due.
- A batch bursts only if the flame has been off since the pan last owed a pop that it had a kernel
  for. If it has never owed one, there's no burst.
- A shortage is found exactly when the sketch at some point asks for more than the pan holds, and
  "Shrink to fit" leaves none.
- With no red, no bunches and no shortage, no pop is late, and none puts the pan more than five plus a
  second's worth ahead.

These are only tested: that the page says "follows" just when that last point applies and no batch
bursts, that a gentle sketch is followed closely, that the pan waits just short of a later batch's
coolest kernel, which shortage is reported and its figures, and that shrinking goes no further than it
has to. A test also checks, on 300 pans whose batches all go in at 0, that older pieces keep their
flames, marks and pops.

**Editing one pan never changes the timing in another.** Loudness is shared, though, so pops are softer
in a crowd.

- Proved: editing, adding or removing a pan leaves every other pan and its forecast identical, and a
  forecast can always be worked out. A new pass for one pan leaves the others' popped kernels alone.
- Only tested: the page keeps track of which pan a kernel is in, or was last in, for that new pass.

**An edit changes just its own part of a pan.** Drawing on a proposed flame does more: it first keeps
that flame, and drops the sketch.

- Proved: what each kind of edit does to a pan that it's given. A stroke ends at the pointer, and
  leaves the curve on both sides alone.
- Only tested: the chosen pan on the stove gets that edit and no other, and a stroke is straight.

**A move never loses a batch or leaves a copy behind,** and changes nothing in the pans that it doesn't
involve.

- Proved: the stove has the same batches afterward, each once, and as many kernels. The other pans
  and their forecasts are identical.
- Also proved: the batch comes last, with all of its settings and the right color, and each kernel
  keeps its note and its popping temperature. The two pans keep everything else. A move is refused
  just when the batch has gone, or the chosen pan is its own, full or gone.
- Only tested: the menu, the side panel and the focus.

**Pans warm and cool gradually.**

- Proved: a pan starts cold, and is heated through its own metal by its flame, or by the proposed one
  while there's a sketch. Its heat moves toward the flame's and never past it, by at most 25 °C in a
  quarter of a second, and only stops within a twentieth of a degree of it. Copper is never slower
  than steel, nor steel than cast iron.
- Only tested: each metal's exact rate, and the heat that each level of flame leads to.

**A kernel pops when the pan is first hot enough for it, and never before its batch goes in.**

- Proved: the forecast has that time to the millisecond, with the heat taken along a straight line
  through each quarter of a second. A kernel has no pop exactly when it never goes in, or the pan is
  never hot enough once it has. It's in a burst exactly when the pan is hot enough as it goes in.
- Also proved: each kernel has its batch's voice, a note of its chord and a temperature in its spread.
- Only tested: which notes a chord has, the bell shape of the spread, and the words about bursts and
  silent pans.

**While there's sound, each pop that's counted in play is heard with the playhead,** unless its pan is
muted. This is only tested, and Limits has the exceptions.

- The page tests compare what the synthesizer is told to play with the counts, to the millisecond,
  through loops, pauses, mutes, edits, and moves of the playhead and of batches. They also have the
  sound start late, stop, stall, and run behind the page.
- The scripts in test/ listen to the built page in Chromium, for loops, a mute, the pitch, Back, a
  suspended sound, a frozen tab, a stall, and the first and last pops. They time pops only to a second.
  They also try early timers, and edits between two frames.

**A stall never piles up more than a tenth of a second of missed pops into one sound.**

- Only tested: the synthesizer strikes just the last tenth, after random stalls with pauses, jumps and
  edits in them. Matinee is then no more than 5 dB over its loudest moment, which the script in slow/
  also measures in Chromium.

**A crowd may soften a batch, but never silences it,** live or in a WAV. When over 160 pops are ringing,
some are cut short, and the batches share the places that are left. Each keeps its loudest pop, until
that has faded. The rest are softened if that sharing would make the crowd louder.

- Only tested: each batch's note is measured in the sound of random crowds. Eight bursts and the
  examples are held to fixed levels of loudness.

**Once your hand is off a slider, the piece that you see is the piece that's kept,** and **scrolling
never changes the piece.** These are only tested, on each of a batch's sliders, with a mouse and with
Chromium's emulated touch.

**Opening something never silently loses your piece, until ten newer ones have been set aside.** The
piece that's replaced goes to the top of Earlier pieces, unless it's the same composition as an
example. If it's listed already, that entry moves to the top and takes the new time. Undo and Redo
leave the list alone. If the browser can't store the piece, the other still opens, and the page says
so until you dismiss that.

An entry stays listed when it's chosen, with one exception. If it's the oldest of ten, and the piece
that it replaces is an eleventh, then it drops off as it opens. It's listed again when you next open
something in its place.

- Proved: a piece that's set aside goes on top of the nine newest others, which keep their order. So
  only the last of ten is ever lost, and only to a piece that wasn't listed.
- Only tested: what counts as an example or as the same composition, that each way of opening sets the
  piece aside, and that reloads and tabs keep the list.

**What's kept but can't be read is offered as a file.** If it's the piece, Matinee opens in its place,
and if it's the list of earlier pieces, that starts empty. Either way the page says so, and offers
the text, unchanged, in every tab and through edits and reloads. Dismissing the offer erases the
text. This is only tested.

The density curve, the synthesizer's tuning and voices, recordings, saving and Undo are only tested.

## Limits

- The cloud lane's scale ends at 160 pops a second. The line below it gives the true peak.
- With all 8,000 kernels on the stove, drawing slows to about 15 frames a second.
- The sound is made on another thread, so it may disagree with the counts about a kernel that's due
  between an edit, or a move of the playhead, and that thread's hearing of it.
- A stall or a burst of thousands can make the sound late. It catches up once a second, and at a pause,
  a jump, an edit or the end of a pass. It then skips each missed pop that's more than a tenth of a
  second behind the playhead. Skipped pops stay counted, and aren't heard until the next pass.
- The missed pops within that tenth are heard once, all together. In a roar of 8,000 kernels, that can be
  about 6 dB louder than the roar.
- What was about to sound at an interruption or a freeze, about a twentieth of a second, is heard when
  the sound comes back.
- A burst is very loud. 300 kernels can reach full scale, about 12 dB over the loudest moment of any
  example.
- A move can put twins in one pan: a new batch may have the very notes and times of one that was moved
  out of its place. Shake parts them.
- A batch that's moved during play may sit out the pass, while its pan's summary says "all pop".
- "Keep flame" in a shortened piece drops what was sketched past the end. Only Undo brings that back.
- A click in a cloud that slips by a pixel is a sketch, and replaces the flame. Undo or "Discard sketch"
  brings the flame back.
- Each repeat of an arrow key that's held on a slider is a step, so it can use up all 200 steps of Undo.
- A batch's slider stops half a second before the end, even while the batch keeps a later time. The
  figure beside it is the true one.
- Where a pop lies between the speakers, and its few cents of mistuning, go by its pan and its color.
  So a move deals those out afresh, though it keeps the notes.
- On a touch screen narrower than 360 pixels, the row with Play is wider than the screen.
- When the side panel is taller than the stove and the page is scrolled down, pressing in another pan
  can make the page jump, so that the click misses its button.
- Tabs share one piece, and a change in one, even a mute, clears the others' Undo without a word.
- The keyboard's pen moves by a second and 5%, where a pointer draws by a quarter of a second and 1%.
- A browser that's killed can lose the last minute of edits, and of changes to Earlier pieces.
- The browser has no lock on its storage, so if two tabs open pieces within a few milliseconds of each
  other, one of their entries in Earlier pieces may be lost.

## Stet's parts

It uses the look, icons, tabs, menus, dialog, toasts, tooltips, shortcuts, the range slider, the file
button from uploads, and extra/undo. It leaves extra/sortable, since the order of pans and batches
means nothing; extra/panes, since the side panel has one useful width and moves below the stove on a
phone; and extra/zoomable, since a drag in a lane has to draw. Earlier pieces is a menu and not an
extra/data_table, since its ten entries have one order and are only there to be chosen. It leaves
widgets/relative_time too, since "2 days ago" wouldn't tell one evening's pieces apart.
