# Popcorn Cloud Composer

This is a page for composing clouds of tiny notes. You don't place the notes. You pour tuned kernels
into pans and draw the flames under them, and the page predicts the pops and performs them with its own
synthesizer. It can also work backward, from a swell that you sketch to the flame that would play it.

It's written in Stet, whose pages are experimental, and has been tried only in Chromium.

## Your first cloud

1. Run `stet run --watch`, which needs Node 22.15 or later, and go to http://127.0.0.1:8080. The page
   opens on an example called Matinee.
2. Under Examples, choose "One cold pan". It holds 300 kernels, and has no flame yet.
3. Draw a full flame all the way along. Press in the lower lane, drag out past its top left corner, and
   then stay above the lane until you're past its right end. The summary below it now reads:

       First pop 3.3 s · peak 179/s · last 6.3 s · all pop

4. Press Play, or Space. You'll hear a lone pop, a roar and a few stragglers. Lower the flame a little
   while it plays, and the next loop's cloud comes later and lasts longer.

`stet release` writes the site to site/dist. Wherever you serve it, the sound needs https or localhost.

## Composing

### Pans and batches

The stove holds four pans, and a pan holds four batches, which you pour and set up in the side panel.
A batch has up to 500 kernels, a chord, a voice and a spread of popping temperatures. Each kernel gets
that voice, a note of that chord, and a temperature from that spread, most often near its middle.

A pan warms and cools gradually, at a pace that depends on its metal. A kernel pops the first time that
it's in the pan and the pan is hot enough for it. Editing one pan never changes the timing in another.

Draw a pan's flame in its lower lane, where the white line shows the heat lagging behind it. The upper
lane shows the cloud of pops that will follow. If you shorten the piece, what you drew past the new end
comes back when you lengthen it again.

### Batches that go in later

"Goes in at" sets a batch's time, by half seconds. A marker in the batch's color shows that time, and
its band of heat begins there. Earlier heat doesn't count, and the batch doesn't cool the pan. Any
kernels that the pan is already hot enough for pop as they go in. That's a **burst**, and the page
reports it.

A batch whose time isn't before the end keeps that time but never goes in, and the page says so. Its
kernels don't count as "left unpopped". A pan with no pops says how hot it gets once the batch that
comes nearest to popping is in.

### Sketching a swell

Draw in the upper lane to sketch how thickly the pops should fall. The page proposes a flame, which
heats the pan for as long as there's a sketch. You can keep that flame, or discard the sketch to get the
old one back. Drawing on a proposed flame first keeps it, and drops the sketch.

The proposed flame makes the pops that are due before anything else. After that, it lets the pan cool
in time for a later batch, and otherwise keeps it ready for the next pop. So once the pan has caught up
with the sketch, nothing but a burst pops until the quarter of a second in which the next pop is due.
A batch bursts only if the flame has been off since the last quarter of a second in which the pan owed a
pop that it had a kernel for. If it has never owed one, there's no burst.

The page compares the pan with the sketch at the end of each quarter of a second, going by the batches
that have gone in. If more than one of these applies, only the first counts.

1. **Red** means that a pop is overdue, though the pan has a kernel for it. The flame there is at 100%.
   Any flame that had the pan over a quarter of a degree hotter by then would have caused a burst, or at
   some point been hot enough for a kernel that the proposed flame is saving for later.
2. **Gray** means that the sketch is still asking for pops, and has asked for more than the pan holds.
3. **Bunches** means that too many pops are early, counting those of a burst. Either they're more than
   five and more than a twentieth of the pan, or something has just popped and they're more than five
   plus a second's worth, at the sketch's rate just then.

A sketch that ever asks for more than the pan holds has a **shortage**. Those pops aren't made up
later: when a batch goes in, the sketch's total is cut back to what the pan held until then. The page
reports the first shortage of a whole pop or more. "Shrink to fit" lowers the sketch just enough to
remove them all, and isn't offered if the pan was empty at the first.

With no red, no bunches, no shortage and no burst, the page says that the flame follows the sketch. The
report of a shortage or a burst takes the place of the warning of bunches.

### Moving a batch

"Move to" lists the other pans. One that has four batches can't be chosen, and with no other pan the
button is disabled. The batch comes last in its new pan, with all of its settings, and each kernel keeps
its note and its popping temperature. If that pan has its color, it takes the first that's free of Gold,
Ruby, Blue, Jade, Plum and Pearl. Both pans keep their metal, flame, sketch and mute, even if one is
left empty. The side panel and the keyboard's focus go with the batch.

### Undo and the side panel

A stroke, a slide and a move are each one step to undo. The side panel shows the pan and the batch that
you last chose. While either is gone, it shows the first one instead, and it goes back to your choice
when Undo or Redo brings that back. Undoing a move leaves it on the pan that it's showing.

Once your hand is off one of a batch's sliders, the piece that you see is the piece that's kept. Letting
go ends the slide, and so does choosing another pan or batch, and it's a step only if it changed
something. Escape or a cancelled touch takes the slide back.

### With a finger or the keyboard

Begin a stroke or a slide sideways, since up and down only scrolls the page, and scrolling never changes
the piece. A finger on a slider changes nothing until it has moved sideways, or lifted without scrolling.
With the keyboard, the arrows move a pen in a lane, and it draws while Shift is held.

## Playing

Drag along the ruler to move the playhead. You can edit while it plays.

### Passes and counts

A **pass** is one run through the piece. A new one begins at each loop, when you move the playhead or
open a piece, and when you change the length while it's paused. Editing a pan while it's paused begins a
new pass for that pan alone, and a move does so for both of its pans. A pass that begins partway counts
the kernels that were due before then as popped.

Each kernel pops at most once per pass, however the piece is edited meanwhile. One that hasn't popped
goes by its pan as that is now. If an edit or a move puts its pop behind a running playhead, it waits
for the next pass.

"Pour a batch", "Add a pan" and opening a different piece make new kernels, which begin unpopped.
Changing, shaking or moving a batch keeps the same kernels, even if you lower their number and raise it
again. Undo and Redo bring back the very kernels that were taken away, so those that had popped in this
pass stay popped. All of that holds for an edit in another tab too.

Below each pan, popped plus unpopped always equals poured. A kernel counts as poured once the playhead
is at or past its batch's time, or it has popped in this pass. All the others, including any that never
go in, are "to come", and aren't drawn in the pan.

### Sound

After Play, the playhead waits until the sound is ready. Pause works meanwhile, and an edit counts as
one that's made while it plays. If the browser refuses sound, or hasn't started it in 5 s, the piece
plays silently, and the page says so at each such Play. Sound that starts later joins in at the playhead.

While there's sound, each pop that's counted in play is heard with the playhead, unless its pan is muted.
Limits has the exceptions.

The piece pauses when you go to another page, when the browser freezes the tab, and when the browser
interrupts sound that had started. Play then carries on in the same pass. A hidden tab goes on playing.

It also plays on after a stall, as when the computer hangs or sleeps. Sound that a stall or a burst of
thousands has made late catches up once a second, and at a pause, a jump, an edit or the end of a pass.
The missed pops that are within a tenth of a second of the playhead are then heard once, all together.
Older ones stay counted, but aren't heard until the next pass.

The pans share their loudness, so a crowd may soften a batch, but it never silences one, live or in a
WAV. When over 160 pops are ringing, some are cut short, and the batches share the places that are left.
Each keeps its loudest pop until that has faded, and the rest are softened if the sharing would make the
crowd louder.

## Keeping your work

The piece is kept in the browser. Save writes it to a file that Open can read, or records it as a WAV.

Opening something never silently loses your piece, until ten newer ones have been set aside. The piece
that's replaced goes to the top of **Earlier pieces**, unless it's the same composition as an example.
If it's listed already, that entry moves to the top and takes the new time. Undo and Redo leave the list
alone. If the browser can't store the piece, the other still opens, and the page says so until you
dismiss that.

Choose an entry to open it. It stays listed, unless it's the oldest of ten and the piece that it
replaces is an eleventh. Then it drops off, and is listed again when you next open something in its place.

If the kept piece can't be read, Matinee opens in its place, and if the list can't be read, it starts
empty. Either way the page says so, and offers the text as a file, unchanged, in every tab and through
edits and reloads. Dismissing the offer erases the text.

## What's proved, and what's only tested

    stet prove            # proves the claims in site/src/rules
    stet test             # runs the tests, some of them in Chromium
    stet test --scripts   # also plays the built page in Chromium, in real time

The proofs hold for every input, so long as memory doesn't run out. They cover the rules in
site/src/rules. It's only tested that the page hands those rules the right things, and shows and plays
their answers.

**Heat.** It's proved that a pan starts cold, and is heated through its own metal by its flame, or by
the proposed one. Its heat moves toward the flame's and never past it, by at most 25 °C in a quarter of
a second, and only stops within a twentieth of a degree of it. Copper is never slower than steel, nor
steel than cast iron. Each metal's exact rate, and the heat that each level of flame leads to, are only
tested.

**Pops.** It's proved that each pop is predicted to the millisecond, with the heat taken along a
straight line through each quarter of a second. The proofs also say exactly which kernels never pop and
which are in a burst, and that each keeps to its batch's voice, chord and spread. Which notes a chord
has, the bell shape of the spread, the density curve, and the words about bursts and silent pans are
only tested.

**Sketches.** It's proved that a proposed flame stays within the burner's range, and keeps to the two
rules above about a pan that has caught up and a batch that bursts. It's also proved that red, gray and
bunches apply exactly as they're described, that a shortage is found exactly when there is one, and that
shrinking leaves none. With no red, no bunches and no shortage, it's proved that no pop is late, and none
puts the pan more than five plus a second's worth ahead. It's only tested that a gentle sketch is
followed closely, that the pan waits just short of a later batch's coolest kernel, and that shrinking
goes no further than it has to. When the page says "follows", and which shortage it reports, with what
figures, are only tested too.

**Edits.** It's proved that editing, adding or removing a pan leaves every other pan and its prediction
identical, and that a prediction can always be worked out. Each kind of edit is proved to change just
its own part of the pan that it's given, and a stroke to end at the pointer and leave the curve on both
sides alone. It's only tested that the chosen pan gets that edit and no other, and that a stroke is
straight.

**Moves.** What a move does to the batch and its two pans is proved. So is that it loses no batch and
leaves no copy, keeps the number of kernels, and changes no other pan or its prediction. It's refused
just when the batch has gone, or the chosen pan is its own, full or gone. The menu and the focus are only
tested.

**Passes.** It's proved that no kernel pops twice in a pass, and that every unpopped one pops when the
pass reaches its time. A pass never goes back, and remembers just what it has popped, or what was due
before it began. A new pass for one pan leaves the others' popped kernels alone. When passes begin, and
keeping track of which pan a kernel is in or was last in, are only tested.

**Which kernel is which.** A kernel is known by the pan and color that it was poured with, a random
number that's drawn for that pouring, and its place in the batch. Two pourings draw the same number
about once in four billion times. It's proved that two kernels count as one exactly when all three
match, and that changing, shaking or moving a batch alters none of them. It's only tested that each
pouring and each opened piece gets a new number, and that Undo, Redo and other tabs keep it.

**Counts.** It's proved that the counts add up, that just the right kernels are to come, that each is
counted once, and that the popped count rises by just the number that pop. Those proofs need a piece
that has no batch twice, which is proved of a move, and checked at each edit of a pan and whenever a
piece is read. The picture of the pan is only tested.

**Earlier pieces.** It's proved that a piece that's set aside goes on top of the nine newest others,
which keep their order. So only the last of ten is ever lost, and only to a piece that wasn't listed.
What counts as an example or as the same composition is only tested. So is that each way of opening sets
the piece aside, and that reloads and tabs keep the list.

**Everything else is only tested.** That includes all of the sound, recordings, saving, unreadable text,
Undo, the side panel and the sliders.

- The page tests compare what the synthesizer is told to play with the counts, to the millisecond,
  through loops, pauses, mutes, edits, jumps and moves. They also have the sound start late, stop, stall
  and run behind the page. They try each of a batch's sliders with a mouse and with emulated touch.
- The synthesizer's tests check its tuning and its voices, and measure each batch's note in random
  crowds. They hold eight bursts and the examples to fixed levels of loudness. They also try random
  stalls, with pauses, jumps and edits in them, and keep a stall in Matinee to at most 5 dB over its
  loudest moment.
- The scripts in test/ listen to the built page for loops, a mute, the pitch, Back, a suspended sound, a
  frozen tab, a stall, and the first and last pops, which they time only to a second. They also try
  early timers, and edits between two frames.
- slow/long-stalls.mjs measures Matinee's stalls in Chromium. It takes three minutes, so it's run by
  hand, as its first lines say.

Files with a BOM, CRLF or indents, and sound at 16 and 96 kHz, have only been tried by hand. So has the
time that a recording takes, which was under 3 s for a full stove and 90 s.

## Limits

These are limits of the sound.

- A burst is very loud. 300 kernels can reach full scale, about 12 dB over the loudest moment of any
  example, which could startle someone in headphones.
- In a roar of 8,000 kernels, the missed pops that are heard together after a stall can be about 6 dB
  louder than the roar.
- The sound is made on another thread, so it may disagree with the counts about a kernel that's due
  between an edit, or a move of the playhead, and that thread's hearing of it.
- What was about to sound at an interruption or a freeze, about a twentieth of a second, is heard when
  the sound comes back.
- Where a pop lies between the speakers, and its few cents of mistuning, go by its pan and its color.
  So a move deals those out afresh.

These can surprise you as you compose.

- A click in a cloud that slips by a pixel is a sketch, and replaces the flame. Undo or "Discard sketch"
  brings the flame back.
- "Keep flame" in a shortened piece drops what was sketched past the end. Only Undo brings that back.
- A move can put twins in one pan, since a new batch may have the very notes and times of one that was
  moved out of its place. Their pops are doubled, and one's dots hide the other's. Shake parts them.
- A pan's summary may say "all pop" while a batch that was moved there during play sits out the pass.
- Undo keeps 200 steps. Each repeat of an arrow key that's held on a slider is one, so it can use them
  all up.
- "Goes in at" stops half a second before the end, even while the batch keeps a later time. The figure
  beside it is the true one.
- The keyboard's pen moves by a second and 5%, where a pointer draws by a quarter of a second and 1%.

These are limits of the screen.

- The cloud lane's scale ends at 160 pops a second. The summary gives the true peak.
- With all 8,000 kernels on the stove, drawing slows to about 15 frames a second.
- On a touch screen narrower than 360 pixels, the row with Play is wider than the screen.
- When the side panel is taller than the stove and the page is scrolled down, pressing in another pan
  can make the page jump, so that the click misses its button. For example, take two pans, with Pan B
  empty, in a window of 1280 × 800 that's scrolled to the bottom. A click on "Mute Pan B" scrolls the
  page by about 45 pixels, and doesn't mute it.

These come from keeping the piece in the browser.

- Tabs share one piece, and a change in one, even a mute, clears the others' Undo without a word.
- A browser that's killed can lose the last minute of edits, and of changes to Earlier pieces.
- The browser has no lock on its storage, so if two tabs open pieces within a few milliseconds of each
  other, one of their entries in Earlier pieces may be lost.

## Finding your way in the code

The page begins in site/src/app.stet, and the page tests are beside it, with what they share in
helpers.tests and ear.tests.

- **rules/** has the pure rules and their claims. forecast.stet predicts a pan's heat and pops, and
  proposal.stet plans a flame for a sketch.
- **audio/** has the synthesizer, which uses nothing of the browser's.
- **state/** has what the page remembers. An edit goes from `studio` to `history`, which makes it a step
  and keeps it, and then through `transport` to `current`, which holds the piece. `transport` decides when
  the `playhead` moves, and `speaker` decides what the synthesizer is told.
- **views/** draws it all.

Of Stet's parts, the page uses the look, icons, tabs, menus, dialog, toasts, tooltips, shortcuts, the
range slider, the file button from uploads, and extra/undo. It leaves extra/sortable, since the order of
pans and batches means nothing; extra/panes, since the side panel has one useful width and moves below
the stove on a phone; and extra/zoomable, since a drag in a lane has to draw. Earlier pieces is a menu
and not an extra/data_table, since its ten entries have one order and are only there to be chosen. It
leaves widgets/relative_time too, since "2 days ago" wouldn't tell one evening's pieces apart.
