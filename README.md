# Popcorn Cloud Composer

A page for composing clouds of tiny notes. You don't place the notes. You pour tuned kernels into
pans and draw the flames under them, and the page predicts the pops and performs them with its own
synthesizer.

It's written in Stet, whose pages are experimental, and has been tried only in Chromium.

    stet run --watch      # serves it at http://127.0.0.1:8080, with Node 22.15 or later
    stet test             # runs the tests, some of them in Chromium
    stet test --scripts   # also plays the built page in Chromium, in real time
    stet prove            # proves the rules below
    stet release          # writes the site to site/dist

The sound needs https or localhost.

## Using it

- **Press Play,** or Space. Drag along the ruler to move the playhead. You can edit while it plays.
- **Draw a flame** in a pan's lower lane. The white line is the pan's heat, which lags behind the
  flame. A kernel pops the first time that it's in the pan, and the pan is hot enough for it.
- **Or sketch a swell** in the upper lane, and the page proposes a flame for it. Red marks where the
  pan can't heat fast enough, and gray where it has run out of kernels. You can keep the flame, draw
  over it, or discard the sketch to get the old flame back.
- **Pour batches** in the side panel. Each has up to 500 kernels, a chord, a voice and a spread of
  popping temperatures. A pan holds four batches, and the stove holds four pans.
- **Choose when a batch goes in** with "Goes in at", by half seconds. See the next section.
- **Move a batch** to another pan with "Move to". See the section after that.
- **The piece is kept in the browser.** Save writes it to a file, or records it as a WAV.
- **Earlier pieces** has the last ten that you replaced by opening another. Choose one to open it.

With a finger, begin a stroke sideways, since up and down scrolls the page. With the keyboard, the
arrows move a pen in a lane, and it draws while Shift is held.

## Batches that go in later

- **Pops.** Heat from before a batch's time doesn't count, and a batch doesn't cool the pan. Kernels
  that the pan is already hot enough for pop as they go in. That's a burst, and the page reports it.
- **Counts.** A kernel counts as poured once the playhead is at or past its batch's time, or it has
  popped in this pass. The others are "to come", and aren't drawn in the pan.
- **Lanes.** A marker in the batch's color shows its time, and its band of heat begins there.
- **The end.** A batch whose time isn't before the end keeps that time, but never goes in, and the
  page says so. Its kernels stay "to come", and aren't "left unpopped".
- **A pan with no pops** says how hot it gets once the batch that comes nearest to popping is in.
- **Sketches** go by what the pan holds at each moment. When a batch goes in, the total that the
  sketch has asked for is cut back to what the pan held until then. If that loses a whole pop, the
  first such shortage is reported. "Shrink to fit" removes every shortage, and isn't offered if the
  pan was empty at the first.
- **The proposed flame** lets the pan cool in time for a batch, and otherwise keeps it ready for the
  next pop. Pops that are due come first. It allows a burst only if it has been off ever since the
  last quarter of a second, before the batch's time, in which a pop was owed that the pan had a kernel
  for. A burst counts as early, and its report takes the place of "follows" and of the warning of
  bunches.

## Moving a batch

- **"Move to"** lists the other pans. One that has four batches can't be chosen, and with no other
  pan the button is disabled.
- **The batch** keeps its settings, and each kernel its note and its popping temperature. It comes
  last in its new pan. If that pan has its color, it takes the first that's free of Gold, Ruby, Blue,
  Jade, Plum and Pearl.
- **The pans** keep their metal, flame, sketch and mute, even if one is left empty.
- **The side panel** and the keyboard's focus go with the batch. A move is one step to undo, and like
  any Undo, that leaves the panel on the pan that it's showing.
- **While it plays,** kernels that have popped stay popped, and aren't heard again in that pass. The
  others pop by their new pan's heat. While it's paused, a move begins a new pass for both pans.

## The rules that it keeps

The rules are in site/src/rules. No proof covers site/src/state, site/src/views or site/src/audio,
so it's only tested that the page feeds these rules the right things, and shows and plays their
answers. The proofs assume that memory doesn't run out.

**Each kernel pops at most once per pass.** It's proved that a pass never pops the same kernel twice,
however the piece is edited meanwhile, and that it pops every unpopped kernel that comes due. It's
also proved that a pass gets to the time that it's sent to and never goes back, that it remembers
just the kernels that it has popped, and that a new one counts just those that were due before it.

A new pass begins at each loop, when you move the playhead or open a piece, and when you change the
length while it's paused. Editing a pan while it's paused begins a new pass for that pan alone. When
passes begin is only tested. If an edit puts an unpopped kernel behind a running playhead, that
kernel waits for the next pass.

**A kernel counts as popped only if that very kernel has popped.**

- "Pour a batch" and "Add a pan" make new kernels, whatever was in that place before, and so does
  opening a different piece. New kernels begin unpopped. Those that come due ahead of the playhead
  pop in this pass, and are heard.
- Changing a batch's settings or its time, shaking it, or moving it to another pan leaves its kernels
  the same kernels. Lowering its number and raising it again brings the same ones back.
- Undo and Redo bring back the very kernels that were taken away. Any that had popped in this pass
  stay popped, and aren't heard again.
- All of that holds for an edit in another tab too.

Each pouring gets a random number, its scoop, which is saved with the batch. Two pourings get the
same one about once in four billion times. The batches of an opened piece share one, so a batch that's
moved also saves its origin, which is the pan and the color that it was poured with. It's proved that
a pass takes two kernels for the same one exactly when their origin, scoop and number all match, that
a move changes none of those, and that no edit within a pan does, except to pour or tip out. The rest
is only tested, against plain models: that the page draws a scoop for each pouring and each opened
piece, and that Undo, Redo and other tabs keep it.

**Popped plus unpopped equals poured, and poured plus "to come" equals all of a pan's kernels.** It's
proved that a pan's forecast has each kernel of its batches exactly once, that no two kernels in it or
in two pans' forecasts have the same id, and that both sums hold in any pass. So is that the kernels
to come are just those that haven't popped in this pass, and whose time is ahead of the playhead or
isn't before the end. As a pass moves on, the popped count is proved to rise by just the number of
kernels that pop. That the picture of the pan leaves out those to come is only tested. The ids differ
because no piece has the same batch twice, which is checked at each edit within a pan and whenever a
piece is read, and proved of a move.

**A proposed flame stays within the burner's range.** This is proved for every sketch and every pan.
So are these, of the pops that the forecast really has, at the end of each quarter of a second. In
them, the pan holds just the batches that have gone in, and what the sketch has asked for is cut back
as each one does.

- The pan is marked as too slow exactly where fewer have popped than the sketch has asked for and
  the pan holds, and there its flame is at 100%. No other flame could have had the pan more than a
  quarter of a degree hotter by then, without a burst or without getting hot enough for a kernel
  ahead of its turn. The turns go by the kernels that the proposed flame has left.
- Elsewhere, it's marked as out of kernels exactly where the sketch is still asking for pops, and
  has asked for more than the pan holds.
- Failing those, the kernels count as popping in bunches exactly where more than five are early, and
  more than a twentieth of the pan, or where something has just popped and more are early than five
  plus a second's worth, at the sketch's rate in that quarter.
- Nothing but a burst pops in a quarter of a second whose pops had all come before it began, or came
  in that burst.
- A batch bursts only if the flame has been off ever since the last quarter of a second in which a pop
  was owed that the pan had a kernel for, or since the start if there was none.
- No shortage is found exactly if the pan always holds all that the sketch has asked for, and "Shrink
  to fit" leaves none.
- If the pan is never too slow, never pops in bunches and has no shortage, then no pop is late, and
  none leaves the pan further ahead than five plus a second's worth.

It's only tested that the page says "follows" just when that's so and no batch bursts, that a gentle
sketch is followed closely, that the pan waits just short of a later batch's coolest kernel, and that
the lanes and the words below them show those marks. So are which shortage is reported and its
figures, and that shrinking goes no further than it has to. A test also holds 300 pans whose batches
all go in at 0 to the flames, marks and pops that they had before a batch could go in later.

**Editing one pan never changes the timing in another.** It's proved that editing, adding or removing
a pan leaves every other pan and its whole forecast identical, and that working out a forecast always
ends and never panics. It's also proved that a new pass for one pan leaves the others' popped kernels
as they were. A kernel goes by the pan that it's in, or was last in, and it's only tested that the
page keeps that record up to date. Loudness is shared, though: pops are softer in a crowd.

Within a pan, it's proved that each edit changes just its own part, and that a stroke ends at the
pointer and leaves the curve on both sides alone. That it's straight is only tested.

**A move never loses a batch or leaves a copy behind,** and changes nothing in the pans that it doesn't
involve. It's proved that the stove has the same batches afterward, each once, and as many kernels,
and that every other pan and its whole forecast are identical. It's also proved that a move is refused
just when the batch has gone or there's no other pan there with room, that the batch comes last with
all of its settings and the right color, that each kernel keeps its note and its popping temperature,
and that the two pans keep everything else. The menu, the side panel, the focus and Undo are only
tested.

**Pans warm and cool gradually.** It's proved that a pan starts cold, and is heated through its own
metal by the forecast's flame, which is the proposed one while there's a sketch. It never moves away
from that flame or past it, nor by more than 25 °C in a quarter of a second, and it only stands still
within a twentieth of a degree of it. Copper is never slower than steel, nor steel than cast iron.
Each metal's exact rate, and the temperature that each level of flame leads to, are only tested.

**A kernel pops when the pan is first hot enough for it, and never before its batch goes in.** That's
proved to the millisecond, with the heat taken along a straight line through each quarter of a second.
So is that a kernel has no pop exactly when it never goes in or the pan is never hot enough once it
has, and that it's in a burst exactly when the pan is hot enough as it goes in. Each is proved to have
a temperature in its batch's spread, its batch's voice, and a note of its chord. Which notes a chord
has, the bell shape of the spread, and the words about bursts and silent pans are only tested.

**What's heard is what's counted, less the muted pans.** This is only tested. The page tests play
what the page tells the synthesizer, and compare the pops to the millisecond, through loops, pauses,
moves of the playhead, mutes and edits, both by hand and against a plain model. The model also says
which dots flash. A second model tries edits during a pause that change any of the pans, and the
length, all at once. A third changes a batch's time during play, and a fourth moves batches between
pans, playing and paused. test/live-sound.mjs listens to the built page in Chromium, for loops, a mute
and the pitch, but doesn't time the pops. test/live-clock.mjs tries early timers, and edits between
two frames. That the synthesizer's score is in order is checked at run time.

**Opening something never silently loses your piece, until ten newer ones have been set aside.** The
piece that's replaced goes to the top of Earlier pieces, unless it's the same composition as an
example. If it's listed already, that entry moves to the top and takes the new time. Undo and Redo
leave the list alone. If the browser can't store the piece, the other still opens, and the page says
so until you dismiss that.

An entry stays listed when it's chosen, with one exception. If it's the oldest of ten, and the piece
that it replaces is an eleventh, then it drops off as it opens, since dropping any other would lose
that one too soon. It's listed again when it's next replaced.

It's proved that setting a piece aside puts it on top of the nine newest that are other compositions,
in their order. So the only one that's ever lost is the last of ten, to a piece that wasn't listed.
The rest is only tested, mostly against a plain model: what counts as an example or as the same
composition, that each way of opening sets the piece aside, and that reloads and tabs keep the list.

**What's kept but can't be read is offered as a file.** If it's the piece, Matinee opens in its place,
and if it's the list of earlier pieces, that starts empty. Either way the page says so, and offers
the text, unchanged, in every tab and through edits and reloads. Dismissing the offer erases the
text. This is only tested, against a plain model.

The density curve, the synthesizer's tuning and voices, recordings, saving and Undo are only tested.

## Limits

- The cloud lane's scale ends at 160 pops a second. The line below it gives the true peak.
- With all 8,000 kernels on the stove, drawing slows to about 15 frames a second.
- The sound is made on another thread, so it may disagree with the counts about a kernel that's due
  between an edit and that thread's hearing of it.
- A batch's slider stops half a second before the end, even while the batch keeps a later time. The
  figure beside it is the true one.
- Where a pop lies between the speakers, and its few cents of mistuning, go by its pan and its color.
  So a move deals those out afresh, though it keeps the notes.
- On a touch screen narrower than 360 pixels, the row with Play is wider than the screen.
- Tabs share one piece, and a change in one clears the Undo history of the others.
- The keyboard's pen moves by a second and 5%, where a pointer draws by a quarter of a second and 1%.
- A browser that's killed can lose the last minute of edits, and of changes to Earlier pieces.
- The browser has no lock on its storage, so if two tabs open pieces within a few milliseconds of each
  other, one of their entries in Earlier pieces may be lost.

## Stet's parts

It uses the look, icons, tabs, menus, dialog, toasts, tooltips, shortcuts, the range slider, the file
button from uploads, and extra/undo. It leaves extra/sortable, since the order of pans and batches
means nothing; extra/panes, since the side panel has one useful width and moves below the stove on a
phone; and extra/zoomable, since a drag in a lane has to draw. Earlier pieces is a menu and not an
extra/data_table, since its ten entries have one order and are only there to be chosen. It leaves
widgets/relative_time too, since "2 days ago" wouldn't tell one evening's pieces apart.
