// Moving a batch to another pan.
import test_tabs { BrowserTab, css, open_tab, wait }
import ./ear { Ear, heard, heard_pops, open_timed }
import ./helpers {
  counts, follows, kept_piece, move_batch, open_file, open_with, panel, path_of, save_file, text_of,
}
import ./rules/batch { Batch, Corn, Spot }
import ./rules/curve { Curve, Percent }
import ./rules/pan { Burner, Pan }
import ./rules/sample_pans { full_flame_for, hot_pan }
import ./state/output { Output }

with test_tabs, Output = Ear {}

const full = full_flame_for(80)
const gold = Batch { corn: :gold, count: 30, coolest: 150, hottest: 150 }
const ruby = Batch { corn: :ruby, count: 12, coolest: 200, hottest: 200 }

const three_pans = [
  hot_pan([gold, ruby]),
  Pan { metal: :steel, flame: full, batches: [Batch { ..gold, corn: :blue, count: 5 }] },
  Pan {
    metal: :iron,
    flame: full,
    batches: [Batch { ..gold, count: 8 }, Batch { ..gold, corn: :ruby, count: 8 }],
  },
]

// Opens the piece with Pan A's Ruby showing.
fn open_piece() -> BrowserTab {
  tab = open_timed(three_pans)
  tab.click("Ruby")
  tab
}

fn dots(tab: BrowserTab, pan: Str, corn: Corn) -> Text {
  path_of(tab, "#pan-{pan} .pops[stroke='{corn.color}']")
}

fn notes(tab: BrowserTab, burner: Burner, corn: Corn) -> List<Int> {
  batch = kept_piece(tab)?.batch_at(Spot { burner, corn })
    else panic("that batch isn't in the kept piece")
  batch.kernels().map(kernel => Int(kernel.pitch))
}

fn heard_from_start(tab: BrowserTab) -> Text {
  tab.click("Back to the start")
  tab.click("Play")
  wait(10s)
  heard()
}

type Detour = straight | reload | file

test "a moved batch is counted and heard in its new pan, even after a reload or from a file" {
  var tab = open_piece()
  move_batch(tab, "Pan B")
  expect panel(tab) == "Pan B: Blue | Ruby, showing Ruby"

  match each(Detour.straight, :reload, :file) {
    :straight => {}
    :reload => tab.reload()
    :file => {
      saved = save_file(tab)
      tab = open_tab("/", browser: "friend")
      tab.set_frame_rate(2)
      open_file(tab, "gift.json", saved)
    }
  }

  tab.type("Playhead", "4000")
  expect counts(tab) == "30 | 0 | 30 | 5 | 12 | 17 | 0 | 16 | 16"
  expect heard_from_start(tab) == "30 at 1634, 5 at 3337, 12 at 5384, 16 at 5609"
}

test "a batch whose color is taken gets another, keeps its notes, and is one step to undo" {
  tab = open_piece()
  unshaken = notes(tab, :a, :ruby)
  tab.click("Shake")
  (shaken, dots_in_a) = (notes(tab, :a, :ruby), dots(tab, "a", :ruby))
  expect shaken != unshaken and shaken.size == 12 and dots_in_a.starts_with("M2635 ")

  move_batch(tab, "Pan C")
  expect panel(tab) == "Pan C: Gold | Ruby | Blue, showing Blue"
  expect notes(tab, :c, :blue) == shaken
  tab.click("Undo")
  expect dots(tab, "a", :ruby) == dots_in_a and text_of(tab, "[role=tab]") == "Gold | Ruby"
  tab.click("Redo")
  expect heard_from_start(tab) == "30 at 1634, 5 at 3337, 16 at 5609, 12 at 9049"
}

test "a moved batch keeps its time, and its marker and its burst follow from its new pan" {
  tab = open_piece()
  tab.type("Goes in at", "5")
  expect text_of(tab, ".entry-notice") == "Ruby goes into a hot pan at 5.0 s, and 12 pop at once."
  move_batch(tab, "Pan B")
  expect text_of(tab, "#pan-b .entry-marker") == "Ruby 5.0 s"
  expect tab.count(css(".entry-marker")) == 1 and text_of(tab, ".entry-notice") == ""
  expect dots(tab, "b", :ruby).starts_with("M5384 ")
  tab.type("Playhead", "4000")
  expect text_of(tab, "#pan-b .tally b") == "5 | 0 | 5"
  expect text_of(tab, "#pan-b .to-come") == "12 to come"
}

test "a batch is muted with its new pan, and the emptied one keeps its flame" {
  tab = open_piece()
  flame = path_of(tab, "#pan-b .fire")
  tab.click("Mute Pan A")
  tab.click("Set up Pan B")
  move_batch(tab, "Pan A")
  expect path_of(tab, "#pan-b .fire") == flame
  expect text_of(tab, "#pan-b .summary") == "This pan is empty. Pour a batch into it."
  tab.click("Play")
  wait(5700ms)
  expect heard() == "16 at 5609" and text_of(tab, "#pan-a .tally b") == "47 | 0 | 47"
}

test "a full pan is listed but can't be chosen, and with no other pan there's nothing to choose" {
  tab = open_piece()
  tab.click("Set up Pan C")
  for _ in 0..2 { tab.click("Pour a batch") }
  tab.click("Set up Pan A")
  expect panel(tab) == "Pan A: Gold | Ruby, showing Gold"
  tab.click("Move to")
  expect text_of(tab, "[role=menuitem]") == "Pan B | Pan C"
  expect not tab.is_disabled(css("[role=menuitem]", text: "Pan B"))
  expect tab.is_disabled(css("[role=menuitem]", text: "Pan C"))
  tab.press("escape")

  for name in ["Pan B", "Pan C"] {
    expect not tab.is_disabled("Move to")
    tab.click("Set up {name}")
    tab.click("Remove {name}")
  }

  expect tab.is_disabled("Move to")
}

fn fits_across(tab: BrowserTab, selector: Str, width: Int) -> Bool {
  box = tab.bounding_box(css(selector))
  0.0 <= box.x and box.x + box.width <= F64(width)
}

test "Move to is beside Shake and Tip out batch, and it and its choices fit the screen" {
  set_time_limit(120s)
  (width, has_touch) = each((390, false), (390, true), (360, true), (1280, false))
  tab = open_with(three_pans, has_touch: has_touch)
  tab.resize(width, 740)
  tab.click("Move to")
  for name in ["Shake", "Tip out batch"] {
    expect tab.bounding_box(name).y == tab.bounding_box("Move to").y
  }

  expect fits_across(tab, "#move-batch", width) and fits_across(tab, "[role=menu]", width)
  expect not tab.overflows_horizontally(css("html"))
}

test "the keyboard alone moves a batch past another pan, and the focus goes with it" {
  set_time_limit(120s)
  tab = open_with(three_pans)
  tab.resize(390, 740)
  expect fits_across(tab, "#move-batch", 390)
  for _ in 0..60 {
    if not tab.is_focused("Move to") { tab.press("tab") }
  }

  for key in [each("enter", "space"), "down"] { tab.press(key) }
  expect tab.is_disabled("Undo")
  tab.press("enter")
  expect panel(tab) == "Pan C: Gold | Ruby | Blue, showing Blue" and tab.is_focused("Move to")
  expect counts(tab) == "0 | 12 | 12 | 0 | 5 | 5 | 0 | 46 | 46"
  tab.press("ctrl+z")
  expect counts(tab) == "0 | 42 | 42 | 0 | 5 | 5 | 0 | 16 | 16" and tab.is_disabled("Undo")
}

test "a sketch's flame is proposed afresh for what its pan holds after a move" {
  spread = Batch { corn: :gold, count: 40, coolest: 150, hottest: 200 }
  sketch = Curve { heights: List.filled_by(64, step => Percent(if step < 24 { 0 } else { 25 })) }
  tab = open_timed([
    Pan { metal: :copper, batches: [spread] },
    Pan { metal: :copper, batches: [Batch { ..spread, corn: :blue, count: 60 }], sketch },
  ])

  expect text_of(tab, ".verdict") == "The sketch asks for 100 pops, but the pan holds 60."
  move_batch(tab, "Pan B")
  expect text_of(tab, ".verdict") == follows
  tab.click("Play")
  wait(19s)
  pops = heard_pops()
  expect pops.sum(((_, count)) => count) == 100 and pops.all(((ms, _)) => 6000 <= ms <= 16_000)
}

test "a batch that has popped stays popped through a move, its Undo and its Redo" {
  tab = open_piece()
  tab.click("Play")
  wait(3s)
  move_batch(tab, "Pan C")
  expect counts(tab) == "30 | 0 | 30 | 0 | 5 | 5 | 12 | 16 | 28"
  tab.click("Undo")
  expect counts(tab) == "42 | 0 | 42 | 0 | 5 | 5 | 0 | 16 | 16"
  tab.click("Redo")
  tab.click("Shake")

  // It's next heard in the second pass.
  wait(27s)
  expect heard()
    == "30 at 1634, 12 at 2635, 5 at 3337, 16 at 5609, "
      + "30 at 21634, 5 at 23337, 16 at 25609, 12 at 29049"
}

test "a moved batch isn't taken for a popped one that had its new place" {
  tab = open_piece()
  tab.click("Play")
  wait(2s)
  tab.click("Gold")
  tab.click("Tip out batch")
  tab.click("Set up Pan C")
  move_batch(tab, "Pan A")
  expect panel(tab) == "Pan A: Ruby | Gold, showing Gold"
  expect text_of(tab, "#pan-a .tally b") == "0 | 20 | 20"
}

test "a batch that's poured where a moved one was is new" {
  tab = open_piece()
  tab.click("Play")
  wait(3s)
  move_batch(tab, "Pan B")
  tab.click("Set up Pan A")
  tab.click("Pour a batch")
  expect panel(tab) == "Pan A: Gold | Ruby, showing Ruby"
  expect counts(tab) == "30 | 300 | 330 | 12 | 5 | 17 | 0 | 16 | 16"
}

test "a move in another tab carries the same kernels, even while the playing tab is hidden" {
  tab = open_piece()
  tab.click("Play")
  tab.hide()
  wait(3s)
  other = open_tab("/")
  other.click("Ruby")
  move_batch(other, "Pan B")
  other.reload()
  other.click("Set up Pan B")
  other.click("Ruby")
  move_batch(other, "Pan C")
  wait(7s)
  tab.show()
  wait(1s)
  expect heard() == "30 at 1634, 12 at 2635, 5 at 3337, 16 at 5609"
  expect counts(tab) == "30 | 0 | 30 | 5 | 0 | 5 | 28 | 0 | 28"
}

test "during a pause, a moved batch begins a new pass with its new pan, and not with its old one" {
  (pan, expected) = each(("Pan A", "12 | 5 | 17"), ("Pan B", "0 | 17 | 17"))
  tab = open_piece()
  tab.click("Play")
  wait(3s)
  move_batch(tab, "Pan B")
  tab.click("Pause")
  tab.click("Mute {pan}")
  expect text_of(tab, "#pan-b .tally b") == expected
}
