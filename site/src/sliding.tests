// What a mouse or a finger on one of a batch's sliders does to the piece.
import test_tabs { BrowserTab, css, open_tab, wait }
import ./helpers { count_dots, open_page, open_with, text_of }
import ./rules/batch { Batch, Corn }
import ./rules/pan { Pan }

with test_tabs

const matinee = "260 | 135–205 °C | 0.0 s | 4–5"

fn figures(tab: BrowserTab) -> Text { text_of(tab, ".measure b") }

const sliders: List<Text> = [
  "Kernels",
  "Lowest popping temperature",
  "Highest popping temperature",
  "Goes in at",
  "Lowest octave",
  "Highest octave",
]

// The figures, the thumbs and the cloud.
fn shown(tab: BrowserTab) -> Text {
  thumbs = sliders.map(slider => tab.value(slider)).join(" ")
  dots = count_dots(tab, "#pan-a .pops[stroke='{Corn.gold.color}']")
  "{figures(tab)}; {thumbs}; {dots} dots; {text_of(tab, "#pan-a .summary")}"
}

fn show_sliders(tab: BrowserTab) {
  tab.click("Set up Pan A")
  wait(1s)
}

fn open_phone() -> BrowserTab {
  tab = open_page(has_touch: true)
  tab.resize(390, 740)
  show_sliders(tab)
  tab
}

// The point that's this share of the way along a slider.
fn along(tab: BrowserTab, slider: Str, share: F64) -> (F64, F64) {
  box = tab.bounding_box(slider)
  (share * box.width, box.height / 2.0)
}

test "a swipe down from the end of Kernels only scrolls" {
  tab = open_phone()
  top = tab.bounding_box("Kernels").y
  (x, y) = along(tab, "Kernels", 0.9)
  tab.finger_down("Kernels", x, y)
  tab.finger_move("Kernels", x, y + 120.0)
  tab.finger_up()
  expect tab.bounding_box("Kernels").y > top + 50.0
  expect figures(tab) == matinee and tab.value("Kernels") == "260" and tab.is_disabled("Undo")
  tab.reload()
  expect figures(tab) == matinee
}

test "no swipe up or down from any slider changes the piece, even for a moment" {
  set_time_limit(120s)
  slider = sliders[each(0..sliders.size)]
  tab = open_phone()
  tab.click("Shake")
  tab.press("ctrl+z")
  (before, kept) = (shown(tab), tab.stored(:local, "piece"))
  for (share, slant) in [(0.1, 0.0), (0.5, 20.0), (0.9, -50.0)] {
    for down in [60.0, -60.0] {
      top = tab.bounding_box(slider).y
      (x, y) = along(tab, slider, share)
      tab.finger_down(slider, x, y)
      expect shown(tab) == before
      tab.finger_move(slider, x + slant, y + down)
      expect shown(tab) == before
      tab.finger_up()
      expect (tab.bounding_box(slider).y - top) / down > 0.5
      expect shown(tab) == before and tab.stored(:local, "piece") == kept
      expect tab.is_disabled("Undo") and tab.is_enabled("Redo")
    }
  }
}

test "after a swipe, a tap, a sideways drag or a key still sets the slider, as one step" {
  set_time_limit(120s)
  slider = sliders[each(0..sliders.size)]
  tab = open_phone()
  for way in ["tap", "drag", "key"] {
    (x, y) = along(tab, slider, 0.5)
    tab.finger_down(slider, x, y)
    tab.finger_move(slider, x, y + 40.0)
    tab.finger_up()

    // A lower thumb is at the right end of its part of the track, and an upper one at the left.
    is_lower = slider.starts_with("Lowest")
    (far, _) = along(tab, slider, if is_lower { 0.1 } else { 0.9 })
    if way == "key" {
      tab.press_in(slider, if is_lower { "left" } else { "right" })
    } else {
      tab.finger_down(slider, if way == "tap" { far } else { x }, y)
      if way == "drag" { tab.finger_move(slider, far, y) }
      tab.finger_up()
    }

    expect figures(tab) != matinee
    tab.press("ctrl+z")
    expect figures(tab) == matinee and tab.is_disabled("Undo")
  }
}

test "a finger that rests on a slider through an Undo changes nothing as it lifts" {
  tab = open_phone()
  tab.type("Root", "D")
  (x, y) = along(tab, "Kernels", 0.9)
  tab.finger_down("Kernels", x, y)
  tab.press("ctrl+z")
  tab.finger_up()
  expect tab.value("Root") == "f" and tab.value("Kernels") == "260"
  expect tab.is_disabled("Undo") and tab.is_enabled("Redo")
}

// In a piece of 20 s, this batch's time of 25 s is past the end.
const late_pan = Pan { batches: [Batch { corn: :gold, goes_in: 100 }] }

test "a slide that ends where the thumb began is kept, if the time was past the end" {
  tab = open_with([late_pan])
  (right, y) = along(tab, "Goes in at", 0.98)
  tab.point_at("Goes in at", right, y)
  tab.pointer_down()
  tab.point_at("Goes in at", right / 2.0, y)
  tab.point_at("Goes in at", right, y)
  tab.pointer_up()
  if each(false, true) {
    tab.reload()
  } else {
    tab.press("escape")
    expect figures(tab).contains("19.5 s")
    tab.click("Undo")
    expect figures(tab).contains("25.0 s")
    tab.click("Redo")
  }

  expect figures(tab).contains("19.5 s")
}

test "Kernels goes back at once if the touch that's dragging it is cancelled" {
  tab = open_phone()
  before = shown(tab)
  (x, y) = along(tab, "Kernels", 0.52)
  tab.finger_down("Kernels", x, y)
  tab.finger_move("Kernels", x + 120.0, y)
  expect tab.value("Kernels").to_int() is some(count) and count > 400
  expect figures(tab).starts_with(tab.value("Kernels"))
  tab.cancel_touch()
  expect shown(tab) == before and tab.is_disabled("Undo")
}

type Hand = mouse | finger
type Ending = let_go | escape | cancel

// Takes hold of a slider's middle, and moves through these shares of its width.
fn drag(tab: BrowserTab, slider: Str, hand: Hand, shares: [F64]) {
  start = tab.bounding_box(slider)
  y = start.height / 2.0
  if hand == :finger {
    tab.finger_down(slider, start.width / 2.0, y)
  } else {
    tab.point_at(slider, start.width / 2.0, y)
    tab.pointer_down()
  }

  for share in shares {
    x = start.x + share * start.width - tab.bounding_box(slider).x
    if hand == :finger { tab.finger_move(slider, x, y) } else { tab.point_at(slider, x, y + 60.0) }
  }
}

test "however a slide ends, what's shown is what's kept, and is one step if it's a change" {
  set_time_limit(120s)
  slider = sliders[each(0..sliders.size)]
  (hand, ending) = each(
    (Hand.mouse, Ending.let_go),
    (Hand.mouse, Ending.escape),
    (Hand.finger, Ending.let_go),
    (Hand.finger, Ending.cancel),
  )

  // Each thumb begins at one end, so one of these brings it back.
  for shares in [[-0.1, 1.02], [1.02, -0.1]] {
    tab = open_with([late_pan])
    before = shown(tab)
    drag(tab, slider, hand, shares)
    held = shown(tab)
    if ending == :escape { tab.press("escape") }
    match (hand, ending) {
      (_, :cancel) => tab.cancel_touch()
      (:finger, _) => tab.finger_up()
      (:mouse, _) => tab.pointer_up()
    }

    after = shown(tab)
    expect after == if ending == :let_go { held } else { before }
    other = open_tab("/")
    expect shown(other) == after
    other.close()
    if after != before { tab.click("Undo") }
    expect shown(tab) == before and tab.is_disabled("Undo")
    tab.close()
  }
}

test "a slide is kept if another finger takes the slider away, by choosing a pan" {
  tab = open_with([late_pan, Pan {}])
  drag(tab, "Kernels", :finger, [1.0])
  tab.finger_down(css("#pan-b .summary"), 5.0, 5.0, finger: 2)
  tab.finger_up(finger: 2)
  tab.finger_up()
  expect text_of(tab, "aside h2") == "Pan B"
  tab.reload()
  expect tab.value("Kernels") == "500"
}

test "a time that's past the end is left alone until its slider moves" {
  tab = open_with([late_pan])
  (x, y) = along(tab, "Goes in at", 0.98)
  tab.point_at("Goes in at", x, y)
  tab.pointer_down()
  tab.pointer_up()
  tab.press("tab")
  expect figures(tab).contains("25.0 s") and tab.is_disabled("Undo")
}
