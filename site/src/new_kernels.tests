// Which kernels are new and which are the same, when the piece is edited while it plays.
import test_tabs { BrowserTab, open_tab, wait }
import ./ear { Ear, keep_exact_time }
import ./helpers { count_dots, counts, draw_line, open_example, open_with, text_of }
import ./rules/batch { Batch }
import ./rules/pan { Pan }
import ./rules/sample_pans { full_flame_for }
import ./state/output { Output }

with test_tabs

// All 300 kernels pop between 1.6 s and 3.2 s.
const short_pan = Pan {
  metal: :copper,
  flame: full_flame_for(16),
  batches: [Batch { corn: :gold }],
}

const all_popped = "300 | 0 | 300"
const all_raw = "0 | 300 | 300"

fn play(tab: BrowserTab, time: Duration) -> BrowserTab {
  tab.set_frame_rate(5)
  tab.click("Play")
  wait(time)
  tab
}

fn replace_batch(tab: BrowserTab) {
  tab.click("Tip out batch")
  tab.click("Pour a batch")
}

fn replace_pan(tab: BrowserTab) {
  tab.click("Remove Pan A")
  tab.click("Add a pan")
}

fn draw_late_flame(tab: BrowserTab) { draw_line(tab, "Pan A flame", 10.1, 19.9, 99.6) }

test "a pan that's added in place of a popped one is raw, and the others go on as they were"
    with Output = Ear {} {
  keep_exact_time()
  tab = play(open_tab("/"), 11s)
  replace_pan(tab)
  wait(1s)
  expect text_of(tab, "[role=timer]") == "12.0 s of"
  expect counts(tab) == "{all_raw} | 34 | 286 | 320 | 6 | 104 | 110"

  // The picture of a pan this full shows every second kernel.
  expect count_dots(tab, "#pan-a .raw") == 150 and count_dots(tab, "#pan-a .puffs") == 0
}

test "a batch that's poured after its time waits for the next pass" {
  tab = play(open_with([short_pan]), 15s)
  replace_batch(tab)
  expect counts(tab) == all_raw
  wait(4s)
  expect counts(tab) == all_raw
  wait(6s)
  expect counts(tab) == all_popped
}

test "a new pan pops in this pass, and one that's added after it's undone is new again" {
  tab = play(open_with([short_pan]), 6s)
  replace_pan(tab)
  draw_late_flame(tab)
  wait(7s)
  expect counts(tab) == all_raw
  wait(5s)
  expect counts(tab) == all_popped
  for _ in 0..2 { tab.click("Undo") }
  tab.click("Add a pan")
  expect counts(tab) == all_raw
}

test "Undo brings back a batch that was tipped out, still popped" {
  tab = play(open_with([short_pan]), 6s)
  tab.click("Tip out batch")
  tab.click("Undo")
  expect counts(tab) == all_popped
}

test "Undo and Redo tell a batch from the one that took its place" {
  tab = play(open_with([short_pan]), 6s)
  replace_batch(tab)
  expect counts(tab) == all_raw
  for _ in 0..2 { tab.click("Undo") }
  expect counts(tab) == all_popped
  for _ in 0..2 { tab.click("Redo") }
  expect counts(tab) == all_raw
}

test "kernels that Undo brings back stay popped under a later flame" {
  tab = play(open_with([short_pan]), 6s)
  replace_batch(tab)
  for _ in 0..2 { tab.click("Undo") }
  tab.click("Put out Pan A")
  draw_late_flame(tab)
  expect text_of(tab, ".summary") == "First pop 11.6 s · peak 270/s · last 13.1 s · all pop"
  for _ in 6..19 {
    wait(1s)
    expect counts(tab) == all_popped
  }
}

test "an example's pops don't count for the piece that Undo brings back" {
  tab = play(open_with([short_pan]), 1s)
  open_example(tab, "Matinee")
  wait(11s)
  tab.click("Undo")
  expect counts(tab) == all_raw
}

test "a batch that another tab pours is new, and one that it brings back is the same" {
  tab = play(open_with([short_pan]), 1s)
  replace_batch(tab)
  wait(5s)
  expect counts(tab) == all_popped
  other = open_tab("/")
  other.click("Tip out batch")
  other.click("Undo")
  expect counts(tab) == all_popped

  // After the reload, that tab knows nothing of the batch that was there.
  other.click("Tip out batch")
  other.reload()
  other.click("Pour a batch")
  expect counts(tab) == all_raw
}

test "a batch that's poured after its time waits, even while the playing tab is hidden" {
  tab = play(open_with([short_pan]), 1s)
  tab.hide()
  wait(14s)
  other = open_tab("/")
  replace_batch(other)
  tab.show()
  wait(1s)
  expect counts(tab) == all_raw
  for _ in 0..2 { other.click("Undo") }
  expect counts(tab) == all_popped
}
