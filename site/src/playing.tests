import test_tabs { BrowserTab, css, open_tab, wait }
import ./ear { Ear, keep_exact_time }
import ./helpers { count_dots, count_flashes, counts, open_example, open_with, set_metal, text_of }
import ./rules/batch { Batch }
import ./rules/sample_pans { gold_then_ruby, hot_pan }
import ./state/output { Output }

with test_tabs

fn open_piece() -> BrowserTab {
  tab = open_with([gold_then_ruby])
  tab.set_frame_rate(5)
  tab
}

test "kernels are counted as they pop, and a pause holds everything still" with Output = Ear {} {
  keep_exact_time()
  tab = open_piece()
  expect text_of(tab, ".tally") == "0 popped + 42 unpopped = 42 poured"
  tab.click("Play")
  wait(3s)
  tab.click("Pause")
  wait(5s)
  expect counts(tab) == "30 | 12 | 42" and text_of(tab, "[role=timer]") == "3.0 s of"
  tab.click("Play")
  wait(2s)
  expect counts(tab) == "42 | 0 | 42"
}

test "each loop begins with fresh kernels, even in a hidden tab" {
  tab = open_piece()
  tab.click("Play")
  tab.hide()
  wait(42s)
  tab.show()
  wait(500ms)
  expect counts(tab) == "30 | 12 | 42"
}

test "without the loop it stops at the end, and Play starts over" {
  tab = open_piece()
  tab.click("Loop")
  tab.click("Play")
  wait(25s)
  expect counts(tab) == "42 | 0 | 42" and text_of(tab, "[role=timer]") == "20.0 s of"
  tab.click("Play")
  expect counts(tab) == "0 | 42 | 42"
}

test "an edit while it plays can't unpop a kernel, even across a pause" {
  tab = open_piece()
  tab.click("Play")
  wait(3s)
  set_metal(tab, :iron)
  wait(1s)
  tab.click("Pause")
  expect counts(tab) == "30 | 12 | 42"
}

test "the playhead can be moved, and a paused pan follows an edit" {
  tab = open_piece()
  tab.type("Playhead", "5000")
  expect counts(tab) == "42 | 0 | 42"
  expect (tab.attribute(css(".lanes .playhead"), "style") else "").contains("25")
  set_metal(tab, :iron)
  expect counts(tab) == "0 | 42 | 42"
}

test "a paused edit begins a new pass for every pan that it changes" {
  tab = open_tab("/")
  open_example(tab, "One cold pan")
  tab.type("Playhead", "20000")
  tab.click("Undo")
  expect counts(tab) == "500 | 0 | 500 | 97 | 223 | 320 | 94 | 16 | 110"
}

test "changing the length while it's paused begins a new pass, from the same place"
    with Output = Ear {} {
  keep_exact_time()
  tab = open_piece()
  tab.click("Play")
  wait(3s)
  set_metal(tab, :iron)
  tab.click("Pause")
  expect counts(tab) == "30 | 12 | 42"
  tab.type("Length", "30 s")
  expect counts(tab) == "0 | 42 | 42" and text_of(tab, "[role=timer]") == "3.0 s of"
}

test "the counts still add up when a popped batch is tipped out in the middle of a pass" {
  tab = open_piece()
  tab.click("Play")
  wait(3s)
  tab.click("Tip out batch")
  expect counts(tab) == "0 | 12 | 12"
}

test "shortening the piece from under the playhead ends the pass" {
  tab = open_piece()
  tab.click("Loop")
  tab.click("Play")
  wait(15s)
  tab.type("Length", "10 s")
  wait(1s)
  expect tab.is_visible("Play") and text_of(tab, "[role=timer]") == "10.0 s of"
}

test "Space plays and pauses, but still presses a button that has the focus" {
  tab = open_piece()
  tab.press("space")
  expect tab.is_visible("Pause")
  tab.press_in("Mute Pan A", "space")
  expect tab.is_visible("Pause") and tab.attribute("Mute Pan A", "aria-pressed") == "true"
}

test "the picture of the pan shows its heat, and which kernels have popped" {
  tab = open_piece()
  expect text_of(tab, ".reading") == "20 °C · flame 100%"

  // After eight steps the gap is 300 × (11/12)⁸, which is 149.6.
  tab.type("Playhead", "2000")
  expect text_of(tab, ".reading") == "170 °C · flame 100%"
  (gold, ruby) = ("[stroke='#ffcf56']", "[stroke='#ff7d8a']")
  expect count_dots(tab, ".hulls{gold}") == 30 and count_dots(tab, ".raw{gold}") == 0
  expect count_dots(tab, ".hulls{ruby}") == 0 and count_dots(tab, ".raw{ruby}") == 12
}

test "a piece that ends while its tab is hidden has all of its pops counted" {
  tab = open_piece()
  tab.click("Loop")
  tab.click("Play")
  tab.hide()
  wait(25s)
  tab.show()
  wait(1s)
  expect counts(tab) == "42 | 0 | 42" and text_of(tab, "[role=timer]") == "20.0 s of"
}

test "a kernel's dot flashes when it pops, and not again if an edit moves it later" {
  tab = open_piece()
  tab.set_frame_rate(10)
  tab.click("Play")
  wait(1700ms)
  expect count_flashes(tab, :gold) == 30

  // In steel, those kernels would pop at 3,337 ms.
  set_metal(tab, :steel)
  wait(1700ms)
  expect count_flashes(tab, :gold) == 0
}

test "a key that switches something does so once, however long it's held" {
  key = each("space", "l")
  tab = open_piece()
  tab.key_down(key)
  for _ in 0..3 {
    tab.key_repeat(key)
    expect tab.is_visible("Pause") == (key == "space")
    expect (tab.attribute("Loop", "aria-pressed") == "false") == (key == "l")
  }
}

// Gold and Ruby have both popped, and the piece hasn't been edited since the page loaded.
fn open_at_four_seconds() -> BrowserTab {
  ruby = Batch { corn: :ruby, count: 12, coolest: 200, hottest: 200 }
  tab = open_with([hot_pan([gold_then_ruby.batches[0], ruby])])
  tab.type("Playhead", "4000")
  expect counts(tab) == "42 | 0 | 42"
  tab
}

test "the first edit during a pause begins a new pass for a batch that it pours" {
  tab = open_at_four_seconds()
  tab.click("Pour a batch")
  expect counts(tab) == "342 | 0 | 342"
}

test "the first edit during a pause begins a new pass for a batch that it tips out" {
  tab = open_at_four_seconds()
  tab.click("Tip out batch")
  expect counts(tab) == "12 | 0 | 12"
  tab.click("Play")
  tab.click("Undo")
  expect counts(tab) == "12 | 30 | 42"
}
