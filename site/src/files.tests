import test_tabs { becomes_true, css, open_tab, wait }
import ./helpers { open_with, text_of }
import ./rules/batch { Batch }
import ./rules/curve { Curve, Percent }
import ./rules/pan { Pan }

with test_tabs

test "an example opens at its start, and Undo brings back the piece that it replaced" {
  tab = open_tab("/")
  tab.type("Playhead", "9000")
  tab.click("Examples")
  tab.click("Four chords, one pan")
  expect text_of(tab, ".chords li") == "A minor 7 | F major 7 | G dominant 7 | C major"
  expect tab.value("Playhead") == "0" and tab.value("Length") == "40"
  tab.click("Undo")
  expect tab.count(css(".track")) == 3
}

test "a saved piece opens in another browser" {
  mine = open_tab("/")
  mine.type("Kernels", "123")
  mine.click("Save")
  mine.click("The piece, to open again")

  theirs = open_tab("/", browser: "friend")
  theirs.add_file("gift.json", "application/json", mine.downloads()[0].body)
  theirs.type("Open", "gift.json")
  wait(100ms)
  expect theirs.value("Kernels") == "123"
  expect text_of(theirs, ".summary") == text_of(mine, ".summary")
}

test "a file that isn't a piece, or whose flame is out of range, changes nothing" {
  tab = open_tab("/")
  contents = each("", "\{}", `{"seconds":30,"pans":[["a",{"flame":{"heights":[101]}}]]}`)
  tab.add_file("odd.json", "application/json", contents.bytes)
  tab.type("Open", "odd.json")
  wait(100ms)
  expect tab.is_visible("“odd.json” isn't a piece that this page can read.")
  expect tab.count(css(".track")) == 3 and tab.is_disabled("Undo")
}

test "the sound can be saved, without the pans that are muted" {
  is_muted = each(false, true)
  flame = Curve { heights: List.filled(40, Percent(100)) }
  tab = open_with([Pan { flame, batches: [Batch { corn: :gold, count: 3 }] }])
  if is_muted { tab.click("Mute Pan A") }
  tab.type("Length", "10 s")
  tab.click("Save")
  tab.click("The sound, as a WAV file")
  expect becomes_true(10s, () => tab.downloads().size == 1)
  wav = tab.downloads()[0].body
  expect wav.size == 44 + 12 * 44_100 * 4
  expect wav[44..].all(byte => byte == 0) == is_muted
}
