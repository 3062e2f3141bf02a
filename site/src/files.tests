import json
import test_tabs { css, open_tab }
import ./helpers {
  counts, open_example, open_file, open_page, open_with, path_of, save_file, save_recording,
  text_of,
}
import ./rules/batch { Batch, Corn, Scoop }
import ./rules/examples { stove }
import ./rules/pan { Pan }
import ./rules/piece { Piece }
import ./rules/sample_pans { full_flame_for }

with test_tabs

test "an example opens at its start, and Undo brings back the piece that it replaced" {
  tab = open_tab("/")
  tab.type("Playhead", "9000")
  open_example(tab, "Four chords, one pan")
  expect text_of(tab, ".chords li") == "A minor 7 | F major 7 | G dominant 7 | C major"
  expect tab.value("Playhead") == "0" and tab.value("Length") == "40"
  tab.click("Undo")
  expect tab.count(css(".track")) == 3
}

test "a saved piece opens in another browser" {
  mine = open_tab("/")
  mine.type("Kernels", "123")
  theirs = open_tab("/", browser: "friend")
  open_file(theirs, "gift.json", save_file(mine))
  expect theirs.value("Kernels") == "123"
  expect text_of(theirs, ".summary") == text_of(mine, ".summary")
}

test "a file that isn't a piece, or whose flame is out of range, changes nothing" {
  tab = open_tab("/")
  contents = each("", "\{}", `{"seconds":30,"pans":[["a",{"flame":{"heights":[101]}}]]}`)
  open_file(tab, "odd.json", contents.bytes)
  expect tab.is_visible("“odd.json” isn't a piece that this page can read.")
  expect tab.count(css(".track")) == 3 and tab.is_disabled("Undo")
}

// Two batches of one color would share their kernels' ids, and so be counted twice.
test "a file whose pan has two batches of one color is refused" {
  second = each("gold", "ruby")
  contents = `{"seconds":30,"pans":[["a",{"batches":[{"corn":"gold"},{"corn":"` + second + `"}]}]]}`
  expect (json.try_decode<Piece>(contents) is none) == (second == "gold")
}

test "the sound can be saved, without the pans that are muted" {
  is_muted = each(false, true)
  flame = full_flame_for(40)
  tab = open_with([Pan { flame, batches: [Batch { corn: :gold, count: 3 }] }])
  if is_muted { tab.click("Mute Pan A") }
  tab.type("Length", "10 s")
  wav = save_recording(tab)
  expect wav.size == 44 + 12 * 44_100 * 4
  expect wav[44..].all(byte => byte == 0) == is_muted
}

test "a recording is as long as its piece, with two seconds to ring out" {
  expect save_recording(open_with([])).size == 44 + 22 * 44_100 * 4
}

test "the fullest piece can be opened from a file" {
  full = full_flame_for(360)
  batches = Corn.all[..4].map(corn => Batch { corn, count: 500, scoop: Scoop.max_value() })
  piece = stove(90, List.filled(4, Pan { batches, flame: full, sketch: full }))
  tab = open_tab("/")
  open_file(tab, "full.json", json.encode(piece).bytes)
  expect counts(tab) == List.filled(4, "0 | 2000 | 2000").join(" | ")
}

const piece_without_scoops = `{"seconds":10,"pans":[["b",{"metal":"copper","batches":[`
  + `{"corn":"ruby","count":4,"root":"c","chord":"pentatonic","low_octave":4,"high_octave":5,`
  + `"coolest":150,"hottest":220,"voice":"wood","contour":"scattered","seed":7}],`
  + `"flame":{"heights":[100,100,100,100,100,100,100,100,100,100,100,100]},"is_muted":false}]]}`

test "a piece that was saved without scoops opens with the same notes at the same times" {
  fates = json.decode<Piece>(piece_without_scoops).forecast_on(:b)?.fates else []
  expect fates.filter_map(fate => fate.at) == [1955, 2175, 2324, 2674]
  expect fates.map(fate => fate.kernel.pitch) == [62, 64, 74, 74]

  kept = open_page(kept: [("piece", piece_without_scoops)])
  expect text_of(kept, ".summary").starts_with("First pop 1.9 s")

  opened = open_tab("/", browser: "friend")
  open_file(opened, "old.json", piece_without_scoops.bytes)
  expect path_of(opened, ".pops") == path_of(kept, ".pops")
}

test "opening the piece that's already open leaves nothing more to undo" {
  tab = open_tab("/")
  for _ in 0..2 { open_example(tab, "One cold pan") }

  expect tab.is_visible("“One cold pan” is already open.")
  tab.click("Undo")
  expect tab.count(css(".track")) == 3
}
