// The list of pieces that were replaced by opening another.
import json
import test_tabs { BrowserTab, css, open_tab, wait }
import ./helpers {
  choose_earlier, counts, earlier_pieces, open_example, open_file, path_of, text_of,
}
import ./rules/batch { Batch }
import ./rules/examples { Example, stove }
import ./rules/pan { Pan }

with test_tabs

fn kernel_counts(tab: BrowserTab) -> Text {
  earlier_pieces(tab).map(entry => entry.cut_text(" s · ").1?.cut(' ').0 else "?").join(" ")
}

test "a piece that an example replaced can be opened again after a reload" {
  tab = open_tab("/")
  tab.click("Add a pan")
  tab.click("Set up Pan A")
  (screen, dots) = (text_of(tab, ".track"), path_of(tab, "#pan-c .pops"))
  open_example(tab, "Four chords, one pan")
  open_example(tab, "One cold pan")
  tab.reload()
  listed: List<Text> = ["Mar 1, 2027, 9:00 AM · 30 s · 1,230 kernels"]
  expect earlier_pieces(tab) == listed

  tab.type("Playhead", "9000")
  choose_earlier(tab, 0)
  expect text_of(tab, ".track") == screen and path_of(tab, "#pan-c .pops") == dots
  expect tab.count(css(".track")) == 4 and tab.value("Playhead") == "0"
  expect earlier_pieces(tab) == listed
  tab.click("Undo")
  expect counts(tab) == "0 | 300 | 300"
}

test "the newest ten are listed in every tab, and one that's replaced again moves to the top" {
  tab = open_tab("/")
  for kernels in 1..=11 {
    open_example(tab, "One cold pan")
    tab.type("Kernels", "{kernels}")
  }

  open_example(tab, "Matinee")
  expect kernel_counts(tab) == "11 10 9 8 7 6 5 4 3 2"
  other = open_tab("/")
  expect earlier_pieces(other) == earlier_pieces(tab)

  choose_earlier(tab, 6)
  expect counts(tab) == "0 | 5 | 5"
  open_example(tab, "Matinee")
  expect kernel_counts(tab) == "5 11 10 9 8 7 6 4 3 2"
  expect earlier_pieces(other) == earlier_pieces(tab)
}

test "no example is listed, even after an edit that was taken back" {
  tab = open_tab("/")
  for example in Example.all.reversed() {
    tab.click("Mute Pan A")
    tab.click("Mute Pan A")
    open_example(tab, example.title)
  }

  expect earlier_pieces(tab).is_empty()
  tab.click("Earlier pieces")
  expect tab.is_visible("None yet. Opening a piece keeps yours here.")
}

test "an entry has its own length, and a change of length or a file that's refused makes none" {
  tab = open_tab("/")
  tab.type("Length", "50 s")
  tab.type("Length", "70 s")
  open_file(tab, "odd.json", "odd".bytes)
  wait(5m)
  expect earlier_pieces(tab).is_empty()
  open_example(tab, "Matinee")
  expect earlier_pieces(tab) == ["Mar 1, 2027, 9:05 AM · 70 s · 930 kernels"]
}

test "the oldest of ten opens, though the piece that it replaces takes its place" {
  tab = open_tab("/")
  for kernels in 1..=11 {
    open_example(tab, "One cold pan")
    tab.type("Kernels", "{kernels}")
  }

  choose_earlier(tab, 9)
  expect counts(tab) == "0 | 1 | 1" and kernel_counts(tab) == "11 10 9 8 7 6 5 4 3 2"
  open_example(tab, "Matinee")
  expect kernel_counts(tab) == "1 11 10 9 8 7 6 5 4 3"
}

test "a tab that has missed another's edit sets aside the edited piece" {
  tab = open_tab("/")
  edited = stove(30, [Pan { batches: [Batch { corn: :gold, count: 7 }] }])
  tab.store(:local, "piece", json.encode(edited), is_heard: false)
  open_example(tab, "One cold pan")
  expect kernel_counts(tab) == "7"
}

test "a tab that has missed another's entry doesn't erase it" {
  tab = open_tab("/")
  tab.click("Add a pan")
  open_example(tab, "One cold pan")
  list = tab.stored(:local, "earlier")
  tab.store(:local, "earlier", none)
  expect earlier_pieces(tab).is_empty()
  tab.store(:local, "earlier", list, is_heard: false)
  tab.type("Kernels", "7")
  open_example(tab, "Matinee")
  expect kernel_counts(tab) == "7 1,230"
}

test "if the browser can't store the replaced piece, the page says so until that's dismissed" {
  is_full = each(false, true)
  tab = open_tab("/")
  tab.click("Add a pan")
  tab.set_storage_full(is_full)
  open_example(tab, "One cold pan")
  wait(10m)
  expect counts(tab) == "0 | 300 | 300"
  expect tab.has_text(css("body"), "This browser couldn't store the piece that you had.") == is_full
  tab.click("Undo")
  expect tab.count(css(".track")) == 4
}
