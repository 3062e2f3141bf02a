// The list of pieces that were replaced by opening another.
import test_tabs { BrowserTab, css, open_tab }
import ./helpers { choose_earlier, counts, earlier_pieces, open_example, path_of, text_of }

with test_tabs

fn kernel_counts(tab: BrowserTab) -> Text {
  earlier_pieces(tab).map(entry => entry.cut_text(" s · ").1?.cut(' ').0 else "?").join(" ")
}

test "a piece that an example replaced can be opened again after a reload" {
  tab = open_tab("/")
  tab.click("Add a pan")
  tab.click("Set up Pan A")
  (screen, dots) = (text_of(tab, ".track"), path_of(tab, "#pan-c .pops"))
  open_example(tab, "Four chords, one pan")
  open_example(tab, "One cold pan")
  tab.reload()
  listed: List<Text> = ["Mar 1, 2027, 9:00 AM · 30 s · 1,230 kernels"]
  expect earlier_pieces(tab) == listed

  tab.type("Playhead", "9000")
  choose_earlier(tab, 0)
  expect text_of(tab, ".track") == screen and path_of(tab, "#pan-c .pops") == dots
  expect tab.count(css(".track")) == 4 and tab.value("Playhead") == "0"
  expect earlier_pieces(tab) == listed
  tab.click("Undo")
  expect counts(tab) == "0 | 300 | 300"
}

test "the newest ten are listed in every tab, and one that's replaced again moves to the top" {
  tab = open_tab("/")
  for kernels in 1..=11 {
    open_example(tab, "One cold pan")
    tab.type("Kernels", "{kernels}")
  }

  open_example(tab, "Matinee")
  expect kernel_counts(tab) == "11 10 9 8 7 6 5 4 3 2"
  other = open_tab("/")
  expect earlier_pieces(other) == earlier_pieces(tab)

  choose_earlier(tab, 6)
  expect counts(tab) == "0 | 5 | 5"
  open_example(tab, "Matinee")
  expect kernel_counts(tab) == "5 11 10 9 8 7 6 4 3 2"
  expect earlier_pieces(other) == earlier_pieces(tab)
}
