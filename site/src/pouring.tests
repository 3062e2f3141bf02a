import test_tabs { BrowserTab, css, open_tab }
import ./helpers { count_dots, kept_piece, open_with, set_metal, text_of }
import ./rules/batch { Batch }
import ./rules/curve { Curve }
import ./rules/pan { Pan }
import ./rules/sample_pans { full_flame_for }

with test_tabs

const clump_pan = Pan {
  metal: :copper,
  flame: full_flame_for(40),
  batches: [Batch { corn: :gold, count: 100, coolest: 150, hottest: 150 }],
}

fn saved_batches(tab: BrowserTab) -> List<Batch>? { kept_piece(tab)?.pans.get(:a)?.batches }

test "the prediction follows the number of kernels and the metal" {
  tab = open_with([clump_pan])
  expect text_of(tab, ".summary") == "First pop 1.6 s · peak 100/s · last 1.6 s · all pop"
  tab.type("Kernels", "40")
  expect count_dots(tab, ".pops") == 40

  // Iron needs ln(300 / 170) / ln(40 / 39) steps, which is 22.4.
  set_metal(tab, :iron)
  expect text_of(tab, ".summary") == "First pop 5.6 s · peak 40/s · last 5.6 s · all pop"
}

test "each control sets its own part of the batch that's showing" {
  tab = open_with([clump_pan])
  tab.click("Pour a batch")
  poured = saved_batches(tab)?.last() else panic("the batch wasn't saved")
  tab.type("Kernels", "77")
  tab.type("Lowest popping temperature", "130")
  tab.type("Highest popping temperature", "240")
  tab.type("Goes in at", "7.5")
  tab.type("Lowest octave", "2")
  tab.type("Highest octave", "6")
  tab.type("Root", "E♭")
  tab.type("Chord", "minor 7")
  tab.type("Voice", "Glass")
  tab.type("Pitch as it heats", "Rising")
  tab.click("Shake")
  expected = Batch {
    corn: :ruby,
    count: 77,
    coolest: 130,
    hottest: 240,
    low_octave: 2,
    high_octave: 6,
    root: :e_flat,
    chord: :minor_seventh,
    voice: :glass,
    contour: :rising,
    seed: 102,
    scoop: poured.scoop,
    goes_in: 30,
  }

  expect saved_batches(tab) == clump_pan.batches + [expected]
  expect text_of(tab, ".chords li") == "C pentatonic | E♭ minor 7"
  expect text_of(tab, ".measure b") == "77 | 130–240 °C | 7.5 s | 2–6"
}

test "Undo puts a slider's thumb back" {
  tab = open_with([clump_pan])
  tab.type("Highest popping temperature", "200")
  expect tab.attribute(css(".band"), "y") == "40"
  tab.click("Undo")
  expect tab.value("Highest popping temperature") == "150"
}

test "a pan that's empty, or too cool, says why it's silent" {
  tab = open_with([Pan { ..clump_pan, flame: Curve { heights: [100] } }])
  expect text_of(tab, ".summary")
    == "No pops yet. The pan reaches 45 °C, and its first kernel needs 150 °C."
  tab.click("Tip out batch")
  expect text_of(tab, ".summary") == "This pan is empty. Pour a batch into it."
  for _ in 0..4 { tab.click("Pour a batch") }
  expect tab.is_disabled("Pour a batch")
}

test "pans can be added until the stove is full, and removed until it's bare" {
  tab = open_tab("/")
  tab.click("Add a pan")
  expect text_of(tab, "aside h2") == "Pan D" and not tab.is_visible("Add a pan")
  tab.click("Set up Pan B")
  for name in ["B", "A", "C", "D"] { tab.click("Remove Pan {name}") }
  expect tab.is_visible("The stove is bare. Add a pan to begin.")
  tab.click("Undo")
  expect text_of(tab, ".track h2") == "Pan D"
}

test "the cloud follows a slider as it's dragged, and the whole drag is one step to undo" {
  tab = open_with([clump_pan])
  tab.point_at("Kernels", 100.0, 10.0)
  tab.pointer_down()
  tab.point_at("Kernels", 150.0, 10.0)
  tab.point_at("Kernels", 280.0, 10.0)
  expect count_dots(tab, ".pops") == 500
  tab.pointer_up()
  tab.click("Undo")
  expect count_dots(tab, ".pops") == 100
}
