// Sketches for pans whose batches go in later.
import json
import test_tabs { BrowserTab, css, open_blank_tab }
import ./helpers { path_of, text_of }
import ./rules/batch { Batch }
import ./rules/curve { Curve, Percent }
import ./rules/examples { stove }
import ./rules/pan { Pan }

with test_tabs

const gold = Batch { corn: :gold, count: 100, coolest: 150, hottest: 200 }
const ruby = Batch { ..gold, corn: :ruby, seed: 1, goes_in: 80 }

// Ten pops a second through each of these spans of seconds.
fn level_through(spans: [(Int, Int)]) -> Curve {
  Curve {
    heights: List.filled_by(120, step => {
      Percent(if spans.any(((from, to)) => 4 * from <= step < 4 * to) { 25 } else { 0 })
    }),
  }
}

const two_swells = Pan {
  metal: :copper,
  batches: [gold, ruby],
  sketch: level_through([(6, 16), (20, 30)]),
}

fn open_pan(pan: Pan) -> BrowserTab {
  tab = open_blank_tab()
  tab.store(:local, "piece", json.encode(stove(30, [pan])))
  tab.visit("/")
  tab
}

test "a shortage before a batch goes in is reported, and shrinking removes it" {
  tab = open_pan(two_swells)
  tab.type("Kernels", "60")
  expect text_of(tab, ".short")
    == "The sketch asks for 100 pops by 20.0 s, but the pan holds 60 until then."
  tab.click("Shrink to fit")
  sketch = path_of(tab, ".sketch")
  expect sketch.contains("L6125 81.0") and sketch.contains("L20125 81.0")
  expect not tab.has_text(css(".verdict"), "The sketch asks")
    and not tab.is_visible("Shrink to fit")
}

test "only the first shortage is reported, and shrinking removes a worse one after it" {
  tab = open_pan(Pan {
    ..two_swells,
    batches: [Batch { ..gold, count: 90 }, Batch { ..ruby, count: 10 }],
  })

  expect text_of(tab, ".short")
    == "The sketch asks for 100 pops by 20.0 s, but the pan holds 90 until then."
  tab.click("Shrink to fit")

  // At 17%, the two swells ask for 92 pops, and at 18% for 103.
  expect path_of(tab, ".sketch").contains("L6125 83.0") and tab.count(css(".short")) == 0
}

test "shrinking isn't offered if the pan is empty at the first shortage" {
  tab = open_pan(Pan { ..two_swells, batches: [ruby] })
  expect text_of(tab, ".short")
    == "The sketch asks for 100 pops by 20.0 s, but the pan holds 0 until then."
  expect not tab.is_visible("Shrink to fit")
}

test "a batch that never goes in doesn't make up a shortage" {
  tab = open_pan(Pan { ..two_swells, batches: [Batch { ..gold, count: 60 }, ruby] })
  tab.type("Length", "20 s")
  expect text_of(tab, ".short") == "The sketch asks for 100 pops, but the pan holds 60."
  expect tab.is_visible("Shrink to fit")
}
