// Sketches for pans whose batches go in later.
import test_tabs { BrowserTab, css, open_tab }
import ./helpers { counts, follows, open_example, open_with, path_of, text_of }
import ./rules/batch { Batch, Corn }
import ./rules/curve { Curve, Percent }
import ./rules/pan { Pan }

with test_tabs

const gold = Batch { corn: :gold, count: 100, coolest: 150, hottest: 200 }
const ruby = Batch { ..gold, corn: :ruby, seed: 1, goes_in: 80 }

// Ten pops a second through each of these spans of seconds.
fn level_through(spans: [(Int, Int)]) -> Curve {
  Curve {
    heights: List.filled_by(120, step => {
      Percent(if spans.any(((from, to)) => 4 * from <= step < 4 * to) { 25 } else { 0 })
    }),
  }
}

const two_swells = Pan {
  metal: :copper,
  batches: [gold, ruby],
  sketch: level_through([(6, 16), (20, 30)]),
}

fn open_pan(pan: Pan) -> BrowserTab { open_with([pan], seconds: 30) }

test "a shortage before a batch goes in is reported, and shrinking removes it" {
  tab = open_pan(two_swells)
  tab.type("Kernels", "60")
  expect text_of(tab, ".short")
    == "The sketch asks for 100 pops by 20.0 s, but the pan holds 60 until then."
  tab.click("Shrink to fit")
  sketch = path_of(tab, ".sketch")
  expect sketch.contains("L6125 81.0") and sketch.contains("L20125 81.0")
  expect not tab.has_text(css(".verdict"), "The sketch asks")
    and not tab.is_visible("Shrink to fit")
}

test "only the first shortage is reported, and shrinking removes a worse one after it" {
  tab = open_pan(Pan {
    ..two_swells,
    batches: [Batch { ..gold, count: 90 }, Batch { ..ruby, count: 10 }],
  })

  expect text_of(tab, ".short")
    == "The sketch asks for 100 pops by 20.0 s, but the pan holds 90 until then."
  tab.click("Shrink to fit")

  // At 17%, the two swells ask for 92 pops, and at 18% for 103.
  expect path_of(tab, ".sketch").contains("L6125 83.0") and tab.count(css(".short")) == 0
}

test "shrinking isn't offered if the pan is empty at the first shortage" {
  tab = open_pan(Pan { ..two_swells, batches: [ruby] })
  expect text_of(tab, ".short")
    == "The sketch asks for 100 pops by 20.0 s, but the pan holds 0 until then."
  expect not tab.is_visible("Shrink to fit")
}

test "a batch that never goes in doesn't make up a shortage" {
  tab = open_pan(Pan { ..two_swells, batches: [Batch { ..gold, count: 60 }, ruby] })
  tab.type("Length", "20 s")
  expect text_of(tab, ".short") == "The sketch asks for 100 pops, but the pan holds 60."
  expect tab.is_visible("Shrink to fit")
}

// The times of a batch's dots.
fn pop_times(tab: BrowserTab, corn: Corn) -> List<Int> {
  path_of(tab, ".pops[stroke='{corn.color}']")
    .split('M')
    .list()
    .filter_map(dot => dot.cut(' ').0.to_int())
}

test "two swells of the same temperatures each get a chord of their own" {
  tab = open_pan(two_swells)
  expect text_of(tab, ".verdict") == follows
  (first, second) = (pop_times(tab, :gold), pop_times(tab, :ruby))
  expect first.count(ms => 6000 <= ms < 16_000) == 100
  expect second.count(ms => 20_000 <= ms < 30_000) == 100
  tab.click("Keep flame")
  expect pop_times(tab, :gold) == first and pop_times(tab, :ruby) == second
  expect tab.count(css(".sketch, .entry-notice")) == 0
}

test "pops that the pan had no kernels for are gray, and aren't made up later" {
  tab = open_pan(two_swells)
  tab.type("Kernels", "60")
  expect text_of(tab, ".verdict") == text_of(tab, ".short") and tab.count(css(".too-slow")) == 0
  gray = css(".out-of-kernels")
  expect tab.attribute(gray, "x") == "12000" and tab.attribute(gray, "width") == "4000"
  tab.type("Playhead", "21000")
  expect counts(tab).cut(' ').0.to_int() is some(70..=75)
  tab.click("Shrink to fit")
  expect text_of(tab, ".verdict") == follows and tab.count(gray) == 0
}

test "pops that are due come first, and the burst is reported in place of other verdicts" {
  tab = open_pan(Pan {
    ..two_swells,
    batches: [gold, Batch { ..ruby, hottest: 180, goes_in: 64 }],
    sketch: level_through([(6, 26)]),
  })

  expect pop_times(tab, :gold).count(ms => ms < 16_000) == 100 and tab.count(css(".too-slow")) == 0
  expect text_of(tab, ".verdict") == "Ruby goes into a hot pan at 16.0 s, and 100 pop at once."
}

test "a burst that's too small to be a bunch isn't said to follow either" {
  tab = open_pan(Pan {
    ..two_swells,
    batches: [
      Batch { ..gold, count: 200 },
      Batch { ..ruby, count: 2, coolest: 120, hottest: 120, goes_in: 48 },
    ],
    sketch: level_through([(6, 16)]),
  })

  expect text_of(tab, ".verdict") == "Ruby goes into a hot pan at 12.0 s, and 2 pop at once."
}

test "a burst is reported beside a shortage" {
  tab = open_pan(Pan {
    ..two_swells,
    batches: [Batch { ..gold, count: 98 }, Batch { ..ruby, hottest: 180, goes_in: 64 }],
    sketch: level_through([(6, 26)]),
  })

  expect tab.texts(css(".verdict p")) == [
    "The sketch asks for 100 pops by 16.0 s, but the pan holds 98 until then.",
    "Ruby goes into a hot pan at 16.0 s, and 100 pop at once.",
  ]
}

test "an example gives each of three chords its own swell, and the hint says how" {
  tab = open_tab("/")
  expect tab.has_text(css(".hint"), "needs a hotter pan, or a batch that goes in later.")
  open_example(tab, "Chords that take turns")
  expect text_of(tab, ".summary").ends_with("all pop")
  expect text_of(tab, ".verdict") == follows
  for (corn, from, to) in [
    (Corn.gold, 2000, 9000),
    (:ruby, 11_000, 18_000),
    (:blue, 20_000, 27_000),
  ] {
    expect pop_times(tab, corn).all(ms => from <= ms < to)
  }
}
