import test_tabs { css, open_tab }
import ./helpers { count_dots, draw_line, follows, open_example, open_with, path_of, text_of }
import ./rules/batch { Batch, Corn, KernelCount }
import ./rules/curve { Curve, Percent }
import ./rules/forecast { forecast }
import ./rules/pan { Pan }

with test_tabs

const bunches = "The kernels pop in bunches, ahead of the sketch. Widen their popping temperatures."

// At full flame, this pan passes 150° at 1.63 s, in its seventh step.
const even_pan = Pan {
  metal: :copper,
  flame: Curve { heights: [10] },
  batches: [Batch { corn: :gold, count: 100, coolest: 150, hottest: 150 }],
}

test "a gentle sketch gets a flame that performs it" {
  tab = open_with([Pan { metal: :copper, batches: [Batch { corn: :gold, count: 100 }] }])

  // That's ten pops a second, for five seconds.
  draw_line(tab, "Pan A cloud", 10.1, 14.9, 25.0)
  expect text_of(tab, ".verdict") == follows
  expect count_dots(tab, ".pops") == 50
  expect path_of(tab, ".sketch").contains("L9875 100.0L10125 75.0")
  expect path_of(tab, ".density").contains("L12000 75.0")
  expect tab.count(css(".too-slow, .out-of-kernels")) == 0
}

test "a sketch that comes too soon shows where the pan can't heat fast enough" {
  tab = open_with([even_pan])
  draw_line(tab, "Pan A cloud", 0.6, 2.9, 25.0)
  expect text_of(tab, ".verdict")
    == "Even at full flame, the pan can't heat fast enough from 0.5 s to 1.5 s."
      + " The kernels pop in bunches, ahead of the sketch. Widen their popping temperatures."
  for mark in [css(".cloud .too-slow"), css(".flame .too-slow")] {
    expect tab.attribute(mark, "x") == "500" and tab.attribute(mark, "width") == "1000"
  }
}

test "a sketch that asks for too many kernels says so, and can be shrunk" {
  tab = open_with([even_pan])
  draw_line(tab, "Pan A cloud", 10.1, 14.9, 50.0)
  expect text_of(tab, ".verdict") == "The sketch asks for 200 pops, but the pan holds 100."
  expect tab.attribute(css(".out-of-kernels"), "x") == "12500"
  tab.click("Shrink to fit")
  expect path_of(tab, ".sketch").contains("L10125 65.0")
  expect tab.count(css(".out-of-kernels")) == 0
}

test "keeping a proposal keeps its flame, and discarding it brings back the old one" {
  tab = open_with([even_pan])
  drawn = path_of(tab, ".fire-edge")
  draw_line(tab, "Pan A cloud", 10.1, 14.9, 25.0)
  proposed = path_of(tab, ".fire-edge")
  expect proposed != drawn
  tab.click("Keep flame")
  expect path_of(tab, ".fire-edge") == proposed and tab.count(css(".sketch")) == 0
  tab.click("Undo")
  tab.click("Discard sketch")
  expect path_of(tab, ".fire-edge") == drawn
}

test "drawing on a proposed flame changes just that part of it" {
  tab = open_with([even_pan])
  draw_line(tab, "Pan A cloud", 10.1, 14.9, 25.0)
  draw_line(tab, "Pan A flame", 18.1, 19.1, 20.0)
  expect count_dots(tab, ".pops") == 100 and tab.count(css(".sketch")) == 0
  tab.click("Undo")
  expect tab.count(css(".sketch")) == 1
}

test "kernels that all pop at once aren't said to follow a long sketch" {
  tab = open_with([even_pan])
  draw_line(tab, "Pan A cloud", 10.1, 14.9, 25.0)
  expect text_of(tab, ".verdict").starts_with("The kernels pop in bunches")
  tab.type("Highest popping temperature", "200")
  expect text_of(tab, ".verdict") == follows
}

test "the proposed flame is the one that's shown, in its lane and under the pan" {
  tab = open_with([Pan { ..even_pan, sketch: Curve { heights: [0, 0, 100] } }])

  // The pan's own flame is at 10% for one step, and the proposal's is at full for six.
  expect text_of(tab, ".reading") == "20 °C · flame 100%"
  expect path_of(tab, ".fire").starts_with("M125 0.0L375 0.0L625 0.0")
}

test "a sketch that asks for just as many kernels as there are isn't short of them" {
  // That's ten pops a second for ten seconds, once the pan has had five to warm up.
  sketch = Curve { heights: List.filled(20, Percent(0)) + List.filled(40, Percent(25)) }
  tab = open_with([Pan { metal: :copper, sketch, batches: [Batch { corn: :gold, count: 100 }] }])
  expect text_of(tab, ".verdict") == follows
  expect text_of(tab, ".summary").ends_with("all pop")
  tab.type("Kernels", "99")
  expect text_of(tab, ".verdict") == "The sketch asks for 100 pops, but the pan holds 99."
  tab.type("Kernels", "140")
  expect text_of(tab, ".summary").ends_with("40 left unpopped")
}

test "a pan that has a rest to warm up in isn't said to be too slow for the next swell" {
  cool = Batch { corn: :gold, count: 20, coolest: 130, hottest: 150 }
  hot = Batch { corn: :ruby, count: 20, coolest: 220, hottest: 230 }

  // Each swell takes one batch, at ten pops a second. Steel needs 4 s to get from one to the other.
  (rest, swell) = (List.filled(28, Percent(0)), List.filled(8, Percent(25)))
  tab = open_with([
    Pan { batches: [cool, hot], sketch: Curve { heights: (rest + swell).repeat(2) } },
  ])
  expect text_of(tab, ".verdict") == follows
  expect text_of(tab, ".summary").ends_with("all pop")
}

// A clump of kernels that share a temperature, with some batches of hotter ones.
// The sketch is level from 10 s to 28 s.
fn clumped_pan(clump: KernelCount, other_batches: Int, height: Percent) -> Pan {
  others = Corn.all[1..(1 + other_batches)].map(corn => Batch {
    corn,
    count: 500,
    coolest: 180,
    hottest: 220,
  })

  Pan {
    batches: [Batch { corn: :gold, count: clump, coolest: 150, hottest: 150 }] + others,
    sketch: Curve { heights: List.filled(40, Percent(0)) + List.filled(72, height) },
  }
}

test "a clump that pops far too early isn't said to follow, however full the pan is" {
  tab = open_with([clumped_pan(80, 3, 16)], seconds: 30)
  expect text_of(tab, ".summary").starts_with("First pop 10.1 s · peak 80/s · last 10.1 s")
  expect count_dots(tab, ".pops[stroke='{Corn.gold.color}']") == 80
  expect text_of(tab, ".verdict") == bunches
}

test "a pan may be ahead by five pops and a second's worth, and no more" {
  // At 10.25 s, two pops are due, at ten a second.
  (clump, verdict) = each((17, follows), (18, bunches))
  tab = open_with([clumped_pan(clump, 1, 25)], seconds: 30)
  expect text_of(tab, ".verdict") == verdict
}

test "the three sketches in the examples are followed" {
  tab = open_tab("/")
  expect text_of(tab, ".verdict") == follows
  open_example(tab, "Rain on a tin roof")
  expect text_of(tab, ".verdict") == "{follows} | {follows}"
}

// Small enough that a clump is often near what's allowed.
type Clump = Int where 1 <= it <= 40
type Height = Int where 5 <= it <= 45

// Whether the pops keep to the sketch, going by their times alone.
fn keeps_to(sketch: Curve, pop_times: [Int], held: Int) -> Bool {
  // These count in ten-thousandths of a pop.
  var asked = 0
  for quarter in 0..80 {
    a_second = 160 * sketch.at(quarter) * sketch.at(quarter)
    asked += a_second / 4
    ahead = pop_times.count(ms => ms / 250 <= quarter) - asked / 10_000
    if ahead < 0 or (ahead > 5 and 20 * ahead > held) { return false }
    if pop_times.any(ms => ms / 250 == quarter) and 10_000 * (ahead - 5) > a_second { return false }
  }

  true
}

test "the page says that a flame follows exactly when its pops keep to the sketch" (
  clump: Clump,
  first_height: Height,
  later_height: Height,
  is_full: Bool,
) {
  set_time_limit(120s)
  var pan = clumped_pan(clump, if is_full { 2 } else { 1 }, later_height)
  sketch = Curve {
    heights: List.filled(40, Percent(0)) + [first_height] + List.filled(39, Percent(later_height)),
  }

  pan.sketch = sketch
  is_kept_to = keeps_to(sketch, forecast(:a, pan, 80).pop_times(), pan.kernel_count())
  expect (text_of(open_with([pan]), ".verdict") == follows) == is_kept_to
}
