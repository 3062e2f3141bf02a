import test_tabs { css, open_tab, wait }
import ./helpers { count_dots, open_page, open_with, path_of, text_of }
import ./rules/batch { Batch }
import ./rules/pan { Pan }
import ./rules/sample_pans { full_flame_for }

with test_tabs

test "the page opens on a piece with three pans, and a dot for each pop" {
  tab = open_tab("/")
  expect text_of(tab, ".track h2") == "Pan A | Pan B | Pan C"
  expect text_of(tab, "#pan-c .summary").ends_with("all pop")
  expect count_dots(tab, "#pan-c .pops") == 110
}

fn dot_depth(path: Str) -> F64 {
  path.cut(' ').1?.strip_suffix("h1")?.to_float() else panic("{path} isn't one dot")
}

test "the lanes show the pan's heat, and each pop at its time and its pitch" {
  low = Batch { corn: :gold, count: 1, coolest: 150, hottest: 150, low_octave: 2, high_octave: 2 }
  high = Batch { ..low, corn: :ruby, low_octave: 6, high_octave: 6 }
  flame = full_flame_for(7)
  tab = open_with([Pan { metal: :copper, flame, batches: [low, high] }])

  // The pan closes a twelfth of its gap in each step, and passes 150° at 1,634 ms.
  expect path_of(tab, ".temperature").starts_with("M0 100.0L250 91.7L500 84.0")
  low_dot = path_of(tab, ".pops[stroke='{low.corn.color}']")
  high_dot = path_of(tab, ".pops[stroke='{high.corn.color}']")
  expect low_dot.starts_with("M1634 ") and high_dot.starts_with("M1634 ")
  expect dot_depth(low_dot) > 80.0 and dot_depth(high_dot) < 20.0
}

test "putting out a flame clears its sketch too, and the lanes say what to do" {
  tab = open_tab("/")
  tab.click("Put out Pan B")
  expect count_dots(tab, "#pan-b .pops") == 0
  expect text_of(tab, ".prompt") == "Sketch a swell here | Draw a flame here"
}

test "the keys are listed, and do what the list says" {
  tab = open_tab("/")
  tab.click("Keyboard shortcuts")
  expect tab.has_text(css("dialog"), "Back to the start")
  tab.press("escape")
  tab.type("Playhead", "9000")
  tab.press("r")
  tab.press("l")
  expect tab.value("Playhead") == "0" and tab.attribute("Loop", "aria-pressed") == "false"
}

test "the page fits a phone, where a pan's button scrolls to its kernels" {
  tab = open_tab("/")
  tab.resize(360, 740)
  expect not tab.overflows_horizontally(css("html"))
  tab.click("Set up Pan A")
  wait(1s)
  expect tab.bounding_box("Kernels").y < 740.0
}

test "the toolbar stays on one row while the side panel is beside the stove" {
  tab = open_tab("/")
  tab.resize(each(1001, 1121), 740)
  expect tab.bounding_box(css(".top")).height <= 52.0
}

test "on a phone, Save shares a row with the other tools" {
  set_time_limit(120s)
  tab = open_page(has_touch: each(false, true))
  width = each(320, 360, 390, 430, 541)
  tab.resize(width, 740)
  expect tab.bounding_box("Save").y == tab.bounding_box("Undo").y
  expect not tab.overflows_horizontally(css(".tools"))
  if width >= 360 { expect not tab.overflows_horizontally(css("html")) }
}

test "random use doesn't break it" {
  set_time_limit(120s)
  tab = open_tab("/")
  tab.set_frame_rate(4)
  tab.run_random_steps(50)
}
