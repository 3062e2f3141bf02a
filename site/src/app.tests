import test_tabs { css, open_tab, wait }
import ./helpers { count_dots, text_of }

with test_tabs

test "the page opens on a piece with three pans, and a dot for each pop" {
  tab = open_tab("/")
  expect text_of(tab, ".track h2") == "Pan A | Pan B | Pan C"
  expect text_of(tab, "#pan-c .summary").ends_with("all pop")
  expect count_dots(tab, "#pan-c .pops") == 110
}

test "putting out a flame clears its sketch too, and the lanes say what to do" {
  tab = open_tab("/")
  tab.click("Put out Pan B")
  expect count_dots(tab, "#pan-b .pops") == 0
  expect text_of(tab, ".prompt") == "Sketch a swell here | Draw a flame here"
}

test "the keys are listed, and do what the list says" {
  tab = open_tab("/")
  tab.click("Keyboard shortcuts")
  expect tab.has_text(css("dialog"), "Back to the start")
  tab.press("escape")
  tab.type("Playhead", "9000")
  tab.press("r")
  tab.press("l")
  expect tab.value("Playhead") == "0" and tab.attribute("Loop", "aria-pressed") == "false"
}

test "the page fits a phone, where a pan's button scrolls to its kernels" {
  tab = open_tab("/")
  tab.resize(360, 740)
  expect not tab.overflows_horizontally(css("html"))
  tab.click("Set up Pan A")
  wait(1s)
  expect tab.bounding_box("Kernels").y < 740.0
}

test "random use doesn't break it" {
  set_time_limit(120s)
  tab = open_tab("/")
  tab.set_frame_rate(4)
  tab.run_random_steps(50)
}
