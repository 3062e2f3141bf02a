import test_tabs { BrowserTab, css, open_tab, wait }
import ./helpers { begin_line, draw_line, open_example, path_of, text_of }

with test_tabs

fn flame(tab: BrowserTab) -> Text { path_of(tab, "#pan-a .fire-edge") }

test "a stroke draws the flame under the pointer, and is one step to undo" {
  tab = open_tab("/")
  before = flame(tab)
  begin_line(tab, "Pan A flame", 26.1, 26.4, 50.0)
  tab.point_at("Pan A flame", 26_600.0, 50.0)
  tab.pointer_up()
  after = flame(tab)
  expect after.contains("L25875 100.0L26125 50.0L26375 50.0L26625 50.0L26875 100.0")
  tab.click("Undo")
  expect flame(tab) == before and tab.is_disabled("Undo")
  tab.press("ctrl+shift+z")
  expect flame(tab) == after and tab.is_disabled("Redo")
}

test "a full flame under the cold pan pops every kernel, as README.md shows" {
  tab = open_tab("/")
  open_example(tab, "One cold pan")
  tab.point_at("Pan A flame", 5000.0, 50.0)
  tab.pointer_down()
  for ms in [-500.0, 30_500.0] { tab.point_at("Pan A flame", ms, -20.0) }
  tab.pointer_up()
  expect text_of(tab, ".summary") == "First pop 3.3 s · peak 179/s · last 6.3 s · all pop"
}

test "a stroke that leaves the lane stays within the burner's range" {
  tab = open_tab("/")
  begin_line(tab, "Pan A flame", 26.1, 27.1, 50.0)
  tab.point_at("Pan A flame", 31_000.0, -60.0)
  tab.pointer_up()
  expect flame(tab).ends_with("L29875 0.0")
}

test "drawing in one pan moves its pops, and none in the others" {
  tab = open_tab("/")
  (second, third) = (path_of(tab, "#pan-b .pops"), path_of(tab, "#pan-c .pops"))
  own = path_of(tab, "#pan-a .density")
  draw_line(tab, "Pan A flame", 1.0, 9.0, 90.0)
  expect path_of(tab, "#pan-a .density") != own
  expect path_of(tab, "#pan-b .pops") == second and path_of(tab, "#pan-c .pops") == third
}

test "a click or a hover draws nothing" {
  tab = open_tab("/")
  before = flame(tab)
  tab.click("Pan A flame")
  tab.point_at("Pan A flame", 2000.0, 10.0)
  expect flame(tab) == before and tab.is_disabled("Undo")
}

test "Escape or Undo in the middle of a stroke takes it back and ends it" {
  tab = open_tab("/")
  before = flame(tab)
  begin_line(tab, "Pan A flame", 1.0, 9.0, 90.0)
  expect flame(tab) != before
  tab.press(each("escape", "ctrl+z"))
  tab.point_at("Pan A flame", 20_000.0, 10.0)
  tab.pointer_up()
  expect flame(tab) == before and tab.is_disabled("Undo")
}

test "an interrupted touch leaves no half of a stroke" {
  tab = open_tab("/")
  before = flame(tab)
  tab.finger_down("Pan A flame", 2000.0, 10.0)
  tab.finger_move("Pan A flame", 9000.0, 10.0)
  expect flame(tab) != before
  tab.cancel_touch()
  expect flame(tab) == before
}

test "the keyboard's pen draws only while Shift is held" {
  tab = open_tab("/")
  tab.press_in("Pan A flame", "up")
  expect tab.is_disabled("Undo")
  tab.press("shift+right")
  expect flame(tab).starts_with("M125 45.0L375 45.0L625 45.0L875 45.0L1125 45.0L1375 37.0")
}

test "a stroke is kept after a reload, and so is undoing one" {
  tab = open_tab("/")
  draw_line(tab, "Pan A flame", 1.0, 9.0, 90.0)
  drawn = flame(tab)
  draw_line(tab, "Pan A flame", 1.0, 9.0, 20.0)
  tab.click("Undo")
  tab.reload()
  expect flame(tab) == drawn
}

test "redoing a stroke is kept after a reload" {
  tab = open_tab("/")
  tab.press_in("Pan A flame", "shift+right")
  tab.click("Undo")
  tab.click("Redo")
  tab.reload()
  expect flame(tab).starts_with("M125 50.0")
}

test "another tab's edit ends a stroke, and Escape doesn't take that edit back" {
  (first, second) = (open_tab("/"), open_tab("/"))
  before = flame(first)
  begin_line(first, "Pan A flame", 1.0, 9.0, 90.0)
  second.press_in("Pan C flame", "shift+right")
  first.press("escape")
  first.pointer_up()
  expect flame(first) == before and path_of(first, "#pan-c .fire-edge").starts_with("M125 50.0")
}

test "two tabs share the piece, and one can't undo over the other's work" {
  (first, second) = (open_tab("/"), open_tab("/"))
  first.press_in("Pan A flame", "shift+right")
  second.press_in("Pan C flame", "shift+right")
  expect flame(second).starts_with("M125 50.0")
  expect path_of(first, "#pan-c .fire-edge").starts_with("M125 50.0")
  expect first.is_disabled("Undo")
}

test "a lane stays under the pointer when a stroke removes the words below it" {
  tab = open_tab("/")
  tab.scroll_by(css("#pan-a"), 0.0, 2000.0)
  wait(500ms)
  before = tab.bounding_box("Pan B flame")
  begin_line(tab, "Pan B flame", 1.0, 9.0, 50.0)
  wait(100ms)
  expect tab.bounding_box("Pan B flame") == before
}

test "a second finger doesn't pull the first one's stroke about" {
  tab = open_tab("/")
  tab.finger_down("Pan A flame", 2000.0, 10.0)
  tab.finger_move("Pan A flame", 9000.0, 10.0)
  drawn = flame(tab)
  tab.finger_down("Pan A flame", 20_000.0, 80.0, finger: 2)
  tab.finger_move("Pan A flame", 25_000.0, 80.0, finger: 2)
  tab.finger_up(finger: 2)
  tab.finger_up()
  expect flame(tab) == drawn
}
