// What a mouse or a finger on one of a batch's sliders does to the piece.
import test_tabs { BrowserTab, open_blank_tab, wait }
import ./helpers { text_of }

with test_tabs

const matinee = "260 | 135–205 °C | 0.0 s | 4–5"

fn figures(tab: BrowserTab) -> Text { text_of(tab, ".measure b") }

fn show_sliders(tab: BrowserTab) {
  tab.click("Set up Pan A")
  wait(1s)
}

fn open_phone() -> BrowserTab {
  tab = open_blank_tab()
  tab.add_touch_screen()
  tab.visit("/")
  tab.resize(390, 740)
  show_sliders(tab)
  tab
}

// The point that's this share of the way along a slider.
fn along(tab: BrowserTab, slider: Str, share: F64) -> (F64, F64) {
  box = tab.bounding_box(slider)
  (share * box.width, box.height / 2.0)
}

test "a swipe down from the end of Kernels only scrolls" {
  tab = open_phone()
  top = tab.bounding_box("Kernels").y
  (x, y) = along(tab, "Kernels", 0.9)
  tab.finger_down("Kernels", x, y)
  tab.finger_move("Kernels", x, y + 120.0)
  tab.finger_up()
  expect tab.bounding_box("Kernels").y > top + 50.0
  expect figures(tab) == matinee and tab.value("Kernels") == "260" and tab.is_disabled("Undo")
  tab.reload()
  expect figures(tab) == matinee
}
