// What the page tests share.
import json
import test_tabs { BrowserTab, css, open_blank_tab }
import ./rules/batch { Corn }
import ./rules/examples { stove }
import ./rules/pan { Pan }
import ./rules/piece { Seconds }

// Opens the page on a kept piece that has these pans.
pub fn open_with(pans: [Pan], seconds: Seconds = 20) -> BrowserTab {
  tab = open_blank_tab()
  tab.store(:local, "piece", json.encode(stove(seconds, pans)))
  tab.visit("/")
  tab
}

pub fn text_of(tab: BrowserTab, selector: Str) -> Text { tab.texts(css(selector)).join(" | ") }

// The numbers popped, unpopped and poured, for each pan in turn.
pub fn counts(tab: BrowserTab) -> Text { text_of(tab, ".tally b") }

pub fn path_of(tab: BrowserTab, selector: Str) -> Text {
  tab.attribute(css(selector), "d") else panic("{selector} isn't a path")
}

pub fn count_dots(tab: BrowserTab, selector: Str) -> Int {
  path_of(tab, selector).bytes.count(byte => byte == 'M')
}

// How many of a batch's dots are flashing, while the piece plays.
pub fn count_flashes(tab: BrowserTab, corn: Corn) -> Int {
  count_dots(tab, ".pops[stroke='{corn.color}'] + .flash")
}

// Presses in a lane at one second and moves to another, without letting go.
pub fn begin_line(tab: BrowserTab, lane: Str, from: F64, to: F64, height: F64) {
  tab.point_at(lane, from * 1000.0, 100.0 - height)
  tab.pointer_down()
  tab.point_at(lane, to * 1000.0, 100.0 - height)
}

pub fn draw_line(tab: BrowserTab, lane: Str, from: F64, to: F64, height: F64) {
  begin_line(tab, lane, from, to, height)
  tab.pointer_up()
}

pub fn open_example(tab: BrowserTab, title: Str) {
  tab.click("Examples")
  tab.click(title)
}

// What each entry under "Earlier pieces" says, from the top.
pub fn earlier_pieces(tab: BrowserTab) -> List<Text> {
  tab.click("Earlier pieces")
  entries = tab.texts(css(".earlier-piece"))
  tab.press("escape")
  entries
}

// `place` counts from 0 at the top.
pub fn choose_earlier(tab: BrowserTab, place: Int) {
  tab.click("Earlier pieces")
  tab.click(css(".earlier-piece:nth-of-type({place + 1})"))
}

// Moves the batch that the side panel is showing.
pub fn move_batch(tab: BrowserTab, pan: Str) {
  tab.click("Move to")
  tab.click(css("[role=menuitem]", text: pan))
}
