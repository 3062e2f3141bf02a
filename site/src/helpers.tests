// What the page tests share.
import json
import test_tabs { BrowserTab, becomes_true, css, open_blank_tab, wait }
import ./rules/batch { Corn }
import ./rules/examples { stove }
import ./rules/heat { Metal }
import ./rules/pan { Pan }
import ./rules/piece { Piece, Seconds }

pub const follows = "This proposed flame follows the dashed sketch."

// Opens the page in a browser that has kept these texts, each under its key.
pub fn open_page(kept: [(Text, Text)] = [], has_touch: Bool = false) -> BrowserTab {
  tab = open_blank_tab()
  if has_touch { tab.add_touch_screen() }
  for (key, text) in kept { tab.store(:local, key, text) }
  tab.visit("/")
  tab
}

// Opens the page on a kept piece that has these pans.
pub fn open_with(pans: [Pan], seconds: Seconds = 20, has_touch: Bool = false) -> BrowserTab {
  open_page(kept: [("piece", json.encode(stove(seconds, pans)))], has_touch: has_touch)
}

pub fn kept_piece(tab: BrowserTab) -> Piece? {
  json.try_decode<Piece>(try tab.stored(:local, "piece"))
}

pub fn text_of(tab: BrowserTab, selector: Str) -> Text { tab.texts(css(selector)).join(" | ") }

// The numbers popped, unpopped and poured, for each pan in turn.
pub fn counts(tab: BrowserTab) -> Text { text_of(tab, ".tally b") }

// The pan in the side panel, its batches, and the one that's showing.
pub fn panel(tab: BrowserTab) -> Text {
  shown = text_of(tab, "[role=tab][aria-selected=true]")
  "{text_of(tab, "aside h2")}: {text_of(tab, "[role=tab]")}, showing {shown}"
}

pub fn path_of(tab: BrowserTab, selector: Str) -> Text {
  tab.attribute(css(selector), "d") else panic("{selector} isn't a path")
}

pub fn count_dots(tab: BrowserTab, selector: Str) -> Int {
  path_of(tab, selector).bytes.count(byte => byte == 'M')
}

// How many of a batch's dots are flashing, while the piece plays.
pub fn count_flashes(tab: BrowserTab, corn: Corn) -> Int {
  count_dots(tab, ".pops[stroke='{corn.color}'] + .flash")
}

// Presses in a lane at one second and moves to another, without letting go.
pub fn begin_line(tab: BrowserTab, lane: Str, from: F64, to: F64, height: F64) {
  tab.point_at(lane, from * 1000.0, 100.0 - height)
  tab.pointer_down()
  tab.point_at(lane, to * 1000.0, 100.0 - height)
}

pub fn draw_line(tab: BrowserTab, lane: Str, from: F64, to: F64, height: F64) {
  begin_line(tab, lane, from, to, height)
  tab.pointer_up()
}

table metal_option(metal: Metal) -> Str {
  :copper => "Copper, quick to heat and cool"
  :steel  => "Steel, steady to heat and cool"
  :iron   => "Cast iron, slow to heat and cool"
}

pub fn set_metal(tab: BrowserTab, metal: Metal) { tab.type("Metal", metal_option(metal)) }

pub fn open_file(tab: BrowserTab, name: Str, contents: [u8]) {
  tab.add_file(name, "application/json", contents)
  tab.type("Open", name)
  wait(100ms)
}

pub fn save_file(tab: BrowserTab) -> List<u8> { download(tab, "The piece, to open again") }

pub fn save_recording(tab: BrowserTab) -> List<u8> { download(tab, "The sound, as a WAV file") }

fn download(tab: BrowserTab, choice: Str) -> List<u8> {
  tab.click("Save")
  tab.click(choice)
  expect becomes_true(10s, () => tab.downloads().size == 1)
  tab.downloads()[0].body
}

pub fn open_example(tab: BrowserTab, title: Str) {
  tab.click("Examples")
  tab.click(title)
}

// What each entry under "Earlier pieces" says, from the top.
pub fn earlier_pieces(tab: BrowserTab) -> List<Text> {
  tab.click("Earlier pieces")
  entries = tab.texts(css(".earlier-piece"))
  tab.press("escape")
  entries
}

// `place` counts from 0 at the top.
pub fn choose_earlier(tab: BrowserTab, place: Int) {
  tab.click("Earlier pieces")
  tab.click(css(".earlier-piece:nth-of-type({place + 1})"))
}

// Moves the batch that the side panel is showing.
pub fn move_batch(tab: BrowserTab, pan: Str) {
  tab.click("Move to")
  tab.click(css("[role=menuitem]", text: pan))
}
