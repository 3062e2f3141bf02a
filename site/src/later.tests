// Batches that go in later, over a drawn flame.
import json
import test_tabs { BrowserTab, css, open_tab, wait }
import ./ear { Ear, heard, heard_pops, open_timed }
import ./helpers {
  choose_earlier, count_dots, counts, draw_line, earlier_pieces, open_example, open_file, open_with,
  path_of, save_file, save_recording, text_of,
}
import ./rules/batch { Batch, Corn }
import ./rules/curve { Curve, Percent }
import ./rules/pan { Pan }
import ./rules/piece { Piece }
import ./rules/sample_pans { full_flame_for }
import ./state/output { Output }

with test_tabs, Output = Ear {}

const gold = Batch { corn: :gold, count: 30, coolest: 150, hottest: 150 }
const ruby = Batch { ..gold, corn: :ruby, count: 12, goes_in: 40 }

// The flame is full until 5 s, out until 10 s, and then full to the end.
const twice_lit = Pan {
  metal: :copper,
  flame: Curve {
    heights: List.filled_by(80, step => Percent(if 20 <= step < 40 { 0 } else { 100 })),
  },
  batches: [gold, ruby],
}

// Opens the piece with Ruby's recipe showing.
fn open_piece() -> BrowserTab {
  tab = open_timed([twice_lit])
  tab.click("Ruby")
  tab
}

fn set_time(tab: BrowserTab, seconds: Str) { tab.type("Goes in at", seconds) }

fn ruby_dots(tab: BrowserTab) -> Text { path_of(tab, ".pops[stroke='{Corn.ruby.color}']") }

test "a batch is heard when the pan is first hot enough, from its time on" {
  (time, ms) = each(("10", 11_184), ("15", 15_000), ("7", 11_184), ("0.5", 1634))
  tab = open_piece()
  set_time(tab, time)
  tab.click("Play")
  wait(19s)
  expect heard() == if ms == 1634 { "42 at 1634" } else { "30 at 1634, 12 at {ms}" }
}

// The millisecond in which a recording of this pan first makes a sound.
fn first_sound(pan: Pan) -> Int? {
  byte = try save_recording(open_with([pan]))[44..].find_where(it => it != 0)
  (byte / 4 * 1000 + 22_050) / 44_100
}

test "a recording has each batch at its own time" {
  (batches, ms) = each((twice_lit.batches, 1634), (twice_lit.batches[1..].list(), 11_184))
  expect first_sound(Pan { ..twice_lit, batches }) == ms
}

test "a batch's time lasts through a reload, and through a file" {
  tab = open_piece()
  set_time(tab, "7.5")
  dots = ruby_dots(tab)
  tab.reload()

  friend = open_tab("/", browser: "friend")
  open_file(friend, "gift.json", save_file(tab))
  for opened in [tab, friend] {
    opened.click("Ruby")
    expect opened.value("Goes in at") == "7.5" and ruby_dots(opened) == dots
  }
}

test "a file is refused if a batch's time isn't one that the slider could give" {
  (step, is_read) = each((0, true), (358, true), (-2, false), (3, false), (360, false))
  text = `{"seconds":10,"pans":[["a",{"batches":[{"corn":"gold","goes_in":` + "{step}" + `}]}]]}`
  expect (json.try_decode<Piece>(text) is not none) == is_read
}

test "two pieces that differ only in a batch's time are both listed as earlier pieces" {
  tab = open_piece()
  set_time(tab, "7")
  open_example(tab, "Matinee")
  choose_earlier(tab, 0)
  tab.click("Ruby")
  expect tab.value("Goes in at") == "7"
  set_time(tab, "7.5")
  open_example(tab, "Matinee")
  expect earlier_pieces(tab).size == 2
}

test "a slide goes as far as half a second before the end, and is one step to undo" {
  tab = open_piece()
  tab.point_at("Goes in at", 20.0, 10.0)
  tab.pointer_down()
  tab.point_at("Goes in at", 60.0, 10.0)
  tab.point_at("Goes in at", 280.0, 10.0)
  expect ruby_dots(tab).starts_with("M19500 ")
  tab.pointer_up()
  tab.click("Undo")
  expect tab.value("Goes in at") == "10" and tab.is_disabled("Undo")
}

test "a new batch goes in at the start, whatever the last one does" {
  tab = open_piece()
  tab.click("Pour a batch")
  expect tab.value("Goes in at") == "0"
}

test "a batch keeps its time while the piece is too short for it" {
  tab = open_piece()

  // Asking for layout moves the test to Chromium, whose slider can't hold a value past its end.
  expect tab.bounding_box("Goes in at").width > 0.0
  tab.type("Length", "10 s")
  expect ruby_dots(tab) == "" and tab.value("Goes in at") == "9.5"
  expect text_of(tab, ".measure b") == "12 | 150–150 °C | 10.0 s | 4–5"
  tab.type("Length", "20 s")
  expect ruby_dots(tab).starts_with("M11184 ") and tab.value("Goes in at") == "10"
}

fn tally(tab: BrowserTab) -> Text { "{counts(tab)} | {text_of(tab, ".to-come")}" }

test "a batch is to come, and isn't drawn in the pan, until the playhead gets to its time" {
  (ms, expected, raw) = each(
    (9900, "30 | 0 | 30 | 12 to come", 0),
    (10_000, "30 | 12 | 42 | ", 12),
    (12_000, "42 | 0 | 42 | ", 0),
  )

  tab = open_piece()
  tab.type("Playhead", "{ms}")
  expect tally(tab) == expected
  expect count_dots(tab, ".raw[stroke='{Corn.ruby.color}']") == raw
}

test "a batch whose time is changed during play pops at most once in a pass" {
  tab = open_piece()
  tab.click("Play")
  wait(13s)
  set_time(tab, "15")
  expect tally(tab) == "42 | 0 | 42 | "
  expect count_dots(tab, ".hulls[stroke='{Corn.ruby.color}']") == 12

  // That's 9 s into the third pass.
  wait(36s)
  expect tally(tab) == "30 | 0 | 30 | 12 to come"
  set_time(tab, "0")
  expect counts(tab) == "30 | 12 | 42" and text_of(tab, ".to-come") == ""
  wait(13s)
  expect heard() == "30 at 1634, 12 at 11184, 30 at 21634, 12 at 35000, 30 at 41634, 42 at 61634"
}

test "a batch whose time is the very end is still to come there" {
  tab = open_piece()
  tab.type("Length", "10 s")
  tab.type("Playhead", "10000")
  expect tally(tab) == "30 | 0 | 30 | 12 to come"
}

type HalfSeconds = Int where 0 <= it < 40
type Times = List<HalfSeconds> where it.size == 8

// Going by the flame, the pan is hot enough from 1,634 ms until after 6.5 s, and from 11,184 ms on.
fn pop_time(goes_in_ms: Int) -> Int {
  if goes_in_ms <= 6500 { max(goes_in_ms, 1634) } else { max(goes_in_ms, 11_184) }
}

test "whatever times a batch is given during play, it's counted and heard as a plain model says" (
  times: Times,
) {
  set_time_limit(120s)
  tab = open_piece()
  tab.set_frame_rate(5)
  tab.click("Play")

  var clock = 0, has_popped = false, expected = Map<Int, Int>()
  for half_seconds in times {
    set_time(tab, "{half_seconds / 2}.{half_seconds % 2 * 5}")
    wait(3200ms)
    for _ in 0..3200 {
      playhead = clock % 20_000
      if playhead == 0 { has_popped = false }
      if playhead == 1634 { expected[clock] = 30 }
      if playhead == pop_time(half_seconds * 500) and not has_popped {
        has_popped = true
        expected.get_or_insert(clock, 0) += 12
      }

      clock += 1
    }

    expect tally(tab)
      == if has_popped {
        "42 | 0 | 42 | "
      } else if clock % 20_000 >= half_seconds * 500 {
        "30 | 12 | 42 | "
      } else {
        "30 | 0 | 30 | 12 to come"
      }
  }

  expect heard_pops() == expected.map((ms, pops) => (ms, pops))
}

test "a burst is reported, and a batch that goes into a cool enough pan isn't" {
  tab = open_piece()
  expect text_of(tab, ".entry-notice") == ""
  set_time(tab, "15")
  expect text_of(tab, ".entry-notice") == "Ruby goes into a hot pan at 15.0 s, and 12 pop at once."
  set_time(tab, "7")
  expect text_of(tab, ".entry-notice") == ""
}

test "each burst is reported in its turn, with just the kernels that the pan is hot enough for" {
  // The pan is at 166° at 6.5 s, which is too cool for all but one of these ten.
  spread = Batch { ..ruby, count: 10, coolest: 135, hottest: 260, goes_in: 26 }
  expect spread.kernels().count(kernel => kernel.pops_at <= 166_000) == 1
  tab = open_with([Pan { ..twice_lit, batches: [Batch { ..gold, goes_in: 60 }, spread] }])
  expect tab.texts(css(".entry-notice")) == [
    "Ruby goes into a hot pan at 6.5 s, and 1 pops at once.",
    "Gold goes into a hot pan at 15.0 s, and 30 pop at once.",
  ]
}

test "a pan with no pops says how hot it gets once its kernels are in" {
  tab = open_piece()
  tab.click("Gold")
  tab.click("Tip out batch")
  draw_line(tab, "Pan A flame", 10.1, 19.9, 0.4)
  set_time(tab, "6.5")
  expect text_of(tab, ".summary") == "First pop 6.5 s · peak 12/s · last 6.5 s · all pop"
  expect ruby_dots(tab).starts_with("M6500 ")
  expect text_of(tab, ".entry-notice") == "Ruby goes into a hot pan at 6.5 s, and 12 pop at once."
  set_time(tab, "7")
  expect text_of(tab, ".summary")
    == "No pops yet. The pan reaches 143 °C once Ruby is in, and its first kernel needs 150 °C."
}

test "a pan with no pops speaks of the batch that comes nearest, which may not be the coolest" {
  flame = full_flame_for(7)
  tab = open_with([
    Pan { metal: :copper, flame, batches: [Batch { ..gold, coolest: 160, hottest: 160 }, ruby] },
  ])
  expect text_of(tab, ".summary")
    == "No pops yet. The pan reaches 156 °C, and its first kernel needs 160 °C."
}

test "a batch that never goes in is said not to, and isn't left unpopped" {
  tab = open_piece()
  tab.type("Length", "10 s")
  never_in = "Ruby never goes in, since the piece is over by 10.0 s."
  expect text_of(tab, ".entry-notice") == never_in
  expect text_of(tab, ".summary") == "First pop 1.6 s · peak 30/s · last 1.6 s · all pop"
  expect tab.count(css(".entry-marker")) == 0 and tab.count(css(".band")) == 1

  tab.click("Gold")
  tab.click("Tip out batch")
  expect text_of(tab, ".summary") == "No pops, since no batch goes in before the end."
  draw_line(tab, "Pan A cloud", 1.1, 2.9, 25.0)
  expect text_of(tab, ".entry-notice") == never_in
}

test "a later batch has a marker in its color, where its band begins" {
  tab = open_piece()
  set_time(tab, "15")
  band = css(".band[fill='{Corn.ruby.color}']")
  expect tab.attribute(band, "x") == "15000" and tab.attribute(band, "width") == "5000"
  expect text_of(tab, ".entry-marker") == "Ruby 15.0 s"
  expect (tab.bounding_box(css(".entry-marker")).x - tab.bounding_box(band).x).abs() < 1.0
  expect tab.attribute(css(".entry-marker"), "style")?.contains("rgb(255, 125, 138)") == true
  set_time(tab, "0")
  expect tab.count(css(".entry-marker")) == 0 and tab.attribute(band, "width") == "20000"
}
