// What's heard while the page plays.
import test_tabs { BrowserTab, open_tab, wait }
import ./ear { Ear, heard, open_timed }
import ./helpers { counts, open_with, set_metal, text_of }
import ./rules/batch { Batch }
import ./rules/pan { Pan }
import ./rules/sample_pans { gold_then_ruby, hot_pan }
import ./state/output { Output }

with test_tabs, Output = Ear {}

const warning = "This browser wouldn't start the sound, so the piece plays silently."

fn play(pans: [Pan] = [gold_then_ruby]) -> BrowserTab {
  tab = open_timed(pans)
  tab.click("Play")
  tab
}

test "every loop is heard, even in a hidden tab" {
  tab = play()
  if each(false, true) { tab.hide() }
  wait(42s)
  expect heard() == "30 at 1634, 12 at 4183, 30 at 21634, 12 at 24183, 30 at 41634"
}

test "without the loop it's heard once, and again at the next Play" {
  tab = play()
  tab.click("Loop")
  wait(25s)
  tab.click("Play")
  wait(2s)
  expect heard() == "30 at 1634, 12 at 4183, 30 at 26634"
}

test "a pause is silent, and the sound goes on from where it stopped" {
  tab = play()
  wait(3s)
  tab.click("Pause")
  wait(5s)
  tab.click("Play")
  wait(2s)
  expect heard() == "30 at 1634, 12 at 9183"
}

test "the sound follows the playhead forward and back" {
  tab = play()
  wait(1s)
  tab.type("Playhead", "3000")
  wait(2s)
  tab.type("Playhead", "1000")
  wait(1s)
  tab.click("Back to the start")
  wait(2s)
  expect heard() == "12 at 2183, 30 at 3634, 30 at 5634"
}

test "a mute silences its own pan, for as long as it's on" {
  other = Pan { ..gold_then_ruby, metal: :steel, batches: gold_then_ruby.batches[..1] }
  tab = play([Pan { ..gold_then_ruby, is_muted: true }, other])
  wait(4s)
  tab.click("Mute Pan A")
  wait(2s)
  tab.click("Mute Pan B")
  wait(19s)
  expect heard() == "30 at 3337, 12 at 4183, 30 at 21634, 12 at 24183"
}

test "an edit moves the pops that are to come, and repeats none until the next loop" {
  tab = play()
  wait(3s)
  set_metal(tab, :iron)
  wait(23s)
  expect heard() == "30 at 1634, 12 at 14372, 30 at 25609"
}

test "kernels that an edit during a pause has unpopped are heard when they pop again" {
  tab = play()
  wait(3s)
  tab.click("Pause")
  set_metal(tab, :iron)
  expect counts(tab) == "0 | 42 | 42"
  tab.click("Play")
  wait(3s)
  expect counts(tab) == "30 | 12 | 42" and heard() == "30 at 1634, 30 at 5609"
}

test "editing one pan during a pause doesn't make another pop again" {
  tab = play([gold_then_ruby, Pan {}])
  wait(3s)
  set_metal(tab, :iron)
  tab.click("Pause")
  tab.click("Mute Pan B")
  tab.click("Play")
  wait(12s)
  expect heard() == "30 at 1634, 12 at 14372"
}

test "kernels that are poured while it plays are heard, and those that Undo brings back aren't" {
  tab = play([Pan { ..gold_then_ruby, batches: gold_then_ruby.batches[..1] }])
  wait(2s)
  set_metal(tab, :iron)
  tab.click("Tip out batch")
  tab.click("Pour a batch")
  tab.type("Highest popping temperature", "150")
  wait(4s)
  for _ in 0..3 { tab.click("Undo") }
  tab.type("Highest popping temperature", "250")
  wait(13s)
  expect heard() == "30 at 1634, 300 at 5609" and counts(tab) == "30 | 0 | 30"
}

test "an edit in another tab is heard, while the playing one is hidden" {
  tab = play()
  tab.hide()
  wait(3s)
  set_metal(open_tab("/"), :iron)
  wait(12s)
  expect heard() == "30 at 1634, 12 at 14372"
}

test "if the browser won't make sound, the page says so and plays on" {
  if each(false, true) {
    Output.wake.answer_next(:silent)
  } else {
    Output.wait_for_change.answer_next(:changed(:failed))
  }

  tab = open_with([gold_then_ruby])
  tab.click("Play")
  wait(2s)
  expect tab.is_visible(warning)
  expect counts(tab) == "30 | 12 | 42"
}

test "the playhead waits for the sound, so that a burst under it is heard"
    with Output = Ear { start_ms: 4000 } {
  burst = Batch { corn: :gold, count: 12, coolest: 150, hottest: 150, goes_in: 60 }
  tab = open_timed([hot_pan([burst])], frame_rate: 60)
  tab.type("Playhead", "15000")
  tab.click("Play")
  wait(3s)
  expect tab.value("Playhead") == "15000" and counts(tab) == "0 | 12 | 12"
  for _ in 0..3 { wait(1s) }
  expect heard() == "12 at 4000" and counts(tab) == "12 | 0 | 12" and not tab.is_visible(warning)
}

test "Pause works while it waits for the sound, whether or not that comes in time" {
  Output.start_ms = each(3000, 8000)
  tab = play()
  wait(1s)
  tab.click("Pause")
  for _ in 0..9 {
    wait(1s)
    expect tab.is_visible("Play") and tab.value("Playhead") == "0" and not tab.is_visible(warning)
  }

  tab.click("Play")
  wait(2s)
  expect heard() == "30 at 11634"
}

test "after five seconds with no sound, the page says so and plays on"
    with Output = Ear { start_ms: 60_000 } {
  tab = play()
  wait(4900ms)
  expect tab.value("Playhead") == "0" and not tab.is_visible(warning)
  wait(2100ms)
  expect tab.is_visible(warning) and counts(tab) == "30 | 12 | 42"
}

test "if the sound never starts, each Play waits five seconds and warns again"
    with Output = Ear { start_ms: 600_000 } {
  tab = play()
  for _ in 0..2 {
    wait(4900ms)
    expect text_of(tab, "[role=timer]") == "0.0 s of" and not tab.is_visible(warning)
    wait(1100ms)
    tab.click("Pause")
    expect text_of(tab, "[role=timer]") == "1.0 s of" and tab.is_visible(warning)

    // This lets the warning fade.
    wait(1m)
    tab.click("Back to the start")
    tab.click("Play")
  }
}

test "a synthesizer that's slow to start joins in at the right time, even in a hidden tab"
    with Output = Ear { start_ms: 8000 } {
  tab = play()
  if each(false, true) { tab.hide() }

  // With no frames, the port is only asked again when a wait ends.
  for _ in 0..15 { wait(1s) }
  expect heard() == "12 at 9183"
}

test "a kernel that popped before the synthesizer started isn't heard later in that pass"
    with Output = Ear { start_ms: 8000 } {
  tab = play()
  wait(7s)
  set_metal(tab, :iron)
  wait(13s)
  expect heard() == "12 at 19372"
}

test "sound that has fallen behind is back in step within a second, even in a hidden tab" {
  tab = play()
  if each(false, true) { tab.hide() }
  wait(5s)
  for lag in [1, 300, 900] { expect heard(lag: lag) == "30 at 1634, 12 at 4183" }
}

test "a jump that the synthesizer is slow to hear of loses no pop" {
  tab = play()
  wait(500ms)
  Output.busy_until = 1500
  tab.click("Shake")
  tab.type("Playhead", "4100")
  for _ in 0..4 { wait(500ms) }
  expect heard() == "12 at 1583"
}
