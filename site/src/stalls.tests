// What's heard after the sound has stood still. Here the page goes on meanwhile, so it's the
// scripts that stall them both.
import test_tabs { BrowserTab, wait }
import ./ear { Ear, heard, open_timed }
import ./helpers { counts, set_metal }
import ./rules/batch { Batch }
import ./rules/pan { Pan }
import ./rules/sample_pans { full_flame_for, hot_pan }
import ./state/output { Output }

with test_tabs, Output = Ear {}

const gold = Batch { corn: :gold, count: 30, coolest: 150, hottest: 150, goes_in: 20 }

// Gold bursts at 5 s, and Ruby at 14 s.
const late_bursts = hot_pan([gold, Batch { ..gold, corn: :ruby, goes_in: 56 }])

fn play(is_looping: Bool = false, pan: Pan = late_bursts) -> BrowserTab {
  tab = open_timed([pan])
  if not is_looping { tab.click("Loop") }
  tab.click("Play")
  tab
}

test "the pops that a stall skips are counted but not heard, and the piece plays on" {
  tab = play()
  wait(8s)
  expect tab.is_visible("Pause") and counts(tab) == "30 | 0 | 30"
  wait(13s)
  expect heard(stalls: [2000, 8000]) == "30 at 14000" and counts(tab) == "60 | 0 | 60"
}

test "the pops that a stall skips are heard in the next pass" {
  _ = play(is_looping: true)
  wait(35s)
  expect heard(stalls: [2000, 8000]) == "30 at 14000, 30 at 25000, 30 at 34000"
}

test "a pop that's missed at a pause is heard once if it's a tenth of a second behind, but no more" {
  (paused_at, expected) = each((5100, "30 at 5100, 30 at 15000"), (5101, "30 at 15000"))
  tab = play()
  wait(Duration.from_ms(paused_at))
  tab.click("Pause")
  expect counts(tab) == "30 | 0 | 30"
  wait(1s)
  tab.click("Play")
  wait(10s)
  expect heard(stalls: [4000, paused_at]) == expected
}

test "a pop that a stall has skipped isn't heard if an edit moves it later in the pass" {
  tab = play()
  wait(5500ms)

  // In iron, Gold would pop at 5,609 ms.
  set_metal(tab, :iron)
  wait(15s)
  expect heard(stalls: [2000, 5500]) == "30 at 14000"
}

test "a stall through the end of a pass loses only the pops that are before its last tenth" {
  // Gold pops at about 19.8 s, and Ruby at 19,999 ms.
  pan = Pan {
    metal: :copper,
    flame: full_flame_for(6, after: 74),
    batches: [
      Batch { corn: :gold, count: 30, coolest: 130, hottest: 130 },
      Batch { corn: :ruby, count: 12, coolest: 142, hottest: 142 },
    ],
  }

  _ = play(is_looping: each(false, true), pan: pan)
  wait(21s)
  expect heard(stalls: [2000, 20_000]) == "12 at 20000"
}

test "a synthesizer that was too busy to be told catches up to the playhead, even in a hidden tab" {
  tab = play()

  // With no frames, the page then last reads its clock at 5,050 ms, when Gold is only just behind.
  wait(50ms)
  tab.click("Pause")
  tab.click("Play")
  if each(false, true) { tab.hide() }
  wait(1950ms)
  Output.busy_until = 5500
  for _ in 0..26 { wait(500ms) }
  expect heard(stalls: [2000, 5500]) == "30 at 14000"
}
