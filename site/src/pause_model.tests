// Compares what's heard and counted after an edit during a pause with a plain model. The edit may
// change any of the four pans at once, and the length too.
import json
import test_tabs { BrowserTab, wait }
import ./ear { Ear, heard_pops, open_timed }
import ./helpers { counts }
import ./rules/batch { Batch }
import ./rules/examples { stove }
import ./rules/pan { Pan }
import ./rules/piece { Seconds }
import ./rules/sample_pans { full_flame_for }
import ./state/output { Output }

with test_tabs, Output = Ear {}

// Over a full flame, copper reaches 150° before the pause, and iron after it.
const copper_ms = 1634
const pause_ms = 3000
const iron_ms = 5609

data Setup { is_iron: Bool, is_muted: Bool }

// A pan plays as `first`, is changed to `second` just before the pause, and to `third` during it.
data Story { first: Setup, second: Setup, third: Setup }

type Stories = List<Story> where it.size == 4

// Each pan has twice as many kernels as the last, so a total shows which pans were heard.
fn kernels_at(place: Int) -> Int { 1 << place }

fn pans_of(setups: [Setup]) -> List<Pan> {
  List.filled_by(setups.size, place => Pan {
    metal: if setups[place].is_iron { :iron } else { :copper },
    is_muted: setups[place].is_muted,
    flame: full_flame_for(40),
    batches: [Batch { corn: :gold, count: kernels_at(place), coolest: 150, hottest: 150 }],
  })
}

// Another tab's edit can change any number of things in one step.
fn change_to(tab: BrowserTab, seconds: Seconds, setups: [Setup]) {
  tab.store(:local, "piece", json.encode(stove(seconds, pans_of(setups))))
}

// Whether the pan's kernels count as popped once the edit during the pause has been made.
fn Story.has_popped(self, changes_length: Bool) -> Bool {
  begins_new_pass = changes_length or @third != @second
  if begins_new_pass { not @third.is_iron } else { not @first.is_iron }
}

fn kernels_where(stories: [Story], is_included: fn(Story) -> Bool) -> Int {
  var total = 0
  for place, story in stories {
    if is_included(story) { total += kernels_at(place) }
  }

  total
}

fn counts_where(stories: [Story], is_popped: fn(Story) -> Bool) -> Text {
  List
    .filled_by(stories.size, place => {
      poured = kernels_at(place)
      popped = if is_popped(stories[place]) { poured } else { 0 }
      "{popped} | {poured - popped} | {poured}"
    })
    .join(" | ")
}

test "what's heard is what's counted, whatever is edited during a pause" (
  stories: Stories,
  changes_length: Bool,
) {
  set_time_limit(120s)
  tab = open_timed(pans_of(stories.map(it => it.first)), frame_rate: 1)
  tab.click("Play")
  wait(Duration.from_ms(pause_ms))
  change_to(tab, 20, stories.map(it => it.second))
  tab.click("Pause")
  change_to(tab, if changes_length { 30 } else { 20 }, stories.map(it => it.third))
  expect counts(tab) == counts_where(stories, it => it.has_popped(changes_length))

  tab.click("Play")
  wait(3s)
  expect counts(tab)
    == counts_where(stories, it => it.has_popped(changes_length) or it.third.is_iron)

  before = kernels_where(stories, it => not it.first.is_iron and not it.first.is_muted)
  after = kernels_where(stories, it => {
    not it.has_popped(changes_length) and it.third.is_iron and not it.third.is_muted
  })

  expect heard_pops() == [(copper_ms, before), (iron_ms, after)].filter(((_, pops)) => pops > 0)
}
