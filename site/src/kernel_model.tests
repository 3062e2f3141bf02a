// Compares the playing page with a plain model, in which each batch that's ever poured is a thing
// of its own. Time passes only in a `heat` step, which pops every raw kernel that's in the pan.
import json
import test_tabs { BrowserTab, css, open_tab, wait }
import ./ear { NoSound }
import ./helpers { counts, open_file, open_with }
import ./rules/batch { Batch }
import ./rules/examples { stove }
import ./rules/pan { Pan }
import ./state/output { Output }

with test_tabs, Output = NoSound {}

type Step = heat | pour | tip_out | swap_batch | remove_pan | swap_pan | shake | undo | redo | open

// The longest piece has time for ten heats, and the test begins with one.
type Steps = List<Step> where it.size == 9

const heat_seconds = 8
const first_pan = Pan { batches: [Batch { corn: :gold }] }

// `lit_at` is the second at which its flame was drawn.
data ModelPan { batches: List<Int>, lit_at: Int? = none }

data Model {
  is_edited_elsewhere: Bool,
  pan: ModelPan? = ModelPan { batches: [0] },
  past: List<ModelPan?> = [],
  future: List<ModelPan?> = [],
  newest_batch: Int = 0,
  popped: Set<Int> = Set(),
  second: Int = 0,
}

fn Model.new_batch(edit self) -> Int {
  @newest_batch += 1
  @newest_batch
}

fn Model.change_to(edit self, take pan: ModelPan?) {
  @past.push(replace(edit @pan, pan))
  @future.clear()
}

fn Model.counts(self) -> Text {
  batches = @pan?.batches else return ""
  popped = batches.count(batch => @popped.has(batch))
  "{300 * popped} | {300 * (batches.size - popped)} | {300 * batches.size}"
}

// Takes the step both in the page and in the model, unless the page doesn't offer it just now.
fn Model.take_step(edit self, tab: BrowserTab, step: Step) {
  match (step, copy @pan) {
    (:heat, some(pan)) => {
      light(tab, @second)
      if pan.lit_at != @second { @change_to(ModelPan { ..pan, lit_at: @second }) }
      wait(1s * heat_seconds)
      @second += heat_seconds
      for batch in pan.batches { @popped.add(batch) }
    }
    (:pour, none) => {
      tab.click("Add a pan")
      batch = @new_batch()
      @change_to(ModelPan { batches: [batch] })
    }
    (:pour, some(pan)) if pan.batches.size < 4 => {
      tab.click("Pour a batch")
      batch = @new_batch()
      @change_to(ModelPan { ..pan, batches: pan.batches + [batch] })
    }
    (:tip_out, some(pan)) if not pan.batches.is_empty() => {
      tab.click(css("[role=tab]:first-child"))
      tab.click("Tip out batch")
      @change_to(ModelPan { ..pan, batches: pan.batches[1..] })
    }
    (:remove_pan, some(_)) => {
      tab.click("Remove Pan A")
      @change_to(none)
    }
    (:swap_batch, _) => for part in [Step.tip_out, :pour] { @take_step(tab, part) }
    (:swap_pan, _) => for part in [Step.remove_pan, :pour] { @take_step(tab, part) }
    (:shake, some(pan)) if not pan.batches.is_empty() => {
      tab.click("Shake")
      @change_to(pan)
    }
    (:undo, _) => if @past.pop() is some(pan) {
      tab.click("Undo")
      @future.push(replace(edit @pan, pan))
    }
    (:redo, _) => if @future.pop() is some(pan) {
      tab.click("Redo")
      @past.push(replace(edit @pan, pan))
    }
    (:open, _) => {
      // Each file has a seed of its own, so it's never the piece that's already open.
      batch = @new_batch()
      piece = stove(90, [Pan { batches: [Batch { corn: :gold, seed: u16(batch) }] }])
      open_file(tab, "{batch}.json", json.encode(piece).bytes)
      @change_to(ModelPan { batches: [batch] })

      // Only the tab that opens a piece begins a new pass.
      if @is_edited_elsewhere { return }
      @popped.clear()
      @second = 0
    }
    else => {}
  }
}

// In one stroke, draws a flame that's out until just after this second, and then at full.
fn light(tab: BrowserTab, second: Int) {
  ms = F64(second * 1000)
  tab.point_at("Pan A flame", 89_000.0, 0.4)
  tab.pointer_down()
  tab.point_at("Pan A flame", ms + 625.0, 0.4)
  tab.point_at("Pan A flame", ms + 375.0, 100.0)
  tab.point_at("Pan A flame", 0.0, 100.0)
  tab.pointer_up()
}

test "a kernel counts as popped exactly when it has popped in this pass" (
  steps: Steps,
  is_edited_elsewhere: Bool,
) {
  set_time_limit(120s)
  player = open_with([first_pan], seconds: 90)
  player.set_frame_rate(2)
  player.click("Play")

  var model = Model { is_edited_elsewhere }
  if is_edited_elsewhere {
    player.hide()
    editor = open_tab("/")
    for step in [Step.heat] + steps { model.take_step(editor, step) }
    player.show()
    wait(1s)
    expect counts(player) == model.counts()
  } else {
    for step in [Step.heat] + steps {
      model.take_step(player, step)
      expect counts(player) == model.counts()
    }
  }
}
