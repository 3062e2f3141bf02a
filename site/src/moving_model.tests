// Compares what's heard and counted as batches are moved with a plain model, in which each batch is
// a thing of its own, known by its number of kernels.
import test_tabs { BrowserTab, css, wait }
import ./ear { Ear, heard_pops, open_timed }
import ./helpers { counts, move_batch }
import ./rules/batch { Batch, Corn }
import ./rules/heat { Metal }
import ./rules/pan { Burner, Pan }
import ./rules/sample_pans { full_flame_for }
import ./state/output { Output }

with test_tabs, Output = Ear {}

// When copper, steel and cast iron reach 150° over a full flame.
const pop_ms = [1634, 3337, 5609]
const turn_ms = 500

type Place = Int where 0 <= it < 3

// A step that's about a batch takes the first or the last in its pan.
type Step =
  | move_first(from: Place, to: Place)
  | move_last(from: Place, to: Place)
  | tip_out(Place)
  | mute(Place)
  | play_or_pause
  | undo
  | redo

type Steps = List<Step> where it.size == 14

data ModelPan { batches: List<Int>, is_muted: Bool = false }

// The numbers are powers of two, so a total shows which batches are in it.
const first_pans: List<ModelPan> = [
  ModelPan { batches: [1, 2, 4] },
  ModelPan { batches: [8, 16] },
  ModelPan { batches: [32] },
]

// `popped` has the pan that each popped batch is in, or was last in.
data Model {
  pans: List<ModelPan> = first_pans,
  past: List<List<ModelPan>> = [],
  future: List<List<ModelPan>> = [],
  popped: Map<Int, Int> = Map(),
  is_playing: Bool = true,
  playhead: Int = 0,
  clock: Int = 0,
  heard: Map<Int, Int> = Map(),
}

// Returns the pans as they were.
fn Model.change_to(edit self, take pans: List<ModelPan>) -> List<ModelPan> {
  before = replace(edit @pans, pans)
  for place, pan in copy @pans {
    for batch in pan.batches {
      if @popped.has(batch) { @popped[batch] = place }
    }
  }

  for place, pan in copy @pans {
    if @is_playing or pan == before[place] { continue }
    @popped.retain((_, last_in) => last_in != place)
    for batch in pan.batches {
      if pop_ms[place] < @playhead { @popped[batch] = place }
    }
  }

  before
}

fn Model.record(edit self, take pans: List<ModelPan>) {
  before = @change_to(pans)
  @past.push(before)
  @future.clear()
}

fn Model.pass_time(edit self, ms: Int) {
  for place, pan in copy @pans {
    if not @is_playing or not (@playhead <= pop_ms[place] < @playhead + ms) { continue }
    for batch in pan.batches {
      if @popped.has(batch) { continue }
      @popped[batch] = place
      if not pan.is_muted {
        @heard.get_or_insert(@clock + pop_ms[place] - @playhead, 0) += batch
      }
    }
  }

  @clock += ms
  if @is_playing { @playhead += ms }
}

fn Model.counts(self) -> Text {
  @pans
    .map(pan => {
      (popped, poured) = (pan.batches.filter(it => @popped.has(it)).sum(), pan.batches.sum())
      "{popped} | {poured - popped} | {poured}"
    })
    .join(" | ")
}

fn show_batch(tab: BrowserTab, place: Int, position: Int) {
  tab.click("Set up {Burner.all[place].title}")
  tab.click(css("[role=tab]:nth-child({position + 1})"))
}

fn Model.move(edit self, tab: BrowserTab, from: Int, position: Int, to: Int) {
  if from == to or @pans[from].batches.is_empty() or @pans[to].batches.size == 4 { return }
  show_batch(tab, from, position)
  move_batch(tab, Burner.all[to].title)

  var pans = @pans
  batch = pans[from].batches.remove(position)
  pans[to].batches.push(batch)
  @record(pans)
}

// Takes the step both in the page and in the model, unless the page doesn't offer it just now.
fn Model.take_step(edit self, tab: BrowserTab, step: Step) {
  match step {
    :move_first(from, to) => @move(tab, from, 0, to)
    :move_last(from, to) => @move(tab, from, @pans[from].batches.size - 1, to)
    :tip_out(place) => if not @pans[place].batches.is_empty() {
      show_batch(tab, place, @pans[place].batches.size - 1)
      tab.click("Tip out batch")
      var pans = @pans
      _ = pans[place].batches.pop()
      @record(pans)
    }
    :mute(place) => {
      tab.click("Mute {Burner.all[place].title}")
      var pans = @pans
      pans[place].is_muted = not pans[place].is_muted
      @record(pans)
    }
    :play_or_pause => {
      tab.click(if @is_playing { "Pause" } else { "Play" })
      @is_playing = not @is_playing
    }
    :undo => if @past.pop() is some(pans) {
      tab.click("Undo")
      undone = @change_to(pans)
      @future.push(undone)
    }
    :redo => if @future.pop() is some(pans) {
      tab.click("Redo")
      before = @change_to(pans)
      @past.push(before)
    }
  }
}

// The pans use the same colors and one scoop, as those of an opened piece may.
fn open_first_pans() -> BrowserTab {
  open_timed(List.filled_by(3, place => Pan {
    metal: Metal.all[place],
    flame: full_flame_for(80),
    batches: List.filled_by(first_pans[place].batches.size, position => Batch {
      corn: Corn.all[position],
      count: first_pans[place].batches[position],
      coolest: 150,
      hottest: 150,
    }),
  }))
}

fn compare_with_model(steps: [Step]) {
  tab = open_first_pans()
  tab.click("Play")

  var model = Model {}
  for step in steps {
    wait(Duration.from_ms(turn_ms))
    model.pass_time(turn_ms)
    model.take_step(tab, step)
    expect counts(tab) == model.counts()
  }

  expect heard_pops() == model.heard.map((ms, pops) => (ms, pops))
}

test "however batches are moved, they're counted and heard as a plain model says" (steps: Steps) {
  set_time_limit(120s)
  compare_with_model(steps)
}

test "a moved batch that's tipped out and brought back goes by the pass of its last pan" {
  place = each(Place(0), Place(2))
  idle = List.filled(3, Step.redo)
  away: List<Step> = [:move_first(0, 2), :tip_out(2), :play_or_pause, :mute(place)]
  back: List<Step> = [:play_or_pause, :undo, :undo]
  compare_with_model(idle + away + back + idle + idle + idle)
}
