// Compares "Earlier pieces" in two tabs with a plain model, which forgets nothing and shows the
// newest ten. Each piece is the cold pan with some number of kernels, and is known by that number.
import json
import test_tabs { BrowserTab, open_tab, wait }
import ./helpers { choose_earlier, earlier_pieces, open_example, open_file, open_page }
import ./rules/batch { Batch }
import ./rules/earlier { EarlierPieces, Entry }
import ./rules/examples { stove }
import ./rules/pan { Pan }
import ./rules/piece { Piece }

with test_tabs

// There are few enough pieces that one often comes back, and enough to overfill the list.
type Kernels = Int where 1 <= it <= 14
type Place = Int where 0 <= it < 10

type Step =
  | set_kernels(Kernels)
  | open_file(Kernels)
  | open_example
  | choose(Place)
  | undo
  | redo
  | reload

data Turn { step: Step, is_in_second_tab: Bool }

type Turns = List<Turn> where it.size == 8

const example_kernels = 300

data Replaced { kernels: Int, minute: Int }

// `replaced` has each time that a piece was replaced by opening another, oldest first.
data Model { current: Int = example_kernels, minute: Int = 0, replaced: List<Replaced> = [] }

fn Model.open(edit self, kernels: Int) {
  if kernels != @current {
    @replaced.push(Replaced { kernels: @current, minute: @minute })
  }

  @current = kernels
}

fn Model.listed(self) -> List<Replaced> {
  var listed = List<Replaced>()
  for event in @replaced.reversed() {
    if event.kernels == example_kernels or listed.any(it => it.kernels == event.kernels) {
      continue
    }

    listed.push(event)
  }

  listed.truncate(10)
  listed
}

fn Replaced.words(self) -> Text {
  "Mar 1, 2027, 9:{@minute.zero_pad(2)} AM · 30 s · {@kernels.with_noun("kernel", "kernels")}"
}

fn cold_pan(count: Int) -> Piece { stove(30, [Pan { batches: [Batch { corn: :gold, count }] }]) }

fn kernels_in(tab: BrowserTab) -> Int { tab.value("Kernels").to_int() else panic("not a number") }

fn Model.take_step(edit self, tab: BrowserTab, step: Step) {
  match step {
    :set_kernels(kernels) => {
      tab.type("Kernels", "{kernels}")
      @current = kernels
    }
    :open_file(count) => {
      open_file(tab, "{@minute}.json", json.encode(cold_pan(count)).bytes)
      @open(count)
    }
    :open_example => {
      open_example(tab, "One cold pan")
      @open(example_kernels)
    }
    :choose(place) => if @listed().get(place) is some(entry) {
      choose_earlier(tab, place)
      @open(entry.kernels)
    }
    :undo | :redo => {
      // Other tests say which piece these bring back.
      button = if step is :undo { "Undo" } else { "Redo" }
      if tab.is_enabled(button) { tab.click(button) }
      @current = kernels_in(tab)
    }
    :reload => tab.reload()
  }

  wait(1m)
  @minute += 1
}

fn Model.expect_in(self, tab: BrowserTab) {
  expect kernels_in(tab) == @current
  expect earlier_pieces(tab) == @listed().map(it => it.words())
}

test "the list has the last ten pieces that opening another replaced" (
  room_left: Place,
  turns: Turns,
) {
  set_time_limit(120s)
  var model = Model {}
  for kernels in 1..=(11 - room_left) { model.open(kernels) }
  entries =
    model.listed().map(it => Entry { piece: cold_pan(it.kernels), replaced_at: Clock.now() })
  first = open_page(kept: [
    ("earlier", json.encode(EarlierPieces { entries })),
    ("piece", json.encode(cold_pan(model.current))),
  ])
  second = open_tab("/")

  for turn in turns {
    (acting, watching) = if turn.is_in_second_tab { (second, first) } else { (first, second) }
    model.take_step(acting, turn.step)
    model.expect_in(watching)
  }

  for tab in [first, second] { model.expect_in(tab) }
}
