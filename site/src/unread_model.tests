// Compares the offers of unreadable text with a plain model: whatever the page has once failed to
// read is offered, unchanged, in every tab, until it's dismissed.
import test_tabs { BrowserTab, css, open_tab, wait }
import ./helpers { counts, open_example, open_with }
import ./rules/batch { Batch }
import ./rules/pan { Pan }

with test_tabs

type Key = piece | earlier

table Junk   | text: Str {
  empty      | ""
  cut_short  | `{"seconds":30,"pans":[["a",{"batc`
  odd_length | `{"seconds":35,"pans":[],"entries":7}`
  prose      | " Pöp\r\n\t🍿 \"\\ "
}

type Step = spoil(Key, Junk) | set_kernels | open | reload | dismiss_first | dismiss_last

type Steps = List<Step> where it.size == 6

// Downloads each text that's offered, from the top.
fn offered(tab: BrowserTab) -> List<Text> {
  before = tab.downloads().size
  for place in 1..=tab.count(css(".unread")) {
    tab.click(css(".unread:nth-of-type({place}) button", text: "Download its text"))
  }

  wait(2s)
  tab.downloads()[before..].map(file => file.text())
}

test "text that couldn't be read is offered until it's dismissed" (first: Junk, steps: Steps) {
  set_time_limit(120s)
  tab = open_with([Pan { batches: [Batch { corn: :gold }] }])
  var model = Set<(Key, Text)>()
  for number, step in [Step.spoil(:piece, first)] + steps {
    match step {
      :spoil(key, junk) => {
        tab.store(:local, key.name, junk.text)
        tab.reload()
        model.add((key, junk.text))
      }
      :set_kernels => tab.type("Kernels", "{number + 1}")
      :open => open_example(tab, "One cold pan")
      :reload => tab.reload()
      :dismiss_first | :dismiss_last => if not model.is_empty() {
        place = if step is :dismiss_first { 1 } else { model.size }
        offer = ".unread:nth-of-type({place})"
        key: Key = if tab.has_text(css(offer), "earlier pieces") { :earlier } else { :piece }
        (text, shown) = (offered(tab)[place - 1], counts(tab))
        tab.click(css("{offer} button", text: "Dismiss for good"))
        expect model.swap_remove((key, text)) and counts(tab) == shown
      }
    }

    expect tab.count(css(".unread")) == model.size
  }

  var texts = List<Text>()
  for (_, text) in model { texts.push(text) }
  for reader in [tab, open_tab("/")] { expect offered(reader).sorted() == texts.sorted() }
}
