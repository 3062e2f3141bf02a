// Says that something that was kept couldn't be read, and offers its text.
import storage
import ../state/unread { Kept }

pub view UnreadOffers(kept: Kept) {
  var texts = kept.unread_texts()
  live other_tabs = storage.watch(kept.key, on.outside_change: refresh())

  task keep_a_copy { kept.copy_unread() }

  fn refresh() { @texts = kept.unread_texts() }

  for text in @texts {
    <section class="unread alert warning" role="alert">
      <p>"{kept.title} couldn't be read."</p>
      <button class="small" on.click={kept.download(text)}>"Download its text"</button>
      <button
        class="small ghost"
        on.click={
          kept.dismiss(text)
          refresh()
        }
      >
        "Dismiss for good"
      </button>
    </section>
  }
}
