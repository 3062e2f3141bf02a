// Says that something that was kept couldn't be read, and offers its text.
import ../state/unread

pub view UnreadOffers(subject: Str, offers: unread.offers) {
  for text in offers.texts {
    <section class="unread alert warning" role="alert">
      <p>"{subject} couldn't be read."</p>
      <button class="small" on.click={offers.download(text)}>"Download its text"</button>
      <button class="small ghost" on.click={offers.dismiss(text)}>"Dismiss for good"</button>
    </section>
  }
}
