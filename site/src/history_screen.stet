// All that has been done in a review, newest first.
import ../../src/history
import ./review_layout { ReviewLayout }
import ./timeline { Timeline }

view HistoryScreen(
  review_id: Text,
  before: Text? = none,
) at "/reviews/{review_id}/history" in ReviewLayout {
  live page = await Server.history.list(review_id, before)

  <title>"History"</title>
  <header>
    <hgroup>
      <h1>"History"</h1><p>"Who did what, and when. Nobody can change or remove an entry."</p>
    </hgroup>
  </header>
  <Timeline entries={@page.entries} review_id={review_id}/>
  <nav class="row">
    if before is not none { <a href="/reviews/{review_id}/history">"Newest entries"</a> }
    if @page.next is some(next) {
      <a href="/reviews/{review_id}/history?before={next}" class="end">"Older entries"</a>
    }
  </nav>
}
