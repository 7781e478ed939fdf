// One failure, with all that the team has said and done about it.
import ../../share/codes { failure_code }
import ../../src/history
import ../../src/register
import ../../src/reviews
import ./acceptance_card { AcceptanceButtons }
import ./failure_parts { FailureBody, FailureHeading }
import ./review_layout { ReviewLayout }
import ./timeline { Timeline }

view FailureScreen(
  review_id: Text,
  number: Int,
) at "/reviews/{review_id}/failures/{number}" in ReviewLayout {
  live review = await Server.reviews.one(review_id)
  live dossier = await Server.register.dossier(review_id, number)
  live entries = await Server.history.of_failure(review_id, number)
  live failure = @dossier.summary

  <title>"{failure_code(number)}: {@failure.details.title}"</title>
  <FailureHeading review_id={review_id} dossier={@dossier}/>
  <FailureBody review_id={review_id} dossier={@dossier} limit={@review.details.limit}>
    <AcceptanceButtons review={@review} dossier={@dossier}/>
  </FailureBody>
  <details>
    <summary>"History of {failure_code(number)} ({@entries.size})"</summary>
    <Timeline entries={@entries}/>
  </details>
}
