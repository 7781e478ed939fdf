// A verifier's word on whether a safeguard's test passed.
import calls { Seen }
import server/backend { Tx, User }
import server/private_rows { Private }
import ../share/codes { Revisions, SafeguardId }
import ../share/details { Explanation, Outcome }
import ./access
import ./changes
import ./on_file
import ./rows { Event, Safeguard, TestResult }
import ./state { State }

// A new result takes the place of an earlier one, which stays in the history. `seen` is what
// the verifier saw, so a result can't land on a design or a failure that they didn't test, or
// replace a result that they haven't read.
export mutation record(
  user: User,
  edit db: State,
  edit tx: Tx,
  review_id: Text,
  safeguard: SafeguardId,
  seen: Seen<Revisions>,
  outcome: Outcome,
  evidence: Explanation,
) {
  claim if succeeds {
    on_file.safeguard(old db, review_id, safeguard) is some(was)
      and was.revision == seen.value.safeguard
      and on_file.failure(db, review_id, safeguard.failure)?.revision == seen.value.failure
      and on_file.safeguard(db, review_id, safeguard) is some(now)
      and now == Safeguard { ..was, last_test: now.last_test, revision: now.revision }
      and now.revision > was.revision
      and was.author_id != user.id
      and was.handed_to != user.id
      and not was.editor_ids.has(user.id)
      and db.seats.row((review_id, user.id))?.duties.verifier == true
      and now.last_test is some(recorded)
      and (recorded.outcome, recorded.evidence) == (outcome, evidence)
      and (recorded.verifier_id, recorded.at) == (user.id, tx.now)
      and recorded.failure_revision == seen.value.failure
  }

  member = access.enter(db, user, review_id)
  saved = access.safeguard_for(db, member, safeguard, seen, :verify)
  failure_revision = access.failure(db, member, safeguard.failure).revision

  last_test = TestResult { outcome, evidence, verifier_id: user.id, at: tx.now, failure_revision }
  tested = Safeguard { ..saved, last_test, revision: saved.revision + 1 }
  db.safeguards.put(safeguard.key(review_id), Private(review_id, tested))
  changes.record(edit db, edit tx, member, event(safeguard, outcome, evidence))
}

fn event(id: SafeguardId, outcome: Outcome, evidence: Str) -> Event {
  Event {
    kind: if outcome is :passed { :passed } else { :failed },
    failure: id.failure,
    summary: "recorded that {id.code()} {outcome.name} its test",
    detail: evidence,
  }
}
