// What follows from a change to the settings, a failure, a rating or a safeguard.
import server/backend { Tx }
import ./acceptances
import ./access { Member }
import ./history
import ./rows { Event }
import ./sign_off
import ./state { State }

// Call this once the rows are saved. It adds the change to the history, and ends whatever rested
// on how things were before.
pub fn record(edit db: State, edit tx: Tx, member: Member, event: Event) {
  if event.failure is some(number) { acceptances.lapse_if_changed(edit db, member, number) }
  sign_off.lapse(edit db, member)
  history.record(edit db, edit tx, member.review_id(), event)
}
