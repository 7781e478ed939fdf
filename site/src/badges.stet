// Small labels that several screens use.
import ../../share/duties { Duties }
import ../../share/scoring { Basis, Risk, Status }
import ../../share/standing { Standing }

pub view DutyBadges(duties: Duties) {
  <span class="row duties">
    for duty in duties.list() {
      <span class="badge" class.primary={duty is :lead}>{duty.label}</span>
    }
    if duties.is_empty() { <span class="badge">"Observer"</span> }
  </span>
}

// A score is filled in if it's proven, and only outlined if it rests on a promise.
pub view Score(risk: Risk, basis: Basis, limit: Int) {
  live is_over = risk.is_over(limit, basis)
  live side = "{if @is_over { "over" } else { "within" }} the limit of {limit}"

  <span
    class="score"
    class.over={@is_over}
    class.unproven={risk.score(basis) < risk.score(:proven)}
    role="img"
    aria-label="{risk.score(basis)}, {@side}"
    data-tip="This is {@side}"
  >
    "{risk.score(basis)}"
  </span>
}

// For a failure whose score rests, at least in part, on ratings of words that it no longer has.
pub view OutdatedMark() {
  <span class="badge warning outdated-mark">"Rated for earlier wording"</span>
}

pub view OutdatedCount(outdated: Int, total: Int) {
  "{outdated} of {total.with_noun("rating", "ratings")} "
  if outdated == 1 { "is" } else { "are" }
  " for earlier wording"
}

pub view AcceptedMark() { <span class="badge primary accepted-mark">"Accepted"</span> }

// Such an address can look just like another. It can't be invited, but an older account may have
// it.
pub view UnusualAddressMark(email: Str) {
  if not email.is_ascii() {
    " " <span class="badge warning unusual-mark">"Unusual letters in address"</span>
  }
}

pub view StandingMark(standing: Standing) {
  <span
    class="status"
    class.danger={standing is :over}
    class.primary={standing is :accepted}
    class.success={standing is :within}
  >
    {standing.label}
  </span>
}

pub view StatusBadge(status: Status) {
  <span
    class="badge"
    class.warning={status is :promised}
    class.success={status is :verified}
    class.danger={status is :failed}
  >
    {status.label}
  </span>
}
