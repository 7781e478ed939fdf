// What a review is waiting for from the user.
import server/backend { User }
import ../share/codes { failure_code }
import ../share/scoring { Risk }
import ./access { Member }
import ./account
import ./register { FailureSummary }
import ./rows { Failure }
import ./state { State }

pub type Need = verify | rate | confirm | rework | propose

// `code` and `title` are those of the failure or the safeguard that needs work.
pub data Job { need: Need, code: Text, title: Text, failure: Int, failure_title: Text, risk: Risk? }

// `applicants` has the names of those who are waiting to join, and `sign_off` that of a request
// which the user may sign. `size` counts them all.
pub data Agenda { jobs: List<Job>, applicants: List<Text>, sign_off: Text?, size: Int }

export query mine(user: User, db: State, review_id: Text) -> Agenda {
  agenda_for(db, access.enter(db, user, review_id))
}

pub fn agenda_for(db: State, member: Member) -> Agenda {
  jobs = jobs_for(db, member)
  applicants = access.join_requests(db, member).map(((id, _)) => account.name_of(db, id))
  sign_off: Text? = access.request_awaiting(db, member)?.name
  size = jobs.size + applicants.size + if sign_off is none { 0 } else { 1 }
  Agenda { jobs, applicants, sign_off, size }
}

// Gives the jobs on the riskiest failures first.
fn jobs_for(db: State, member: Member) -> List<Job> {
  limit = access.review(db, member).details.limit
  var listed = access.failures(db, member)
    .map(((number, saved)) => { (register.summarize(db, member, number, saved), saved) })

  listed.sort_by(((failure, _)) => -(failure.risk?.score(:proven) else 0))
  listed.flat_map(((failure, saved)) => {
    failure_jobs(db, member, failure, saved, limit) + safeguard_jobs(db, member, failure, saved)
  })
}

fn failure_jobs(
  db: State,
  member: Member,
  failure: FailureSummary,
  saved: Failure,
  limit: Int,
) -> List<Job> {
  var needs = List<Need>()
  if member.failure_refusal(saved, :rate) is none {
    match access.own_rating(db, member, failure.number) {
      none => needs.push(:rate)
      some(own) => if own.is_outdated(saved) { needs.push(:confirm) }
    }
  }

  // Below a likelihood of 1 there's nothing left to promise, however high the score still is.
  could_be_helped =
    failure.risk is some(risk) and risk.is_over(limit, :promised) and risk.promised_likelihood > 1
  if could_be_helped
      and not failure.is_accepted
      and member.failure_refusal(saved, :propose) is none {
    needs.push(:propose)
  }

  code = failure_code(failure.number)
  needs.map(need => Job(need, code, failure.details.title, failure))
}

fn safeguard_jobs(
  db: State,
  member: Member,
  failure: FailureSummary,
  against: Failure,
) -> List<Job> {
  access.safeguards(db, member, failure.number).filter_map(((id, saved)) => {
    need: Need = match saved.status(against) {
      :promised if member.safeguard_refusal(against, saved, :verify) is none => :verify
      :failed if member.safeguard_refusal(against, saved, :revise) is none => :rework
      else => return none
    }

    Job(need, id.code(), saved.details.title, failure)
  })
}

fn Job.new(need: Need, code: Str, title: Str, about: FailureSummary) -> Job {
  Job {
    need,
    code,
    title,
    failure: about.number,
    failure_title: about.details.title,
    risk: about.risk,
  }
}
