// What a review is waiting for from the user.
import server/backend { User }
import ../share/codes { failure_code }
import ../share/scoring { Risk }
import ./access { Member }
import ./account
import ./register { Dossier, FailureSummary }
import ./state { State }

pub type Need = verify | rate | confirm | rework | propose

// `code` and `title` are those of the failure or the safeguard that needs work.
pub data Job { need: Need, code: Text, title: Text, failure: Int, failure_title: Text, risk: Risk? }

// `applicants` has the names of those who are waiting to join, and `size` counts both lists.
pub data Agenda { jobs: List<Job>, applicants: List<Text>, size: Int }

export query mine(user: User, db: State, review_id: Text) -> Agenda {
  agenda_for(db, access.enter(db, user, review_id))
}

pub fn agenda_for(db: State, member: Member) -> Agenda {
  jobs = jobs_for(db, member)
  applicants = access.join_requests(db, member).map(((id, _)) => account.name_of(db, id))
  Agenda { size: jobs.size + applicants.size, jobs, applicants }
}

// Gives the jobs on the riskiest failures first.
fn jobs_for(db: State, member: Member) -> List<Job> {
  limit = access.review(db, member).details.limit
  var dossiers = register.dossiers(db, member)
  dossiers.sort_by(dossier => -(dossier.summary.risk?.score(:proven) else 0))
  dossiers.flat_map(dossier => failure_jobs(dossier, limit) + safeguard_jobs(dossier))
}

fn failure_jobs(dossier: Dossier, limit: Int) -> List<Job> {
  failure = dossier.summary
  var needs = List<Need>()
  if dossier.allowed.has(:rate) {
    own_rating = dossier.ratings.first_where(rating => rating.is_mine)
    if own_rating is none { needs.push(:rate) }
    if own_rating?.is_outdated == true { needs.push(:confirm) }
  }

  // Below a likelihood of 1 there's nothing left to promise, however high the score still is.
  could_be_helped =
    failure.risk is some(risk) and risk.is_over(limit, :promised) and risk.promised_likelihood > 1
  if could_be_helped and dossier.allowed.has(:propose) { needs.push(:propose) }

  code = failure_code(failure.number)
  needs.map(need => Job(need, code, failure.details.title, failure))
}

fn safeguard_jobs(dossier: Dossier) -> List<Job> {
  dossier.safeguards.filter_map(safeguard => {
    need: Need = match safeguard.status {
      :promised if safeguard.allowed.has(:verify) => :verify
      :failed if safeguard.allowed.has(:revise) => :rework
      else => return none
    }

    Job(need, safeguard.id.code(), safeguard.details.title, dossier.summary)
  })
}

fn Job.new(need: Need, code: Str, title: Str, about: FailureSummary) -> Job {
  Job {
    need,
    code,
    title,
    failure: about.number,
    failure_title: about.details.title,
    risk: about.risk,
  }
}
