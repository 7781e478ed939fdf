// Who is on a review's team. People ask to join by its link, and a lead lets them in. So nobody
// needs a directory of accounts, and an email address is only shown to a team that its owner asked
// to join.
import calls { Edit }
import server/backend { Request, Tx, User }
import server/members { Members }
import server/private_rows { Private }
import ../share/duties { Duties }
import ./access
import ./account { Identity }
import ./history { mention }
import ./on_file
import ./rows { Event, JoinRequest, Seat }
import ./state { State, database }

pub data Teammate {
  key id: Text,
  name: Text,
  email: Text,
  duties: Duties,
  is_me: Bool,
  is_disabled: Bool,
}

pub data Applicant { key id: Text, name: Text, email: Text }

// `applicants` is empty for all but the leads.
pub data Roster {
  team: List<Teammate>,
  applicants: List<Applicant>,
  may_change: Bool,
  may_take_over: Bool,
}

// All that a review's link shows.
pub type Door = outside | waiting | on_team(product: Text)

export query roster(user: User, request: Request, review_id: Text) -> Roster {
  accounts = database.members()
  database.read(request, db => roster_for(db, accounts, user, review_id))
}

fn roster_for(db: State, accounts: Members, user: User, review_id: Text) -> Roster {
  claim succeeds == db.seats.has((review_id, user.id))
  claim if succeeds {
    result.may_take_over == on_file.may_take_over(db, accounts, review_id, user.id)
  }

  claim if succeeds and result.applicants.size > 0 {
    db.seats.row((review_id, user.id))?.duties.lead == true
  }

  member = access.enter(db, user, review_id)
  team = access.team(db, member).map(((id, seat)) => {
    Identity { name, email } = account.identify(db, accounts, id)
    Teammate {
      id,
      name,
      email,
      duties: seat.duties,
      is_me: id == member.id,
      is_disabled: account.is_disabled(accounts, id),
    }
  })

  applicants = access.join_requests(db, member).map(((id, request)) => {
    Applicant { id, name: account.name_of(db, id), email: request.email }
  })

  Roster {
    team: team.sorted_by(it => it.name.lower_ascii()),
    applicants,
    may_change: member.duties.lead,
    may_take_over: access.takeover_refusal(db, accounts, member) is none,
  }
}

export query door(user: User, db: State, review_id: Text) -> Door {
  // What an outsider is told depends on nothing but the link, and whether they've asked.
  claim succeeds == db.reviews.has(review_id)
  claim if succeeds and not db.seats.has((review_id, user.id)) {
    if db.join_requests.has((review_id, user.id)) { result is :waiting } else { result is :outside }
  }

  access.check_link(db, review_id)
  if db.seats.has((review_id, user.id)) {
    return :on_team(access.review(db, access.enter(db, user, review_id)).details.product)
  }

  if db.join_requests.has((review_id, user.id)) { :waiting } else { :outside }
}

export mutation ask_to_join(user: User, edit db: State, edit tx: Tx, review_id: Text) {
  access.check_link(db, review_id)
  if db.seats.has((review_id, user.id)) { return }
  email = tx.members.get(user.id)?.name else fail calls.not_found()
  db.join_requests.put((review_id, user.id), Private(review_id, JoinRequest { email }))
}

export mutation admit(
  user: User,
  edit db: State,
  edit tx: Tx,
  review_id: Text,
  person_id: Text,
  duties: Duties,
) {
  access.enter(db, user, review_id).check_duty(:lead)
  if not db.join_requests.has((review_id, person_id)) or db.seats.has((review_id, person_id)) {
    fail calls.not_found("They aren't waiting to join. Another lead may have answered them.")
  }

  db.join_requests.remove((review_id, person_id))
  db.seats.put((review_id, person_id), Seat { duties })
  event = team_event("added {mention(db, tx.members, person_id)} to the team", duties.describe())
  history.record(edit db, edit tx, review_id, event)
}

export mutation decline(user: User, edit db: State, review_id: Text, person_id: Text) {
  access.enter(db, user, review_id).check_duty(:lead)
  if db.seats.has((review_id, person_id)) { fail calls.invalid("They've already been let in.") }
  db.join_requests.remove((review_id, person_id))
}

export mutation set_duties(
  user: User,
  edit db: State,
  edit tx: Tx,
  review_id: Text,
  person_id: Text,
  change: Edit<Duties>,
) -> Duties {
  member = access.enter(db, user, review_id)
  seat = access.seat_to_change(db, member, person_id)
  duties = change.over(seat.duties)
  if not duties.lead { member.check_not_stepping_down(person_id) }
  if duties != seat.duties {
    db.seats.put((review_id, person_id), Seat { duties })
    event =
      team_event("changed the duties of {mention(db, tx.members, person_id)}", duties.describe())
    history.record(edit db, edit tx, review_id, event)
  }

  duties
}

// Their ratings stay, so a lead can't lower a score by removing the reviewer who raised it.
export mutation remove(user: User, edit db: State, edit tx: Tx, review_id: Text, person_id: Text) {
  member = access.enter(db, user, review_id)
  _ = access.seat_to_change(db, member, person_id)
  member.check_not_stepping_down(person_id)
  db.seats.remove((review_id, person_id))
  tx.withhold_stored_responses(person_id)
  event = team_event("removed {mention(db, tx.members, person_id)} from the team", "")
  history.record(edit db, edit tx, review_id, event)
}

// So that a review outlives its leads. The accounts are read in this change, so it can't slip past
// a lead who has just been enabled, or a teammate who has just taken over.
export mutation take_over(user: User, edit db: State, edit tx: Tx, review_id: Text) {
  claim succeeds == on_file.may_take_over(old db, old tx.members, review_id, user.id)
  claim if succeeds {
    db.seats.differs_only_at(old db.seats, (review_id, user.id))
      and (old db).seats.row((review_id, user.id)) is some(was)
      and db.seats.row((review_id, user.id))?.duties == Duties { ..was.duties, lead: true }
  }

  member = access.enter(db, user, review_id)
  if access.takeover_refusal(db, tx.members, member) is some(reason) {
    fail calls.forbidden(reason)
  }

  duties = Duties { ..member.duties, lead: true }
  db.seats.put((review_id, user.id), Seat { duties })
  event =
    team_event("took over as lead, since every lead's account was disabled", duties.describe())
  history.record(edit db, edit tx, review_id, event)
}

fn team_event(summary: Str, detail: Str) -> Event { Event { kind: :team, summary, detail } }
