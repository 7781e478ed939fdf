import calls { Edit, Seen }
import server/access_test { Customer }
import server/scenarios { TestClient, anonymous, checkpoint }
import server/two_worlds
import ../share/codes { Grounds, SafeguardId }
import ../share/details { FailureDetails, RatingDetails, ReviewDetails, SafeguardDetails }
import ../share/duties { Duties }
import ./acceptances
import ./account { mailed_code, new_user, signed_in }
import ./approval
import ./baselines
import ./crew { Crew, as_proposed, clamp, every_duty, ready_crew, recruit }
import ./failures
import ./main { play }
import ./people { invited }
import ./ratings
import ./register
import ./reset
import ./reviews
import ./safeguards
import ./sign_off
import ./team
import ./verification

// This fails if a user can see or change what's another's, or use what's only for staff. It finds
// each export by itself. Whatever the app is meant to share is listed here.
test "each route keeps users apart" with scenarios {
  set_time_limit(5m)
  access_test.run(play, set_up_users, [
    :shared("/_calls/account/join"),
    :shared("/_calls/reset/*"),
    :shared("/_calls/team/door /_calls/team/ask_to_join"),  // These work for whoever has the link.
  ])
}

// The test above lets a `:shared` route send anything. This one plays a scene twice, changing only
// a secret, and fails if any route then sends an outsider something different.
test "outside their teams, only staff can tell what a member's email address is" with scenarios {
  set_time_limit(5m)
  two_worlds.run(play, worlds => {
    (admin, (bo, _)) = (signed_in("admin"), invited("bo"))
    _ = worlds.secretly_either(
      owner: admin,
      outsiders: [bo, anonymous()],
      () => admin.post_call(Server.people.invite("Ann", "ann@example.com", :member)),
      () => admin.post_call(Server.people.invite("Ann", "amy@example.com", :member)),
    )
    try_edits(bo, "no-such-review")
  })
}

test "no admin, applicant or former member can tell what a team has done" with scenarios {
  set_time_limit(5m)
  two_worlds.run(play, worlds => {
    (crew, nia) = (Crew(), new_user("Nia"))
    safeguard = crew.propose(crew.list_rated("Free flow", 5, 4), 2)
    nia.send(Server.team.ask_to_join(crew.id))
    crew.remove("Rosa")
    outsiders = [nia, copy crew.rosa, signed_in("admin"), anonymous()]
    failing = crew.result(safeguard, :failed)
    _ = worlds.secretly(owner: crew.vera, outsiders: outsiders, () => {
      _ = crew.vera.send(Server.failures.add(crew.id, FailureDetails { title: "Battery fire" }))
      crew.vera.post_call(failing)
    })

    for outsider in outsiders { try_edits(outsider, crew.id) }
    reset_a_password(anonymous())
  })
}

test "no admin, applicant or former member can tell a product's name, or who is on its team"
    with scenarios {
  set_time_limit(5m)
  two_worlds.run(play, worlds => {
    (crew, nia) = (Crew(), new_user("Nia"))
    _ = crew.propose(crew.list_rated("Free flow", 5, 4), 2)
    nia.send(Server.team.ask_to_join(crew.id))
    crew.remove("Rosa")
    outsiders = [nia, copy crew.rosa, signed_in("admin"), anonymous()]
    pump = ReviewDetails { product: "Infusion pump" }
    renaming = Edit.of(pump, ReviewDetails { product: "Secret pump 2" })
    removal = crew.removing("Vera")
    _ = worlds.secretly(owner: crew.lena, outsiders: outsiders, () => {
      _ = crew.lena.send(Server.reviews.update(crew.id, renaming))
      crew.lena.post_call(removal)
    })

    for outsider in outsiders { try_edits(outsider, crew.id) }
    reset_a_password(anonymous())
  })
}

test "no admin or former approver can tell that a baseline has been signed" with scenarios {
  set_time_limit(5m)
  two_worlds.run(play, worlds => {
    crew = ready_crew()
    quinn = crew.freeze()
    crew.remove("Quinn")
    crew.assign("Vera", Duties { approver: true })
    crew.ask("Pilot build")
    (outsiders, signing) = ([quinn, signed_in("admin")], crew.signing())
    _ = worlds.secretly(owner: crew.vera, outsiders: outsiders, () => crew.vera.post_call(signing))
    for outsider in outsiders { try_edits(outsider, crew.id) }
    reset_a_password(anonymous())
  })
}

test "only a review's leads can tell who has asked to join it" with scenarios {
  set_time_limit(5m)
  two_worlds.run(play, worlds => {
    (lena, nia) = (new_user("Lena"), new_user("Nia"))
    id = lena.send(Server.reviews.start(ReviewDetails { product: "Infusion pump" }))
    al = recruit(lena, id, "Al", Duties { ..every_duty, lead: false })
    _ = worlds.secretly(
      owner: lena,
      outsiders: [copy al],
      () => nia.post_call(Server.team.ask_to_join(id)),
    )

    rating: RatingDetails? = RatingDetails { seriousness: 5, likelihood: 4 }
    number = al.send(Server.failures.add(id, FailureDetails { title: "Free flow" }))
    _ = al.send(Server.ratings.rate(id, number, Seen.of(1), Edit.of(none, rating)))
    _ = al.send(Server.safeguards.propose(id, number, clamp(2)))
    try_edits(al, id)
    accept(lena, id, "Lena")
    al.send(Server.approval.decline(id, ask(lena, id, "Lena"), "No"))
    _ = al.send(Server.approval.sign(id, ask(lena, id, "Lena")))
    reset_a_password(al)
  })
}

// Sends the calls whose arguments two_worlds can't make up.
fn try_edits(outsider: TestClient, review_id: Str) {
  rating: RatingDetails? = RatingDetails { seriousness: 1, likelihood: 1 }
  _ = outsider.post_call(Server.ratings.rate(review_id, 2, Seen.of(1), Edit.of(none, rating)))
  _ = outsider.post_call(Server.reset.set_password("a-guess", "another-password"))
  _ = outsider.post_call(Server.failures.retire(review_id, 1, Seen.of(3), "Designed out"))
  safeguard = SafeguardId { failure: 1, number: 1 }
  _ = outsider.post_call(
    Server.safeguards.revise(review_id, safeguard, as_proposed(), Edit.of(clamp(2), clamp(1)))
  )

  _ = outsider.post_call(
    Server.safeguards.hand_over(review_id, safeguard, as_proposed(), "a-guess")
  )
  grounds = Seen.of(Grounds { change_count: 3, limit_revision: 1 })
  _ = outsider.post_call(Server.acceptances.accept(review_id, 1, grounds, "Worth it"))
  _ = outsider.post_call(Server.acceptances.revoke(review_id, 1, Seen.of("a-guess")))
  _ = outsider.post_call(Server.sign_off.ask(review_id, "Freeze"))
  _ = outsider.post_call(Server.approval.sign(review_id, Seen.of("a-guess")))
  _ = outsider.post_call(Server.approval.decline(review_id, Seen.of("a-guess"), "No"))
  for number in [1, 2] {
    _ = outsider.post_call(Server.baselines.failure(review_id, number, 1))
  }
}

// two_worlds only varies a call that it has seen work, and this one takes a mailed code.
fn reset_a_password(outsider: TestClient) {
  _ = new_user("pat")
  since = checkpoint()
  outsider.send(Server.reset.send_link("pat@example.com"))
  outsider.send(Server.reset.set_password(mailed_code("pat", since), "another-password"))
}

// List what a lower role may use after `except`, so that a route that's added later is refused too.
const only_for_admins = """
  /_calls/people/* except /_calls/people/list /_calls/people/invite /_calls/people/withdraw
  /_calls/people/set_disabled
  """

// This is called for each of two users, on one server. If the test can't make an export work, it
// prints a line to add here, and a release waits for that.
fn set_up_users(name: Str) -> Customer {
  (user, signed_out, admin) = (new_user(name), new_user("old-{name}"), signed_in("admin"))
  expect signed_out.post("/_calls/sign_out", "").status() == 204
  ((clerk, _), (leaver, leaver_id)) =
    (invited("clerk-{name}", :staff), invited("left-{name}", :staff))
  colleague = hold_review(user, name)
  inherit_review(user, admin, name)
  Customer {
    people: [user, colleague],
    staff: [copy admin, copy clerk],  // They may see every user's data.
    staff_only: ["/_calls/people/*"],
    refused: [(signed_out, "/_calls/account/my_name"), (clerk, only_for_admins)],
    leavers: [(leaver, admin.new_call(Server.people.set_disabled(leaver_id, true)))],
  }
}

// Makes each call that the test can't find by itself, and returns the lead's colleague.
fn hold_review(lead: TestClient, name: Str) -> TestClient {
  id = lead.send(Server.reviews.start(ReviewDetails { product: "{name} pump" }))
  colleague = recruit(lead, id, "colleague-{name}", every_duty)
  _ = recruit(lead, id, "guest-{name}", Duties {})
  for teammate in lead.send(Server.team.roster(id)).team {
    _ = lead.send(Server.team.set_duties(id, teammate.id, Edit.of(teammate.duties, every_duty)))
    if teammate.name.starts_with("guest") { lead.send(Server.team.remove(id, teammate.id)) }
  }

  work_on_failure(lead, colleague, id, name)
  close_gate(lead, colleague, id, name)
  colleague
}

fn inherit_review(heir: TestClient, admin: TestClient, name: Str) {
  (founder, founder_id) = invited("founder-{name}")
  id = founder.send(Server.reviews.start(ReviewDetails { product: "{name} stent" }))
  heir.send(Server.team.ask_to_join(id))
  heir_id = founder.send(Server.team.roster(id)).applicants[0].id
  founder.send(Server.team.admit(id, heir_id, Duties { reviewer: true }))
  admin.send(Server.people.set_disabled(founder_id, true))
  heir.send(Server.team.take_over(id))
}

fn work_on_failure(lead: TestClient, colleague: TestClient, id: Str, name: Str) {
  details = FailureDetails { title: "{name} leak" }
  number = lead.send(Server.failures.add(id, details))
  _ = lead.send(Server.failures.reword(id, number, Edit.of(details, details)))
  lead.send(Server.failures.retire(id, number, Seen.of(1), "{name} duplicate"))
  lead.send(Server.failures.restore(id, number, Seen.of(2)))
  rating: RatingDetails? = RatingDetails { seriousness: 5, likelihood: 4, reason: "{name} reason" }
  _ = lead.send(Server.ratings.rate(id, number, Seen.of(1), Edit.of(none, rating)))

  seal = SafeguardDetails { title: "{name} seal", test_plan: "{name} soak", likelihood: 2 }
  safeguard = lead.send(Server.safeguards.propose(id, number, seal))
  _ = lead.send(Server.safeguards.revise(id, safeguard, as_proposed(), Edit.of(seal, seal)))
  colleague.send(Server.verification.record(id, safeguard, as_proposed(), :passed, "{name} report"))
  spare = lead.send(Server.safeguards.propose(id, number, seal))
  lead.send(Server.safeguards.withdraw(id, spare, as_proposed()))
  hand_over(lead, id, lead.send(Server.safeguards.propose(id, number, seal)))
}

// Gives a safeguard that has just been proposed to another engineer.
fn hand_over(lead: TestClient, id: Str, safeguard: SafeguardId) {
  team = lead.send(Server.team.roster(id)).team
  successor = team.first_where(it => it.duties.engineer and not it.is_me) else never
  lead.send(Server.safeguards.hand_over(id, safeguard, as_proposed(), successor.id))
}

// The review's one failure has a proven score of 10.
fn close_gate(lead: TestClient, approver: TestClient, id: Str, name: Str) {
  accept(lead, id, name)
  acceptance = lead.send(Server.register.dossier(id, 1)).acceptance else never
  lead.send(Server.acceptances.revoke(id, 1, Seen.of(acceptance.id)))
  accept(lead, id, name)
  approver.send(Server.approval.decline(id, ask(lead, id, name), "{name} doubt"))
  _ = approver.send(Server.approval.sign(id, ask(lead, id, name)))
  _ = ask(lead, id, name)
}

fn ask(lead: TestClient, id: Str, name: Str) -> Seen<Text> {
  lead.send(Server.sign_off.ask(id, "{name} freeze"))
  Seen.of(lead.send(Server.sign_off.gate(id)).request?.id else never)
}

fn accept(lead: TestClient, id: Str, name: Str) {
  change_count = lead.send(Server.register.dossier(id, 1)).change_count
  seen = Seen.of(Grounds { change_count, limit_revision: 1 })
  lead.send(Server.acceptances.accept(id, 1, seen, "{name} benefit"))
}
