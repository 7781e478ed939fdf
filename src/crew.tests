// A review with a team, from which most scenes start.
import calls { Edit, ExportCall, Seen }
import csv
import test_tabs { BrowserTab }
import server/scenarios { TestClient }
import ../share/codes { Grounds, Revisions, SafeguardId }
import ../share/details { FailureDetails, Outcome, RatingDetails, ReviewDetails, SafeguardDetails }
import ../share/duties { Duties }
import ../share/scoring { Basis, Risk }
import ./acceptances
import ./account { named, new_user }
import ./agenda
import ./approval
import ./failures
import ./history { ShownEntry }
import ./people
import ./ratings
import ./register { Dossier, FailureSummary, ShownSafeguard }
import ./reviews
import ./safeguards
import ./sign_off
import ./team
import ./verification

pub const every_duty = Duties {
  lead: true,
  reviewer: true,
  engineer: true,
  verifier: true,
  approver: true,
}

// `id` is the review's, and each person's initial is that of their duty. The fields are read-only,
// so each is always the person whom it names. `add` brings in anyone else.
pub type Crew {
  pub readonly id: Text,
  pub readonly lena: TestClient,
  pub readonly rosa: TestClient,
  pub readonly emil: TestClient,
  pub readonly vera: TestClient,
}

pub fn Crew.new() -> Crew {
  lena = new_user("Lena")
  id = lena.send(Server.reviews.start(ReviewDetails { product: "Infusion pump" }))
  rosa = recruit(lena, id, "Rosa", Duties { reviewer: true })
  emil = recruit(lena, id, "Emil", Duties { engineer: true })
  vera = recruit(lena, id, "Vera", Duties { verifier: true })
  Crew { id, lena, rosa, emil, vera }
}

pub fn recruit(lead: TestClient, review_id: Str, name: Str, duties: Duties) -> TestClient {
  newcomer = new_user(name)
  newcomer.send(Server.team.ask_to_join(review_id))
  roster = lead.send(Server.team.roster(review_id))
  lead.send(Server.team.admit(review_id, roster.applicants[0].id, duties))
  newcomer
}

pub fn Crew.add(self, name: Str, duties: Duties) -> TestClient { recruit(@lena, @id, name, duties) }

pub fn Crew.teammate(self, name: Str) -> team.Teammate {
  @lena.send(Server.team.roster(@id)).team.first_where(it => it.name == name)
    else panic("not on the team")
}

pub fn Crew.assign(self, name: Str, duties: Duties) {
  teammate = @teammate(name)
  _ = @lena.send(Server.team.set_duties(@id, teammate.id, Edit.of(teammate.duties, duties)))
}

// The call that would take a teammate off the team.
pub fn Crew.removing(self, name: Str) -> ExportCall<()> {
  Server.team.remove(@id, @teammate(name).id)
}

pub fn Crew.remove(self, name: Str) { @lena.send(@removing(name)) }

// The call by which an admin would disable or enable a teammate's account.
pub fn Crew.disabling(self, name: Str, is_disabled: Bool = true) -> ExportCall<()> {
  Server.people.set_disabled(@teammate(name).id, is_disabled)
}

pub fn Crew.open(self, person: TestClient, screen: Str) -> BrowserTab {
  person.open_tab("/reviews/{@id}{screen}")
}

// Each job on the person's to-do list, as in "verify S3.1".
pub fn Crew.to_do(self, person: TestClient) -> List<Text> {
  person.send(Server.agenda.mine(@id)).jobs.map(job => "{job.need.name} {job.code}")
}

// The review's latest fifty entries, as Rosa reads them.
pub fn Crew.history(self) -> List<Text> {
  as_lines(@rosa.send(Server.history.list(@id, none)).entries)
}

pub fn Crew.history_of(self, number: Int) -> List<Text> {
  as_lines(@rosa.send(Server.history.of_failure(@id, number)))
}

// Gives the oldest first, each as in "Lena retired F1 (Designed out)".
fn as_lines(newest_first: [ShownEntry]) -> List<Text> {
  newest_first.reversed().map(it => {
    line: Text = "{named(it.author)} {it.event.summary}"
    if it.event.detail.is_empty() { line } else { "{line} ({it.event.detail})" }
  })
}

// Has Emil list a failure, and returns its number.
pub fn Crew.list(self, title: Str) -> Int {
  @emil.send(Server.failures.add(@id, FailureDetails { title }))
}

pub fn Crew.reword(self, number: Int, title: Str) {
  change = Edit.of(@summary(number).details, FailureDetails { title })
  _ = @emil.send(Server.failures.reword(@id, number, change))
}

// The calls that would retire and restore the failure as it is now.
pub fn Crew.retiring(self, number: Int, reason: Str) -> ExportCall<()> {
  Server.failures.retire(@id, number, Seen.of(@dossier(@lena, number).change_count), reason)
}

pub fn Crew.restoring(self, number: Int) -> ExportCall<()> {
  Server.failures.restore(@id, number, Seen.of(@dossier(@lena, number).change_count))
}

pub fn Crew.dossier(self, person: TestClient, number: Int) -> Dossier {
  person.send(Server.register.dossier(@id, number))
}

pub fn Crew.summary(self, number: Int) -> FailureSummary { @dossier(@lena, number).summary }

pub fn Crew.rate(self, reviewer: TestClient, number: Int, seriousness: Int, likelihood: Int) {
  dossier = @dossier(reviewer, number)
  earlier = dossier.ratings.first_where(rating => rating.is_mine)?.details
  change = Edit.of(earlier, some(RatingDetails { seriousness, likelihood }))
  _ = reviewer.send(Server.ratings.rate(@id, number, Seen.of(dossier.summary.revision), change))
}

// Has Emil list a failure and Rosa rate it, and returns its number.
pub fn Crew.list_rated(self, title: Str, seriousness: Int, likelihood: Int) -> Int {
  number = @list(title)
  @rate(@rosa, number, seriousness, likelihood)
  number
}

pub fn Crew.scores(self, number: Int) -> List<Int> { scores_of(@summary(number).risk) }

// The panel's score, the proven one and the promised one, or none for a failure that isn't rated.
pub fn scores_of(risk: Risk?) -> List<Int> { Basis.all.filter_map(basis => risk?.score(basis)) }

pub fn cells_of(sheet: Str) -> List<List<Text>> {
  var reader = csv.reader(sheet, ',')
  reader.read_all()
}

// The worksheet's cells under a heading.
pub fn Crew.column(self, heading: Str) -> List<Text> {
  column_of(@lena.get("/worksheets/{@id}").body, heading)
}

pub fn column_of(sheet: Str, heading: Str) -> List<Text> {
  rows = cells_of(sheet)
  at = rows[0].find_where(cell => cell == heading) else panic("no such heading")
  rows[1..].map(row => copy row[at])
}

pub fn clamp(likelihood: Int) -> SafeguardDetails {
  SafeguardDetails { title: "Spring clamp", test_plan: "Open the door 500 times", likelihood }
}

pub fn Crew.propose(self, number: Int, likelihood: Int) -> SafeguardId {
  @emil.send(Server.safeguards.propose(@id, number, clamp(likelihood)))
}

pub fn Crew.revise(self, id: SafeguardId, details: SafeguardDetails) {
  _ = @emil.send(
    Server.safeguards.revise(@id, id, @seen(id), Edit.of(@safeguard(id).details, details))
  )
}

// The calls that would withdraw the safeguard as it is now, and hand it to a teammate.
pub fn Crew.withdrawing(self, id: SafeguardId) -> ExportCall<()> {
  Server.safeguards.withdraw(@id, id, @seen(id))
}

pub fn Crew.handing(self, id: SafeguardId, name: Str) -> ExportCall<()> {
  Server.safeguards.hand_over(@id, id, @seen(id), @teammate(name).id)
}

pub fn Crew.safeguard(self, id: SafeguardId) -> ShownSafeguard {
  @dossier(@lena, id.failure).safeguards[id.number - 1]
}

pub fn Crew.seen(self, id: SafeguardId) -> Seen<Revisions> { Seen.of(@safeguard(id).revisions) }

// What's seen of a safeguard that has just been proposed, against a failure's first wording.
pub fn as_proposed() -> Seen<Revisions> { Seen.of(Revisions { failure: 1, safeguard: 1 }) }

// The call that would record a test of the safeguard as it is now.
pub fn Crew.result(self, id: SafeguardId, outcome: Outcome) -> ExportCall<()> {
  Server.verification.record(@id, id, @seen(id), outcome, "Report 7")
}

pub fn Crew.verify(self, id: SafeguardId, outcome: Outcome) { @vera.send(@result(id, outcome)) }

pub fn Crew.change_settings(self, details: ReviewDetails) {
  saved = @lena.send(Server.reviews.one(@id)).details
  _ = @lena.send(Server.reviews.update(@id, Edit.of(saved, details)))
}

pub fn Crew.set_limit(self, limit: Int) {
  @change_settings(ReviewDetails { ..@lena.send(Server.reviews.one(@id)).details, limit })
}

pub fn Crew.grounds(self, number: Int) -> Seen<Grounds> {
  Seen.of(Grounds {
    change_count: @dossier(@lena, number).change_count,
    limit_revision: @lena.send(Server.reviews.one(@id)).limit_revision,
  })
}

// The calls that would accept the failure as it is now, and revoke its latest acceptance.
pub fn Crew.accepting(self, number: Int) -> ExportCall<()> {
  Server.acceptances.accept(@id, number, @grounds(number), "The benefit outweighs it")
}

pub fn Crew.revoking(self, number: Int) -> ExportCall<()> {
  Server.acceptances.revoke(@id, number, Seen.of(@dossier(@lena, number).acceptance?.id else ""))
}

pub fn Crew.accept(self, number: Int) { @lena.send(@accepting(number)) }

pub fn Crew.standing(self, number: Int) -> Text {
  @summary(number).standing(@lena.send(Server.reviews.one(@id)).details.limit).label
}

// A review whose limit is 9. F1 is rated 5 × 4, and S1.1, which promises 3, has passed, so its
// proven score is 15. F2 is rated 3 × 3, and F3 isn't rated.
pub fn stuck_crew() -> Crew {
  crew = Crew()
  crew.verify(crew.propose(crew.list_rated("Free flow", 5, 4), 3), :passed)
  _ = crew.list_rated("Leak", 3, 3)
  _ = crew.list("Rust")
  crew
}

// The same, once F1 has been accepted and F3 rated 2 × 2.
pub fn ready_crew() -> Crew {
  crew = stuck_crew()
  crew.accept(1)
  crew.rate(crew.rosa, 3, 2, 2)
  crew
}

pub fn Crew.ask(self, name: Str = "Design freeze") { @lena.send(Server.sign_off.ask(@id, name)) }

pub fn Crew.request(self) -> sign_off.ShownRequest? {
  @lena.send(Server.sign_off.gate(@id)).request
}

// The calls that would sign and decline the latest request.
pub fn Crew.signing(self) -> ExportCall<Int> {
  signing_at(@id, @lena.send(Server.sign_off.gate(@id)))
}

pub fn Crew.declining(self, reason: Str) -> ExportCall<()> {
  Server.approval.decline(@id, Seen.of(@request()?.id else ""), reason)
}

// The call that a page which shows this gate would sign with.
pub fn signing_at(review_id: Str, gate: sign_off.Gate) -> ExportCall<Int> {
  outdated = gate.briefing?.outdated.map(it => it.number) else []
  Server.approval.sign(review_id, Seen.of(gate.request?.id else ""), shown_outdated: outdated)
}

pub fn Crew.add_approver(self) -> TestClient { @add("Quinn", Duties { approver: true }) }

// Has Lena ask for "Design freeze", and a new approver sign it. Returns that approver, Quinn.
pub fn Crew.freeze(self) -> TestClient {
  quinn = @add_approver()
  @ask()
  _ = quinn.send(@signing())
  quinn
}

// A review with a failure of each kind. Its limit is 9, and its scores, worked out by hand, are:
//
//                      panel  proven  promised
//     F1 Glare           5       5       5      ties with F2, which is more serious
//     F2 Free flow      20       5       5      verified
//     F3 Overdose       20      20       4      two promises
//     F4 Flat battery   12      12      12      its test failed
//     F5 Leak            9       9       9      just at the limit
//     F6 Rust                                   not rated
//     F7 Old clamp      25      25       5      retired
pub fn busy_crew() -> Crew {
  crew = Crew()
  _ = crew.list_rated("Glare", 1, 5)
  crew.verify(crew.propose(crew.list_rated("Free flow", 5, 4), 1), :passed)
  overdose = crew.list_rated("Overdose", 4, 5)
  for likelihood in [3, 1] { _ = crew.propose(overdose, likelihood) }
  crew.verify(crew.propose(crew.list_rated("Flat battery", 3, 4), 1), :failed)
  _ = crew.list_rated("Leak", 3, 3)
  _ = crew.list("Rust")
  _ = crew.propose(crew.list_rated("Old clamp", 5, 5), 1)
  crew.lena.send(crew.retiring(7, "Designed out"))
  crew
}
