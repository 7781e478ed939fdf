// A review as a spreadsheet, for the team's risk file. It has a row for each safeguard, and one for
// each failure that has none.
import csv
import error
import server/backend { User }
import server/http { Request }
import server/sheets
import server/verbs { Verbs }
import ../share/codes { baseline_code, failure_code }
import ../share/scoring { Basis }
import ./access { Member }
import ./baselines { ShownBaseline }
import ./register { Dossier, FailureSummary, ShownAcceptance, ShownSafeguard }
import ./state { State, database }

const failure_headings: List<Text> = [
  "No.", "Failure", "Part", "Cause", "Harm", "Standing", "Limit",
]

const score_headings: List<Text> = [
  "Seriousness", "Panel's likelihood", "Panel's score", "Proven likelihood", "Proven score",
  "Promised likelihood", "Promised score", "Ratings for earlier wording",
]

const safeguard_headings: List<Text> = [
  "Safeguard no.",
  "Safeguard",
  "Design",
  "Test",
  "Expected likelihood",
  "Engineer",
  "Engineer's email",
  "Status",
  "Verifier",
  "Verifier's email",
  "Evidence",
  "Tested at",
]

const acceptance_headings: List<Text> = ["Accepted by", "Reason for acceptance"]

const baseline_headings: List<Text> = ["Baseline", "Signed by", "Signed at"]

pub fn add_downloads(edit router: backend.Router) {
  router.read("GET /worksheets/:review_id", (user: User, request: Request, review_id: Text) => {
    accounts = database.members()
    database.read(request, db => {
      member = access.enter(db, user, review_id) catch _ { fail error.not_found() }
      limit = access.review(db, member).details.limit
      sheets.download("risk-worksheet.csv", write(register.dossiers(db, accounts, member), limit))
    })
  })

  router.read(
    "GET /worksheets/:review_id/:number",
    (user: User, request: Request, review_id: Text, number: Int) => {
      database.read(request, db => {
        sheet = write_baseline(db, access.enter(db, user, review_id), number) catch _ {
          fail error.not_found()
        }

        sheets.download("risk-worksheet-{baseline_code(number)}.csv", sheet)
      })
    },
  )
}

fn write_baseline(db: State, member: Member, number: Int) -> csv.Writer {
  (baseline, snapshot) = (baselines.shown(db, member, number), access.snapshot(db, member, number))
  dossiers = snapshot.failures.map(filed => baselines.dossier(snapshot, filed))
  write(
    dossiers,
    snapshot.review.details.limit,
    baseline: baseline,
    has_retirement_column: snapshot.has_retirement_column,
  )
}

fn write(
  dossiers: [Dossier],
  limit: Int,
  baseline: ShownBaseline? = none,
  has_retirement_column: Bool = true,
) -> csv.Writer {
  var headings = failure_headings + score_headings + safeguard_headings + acceptance_headings
  if has_retirement_column { headings.push("Reason for retiring") }
  if baseline is not none { headings += baseline_headings }
  var sheet = csv.Writer.for_people(',')
  sheet.write_row(headings)
  for dossier in dossiers {
    start = failure_cells(dossier.summary, limit) + score_cells(dossier.summary)
    var end = acceptance_cells(dossier.acceptance)
    if has_retirement_column { end.push(dossier.summary.retired_for else "") }
    end += baseline_cells(baseline)
    if dossier.safeguards.is_empty() { sheet.write_row(start + blanks(safeguard_headings) + end) }
    for safeguard in dossier.safeguards {
      sheet.write_row((copy start) + safeguard_cells(safeguard) + (copy end))
    }
  }

  sheet
}

fn failure_cells(failure: FailureSummary, limit: Int) -> List<Text> {
  details = failure.details
  [
    failure_code(failure.number),
    details.title,
    details.component,
    details.cause,
    details.harm,
    failure.standing(limit).label,
    "{limit}",
  ]
}

fn score_cells(failure: FailureSummary) -> List<Text> {
  risk = failure.risk else return blanks(score_headings)
  var cells: List<Text> = ["{risk.seriousness}"]
  for basis in Basis.all {
    cells.push("{risk.likelihood(basis)}")
    cells.push("{risk.score(basis)}")
  }

  cells.push("{failure.outdated_count}")
  cells
}

fn safeguard_cells(safeguard: ShownSafeguard) -> List<Text> {
  (details, last_test) = (safeguard.details, safeguard.last_test)
  caveat = if last_test?.is_outdated == true {
    " (tested before its failure was reworded)"
  } else {
    ""
  }

  [
    safeguard.id.code(),
    details.title,
    details.design,
    details.test_plan,
    "{details.likelihood}",
    safeguard.engineer.name,
    safeguard.engineer.email,
    "{safeguard.status.label}{caveat}",
    last_test?.verifier.name else "",
    last_test?.verifier.email else "",
    last_test?.evidence else "",
    if last_test is some(done) { "{done.at}" } else { "" },
  ]
}

fn acceptance_cells(latest: ShownAcceptance?) -> List<Text> {
  match latest {
    some(acceptance) if acceptance.ending is none => [acceptance.lead.email, acceptance.reason]
    else => blanks(acceptance_headings)
  }
}

fn baseline_cells(baseline: ShownBaseline?) -> List<Text> {
  signed = baseline else return []
  ["{baseline_code(signed.number)} {signed.name}", signed.approver.email, "{signed.signed_at}"]
}

fn blanks(headings: [Text]) -> List<Text> { List.filled(headings.size, Text("")) }
