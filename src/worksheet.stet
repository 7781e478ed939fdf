// A review as a spreadsheet, for the team's risk file. It has a row for each safeguard, and one for
// each failure that has none. A baseline's has to stay the same byte for byte, so read the top of
// worksheet_columns.stet before you change how it's written.
import csv
import error
import server/backend { User }
import server/http { Request }
import server/sheets
import server/verbs { Verbs }
import ../share/codes { baseline_code }
import ./access { Member }
import ./baselines { ShownBaseline }
import ./register { Dossier }
import ./state { State, database }
import ./worksheet_columns { Column, Row }

pub fn add_downloads(edit router: backend.Router) {
  router.read("GET /worksheets/:review_id", (user: User, request: Request, review_id: Text) => {
    accounts = database.members()
    database.read(request, db => {
      member = access.enter(db, user, review_id) catch _ { fail error.not_found() }
      limit = access.review(db, member).details.limit
      dossiers = register.dossiers(db, accounts, member)
      sheets.download(
        "risk-worksheet.csv",
        write(worksheet_columns.of_today(), dossiers, limit, none),
      )
    })
  })

  router.read(
    "GET /worksheets/:review_id/:number",
    (user: User, request: Request, review_id: Text, number: Int) => {
      database.read(request, db => {
        sheet = write_baseline(db, access.enter(db, user, review_id), number) catch _ {
          fail error.not_found()
        }

        sheets.download("risk-worksheet-{baseline_code(number)}.csv", sheet)
      })
    },
  )
}

fn write_baseline(db: State, member: Member, number: Int) -> csv.Writer {
  (baseline, snapshot) = (baselines.shown(db, member, number), access.snapshot(db, member, number))
  dossiers = snapshot.failures.map(filed => baselines.dossier(snapshot, filed))
  write(worksheet_columns.of_baseline(snapshot), dossiers, snapshot.review.details.limit, baseline)
}

fn write(
  columns: [Column],
  dossiers: [Dossier],
  limit: Int,
  baseline: ShownBaseline?,
) -> csv.Writer {
  var sheet = csv.Writer.for_people(',')
  sheet.write_row(columns.map(column => Text(column.heading)))
  for dossier in dossiers {
    for at in 0..max(dossier.safeguards.size, 1) {
      row = Row { dossier, safeguard: dossier.safeguards.get(at), limit, baseline }
      sheet.write_row(columns.map(column => row.cell(column) else ""))
    }
  }

  sheet
}
