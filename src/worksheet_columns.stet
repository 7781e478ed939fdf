// Each of a worksheet's columns, with its heading and what goes under it.
//
// A baseline's worksheet isn't saved. It's written by this code at each download, and has to stay
// the same byte for byte. So changing a heading, the order or a cell's words would alter baselines
// that are already signed. So would changing the label of a Standing or a Status, or a code in
// share/codes.stet. A new column needs a field in `Snapshot`, as `has_retirement_column` has.
import ../share/codes { baseline_code, failure_code }
import ./baselines { ShownBaseline }
import ./register { Dossier, ShownSafeguard }
import ./rows { Snapshot }

pub table Column      | heading: Str {
  number              | "No."
  failure             | "Failure"
  part                | "Part"
  cause               | "Cause"
  harm                | "Harm"
  standing            | "Standing"
  limit               | "Limit"
  seriousness         | "Seriousness"
  panel_likelihood    | "Panel's likelihood"
  panel_score         | "Panel's score"
  proven_likelihood   | "Proven likelihood"
  proven_score        | "Proven score"
  promised_likelihood | "Promised likelihood"
  promised_score      | "Promised score"
  outdated_count      | "Ratings for earlier wording"
  safeguard_number    | "Safeguard no."
  safeguard           | "Safeguard"
  design              | "Design"
  test_plan           | "Test"
  expected_likelihood | "Expected likelihood"
  engineer            | "Engineer"
  engineer_email      | "Engineer's email"
  status              | "Status"
  verifier            | "Verifier"
  verifier_email      | "Verifier's email"
  evidence            | "Evidence"
  tested_at           | "Tested at"
  accepted_by         | "Accepted by"
  acceptance_reason   | "Reason for acceptance"
  retirement_reason   | "Reason for retiring"
  baseline            | "Baseline"
  signed_by           | "Signed by"
  signed_at           | "Signed at"
}

pub fn of_today() -> List<Column> {
  Column.all.filter(it => it is not :baseline | :signed_by | :signed_at)
}

pub fn of_baseline(snapshot: Snapshot) -> List<Column> {
  Column.all.filter(it => it is not :retirement_reason or snapshot.has_retirement_column)
}

// What one row is about. Today's rows have no baseline, and a failure may have no safeguard.
pub data Row {
  dossier: read Dossier,
  safeguard: read ShownSafeguard?,
  limit: Int,
  baseline: read ShownBaseline?,
}

// Returns none for a cell that's left blank.
pub fn Row.cell(self, column: Column) -> Text? {
  failure = @dossier.summary
  match column {
    :number => failure_code(failure.number)
    :failure => failure.details.title
    :part => failure.details.component
    :cause => failure.details.cause
    :harm => failure.details.harm
    :standing => failure.standing(@limit).label
    :limit => "{@limit}"
    :seriousness => "{try failure.risk?.seriousness}"
    :panel_likelihood => "{try failure.risk?.likelihood(:panel)}"
    :panel_score => "{try failure.risk?.score(:panel)}"
    :proven_likelihood => "{try failure.risk?.likelihood(:proven)}"
    :proven_score => "{try failure.risk?.score(:proven)}"
    :promised_likelihood => "{try failure.risk?.likelihood(:promised)}"
    :promised_score => "{try failure.risk?.score(:promised)}"
    :outdated_count => if failure.risk is none { none } else { "{failure.outdated_count}" }
    :safeguard_number => @safeguard?.id.code()
    :safeguard => @safeguard?.details.title
    :design => @safeguard?.details.design
    :test_plan => @safeguard?.details.test_plan
    :expected_likelihood => "{try @safeguard?.details.likelihood}"
    :engineer => @safeguard?.engineer.name
    :engineer_email => @safeguard?.engineer.email
    :status => status_of(try @safeguard)
    :verifier => @safeguard?.last_test?.verifier.name
    :verifier_email => @safeguard?.last_test?.verifier.email
    :evidence => @safeguard?.last_test?.evidence
    :tested_at => "{try @safeguard?.last_test?.at}"
    :accepted_by => if failure.is_accepted { @dossier.acceptance?.lead.email } else { none }
    :acceptance_reason => if failure.is_accepted { @dossier.acceptance?.reason } else { none }
    :retirement_reason => failure.retired_for
    :baseline => "{baseline_code(try @baseline?.number)} {try @baseline?.name}"
    :signed_by => @baseline?.approver.email
    :signed_at => "{try @baseline?.signed_at}"
  }
}

fn status_of(safeguard: ShownSafeguard) -> Text {
  if safeguard.last_test?.is_outdated != true { return safeguard.status.label }
  "{safeguard.status.label} (tested before its failure was reworded)"
}
