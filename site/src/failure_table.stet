// The failures as a table to search, sort and filter.
import fields
import extra/data_table { DataTable }
import ../../share/codes { failure_code }
import ../../share/scoring { Risk, Status }
import ../../share/standing { Standing }
import ../../src/register { FailureSummary }
import ./badges { OutdatedMark, Score, StandingMark }
import ./links

// What the table sorts, searches and filters by, which for a standing is its label.
data Line {
  number: Int,
  code: Text,
  title: Text,
  component: Text,
  safeguards: Text,
  proven: Int?,
  promised: Int?,
  standing: Text,
  standing_case: Standing,
  risk: Risk?,
  is_outdated: Bool,
}

Line is fields.Fields

fn Line.new(failure: FailureSummary, limit: Int) -> Line {
  is_retired = failure.retired_for is not none
  risk = if is_retired { none } else { failure.risk }
  standing =
    Standing.on(failure.risk, limit, is_retired: is_retired, is_accepted: failure.is_accepted)
  Line {
    number: failure.number,
    code: failure_code(failure.number),
    title: failure.details.title,
    component: failure.details.component,
    safeguards: progress(failure.safeguards),
    proven: risk?.score(:proven),
    promised: risk?.score(:promised),
    standing: standing.label,
    standing_case: standing,
    risk,
    is_outdated: failure.outdated_count > 0,
  }
}

fn progress(safeguards: [Status]) -> Text {
  words: List<(Status, Text)> = [
    (:verified, "verified"), (:promised, "untested"), (:failed, "failed"),
  ]
  parts = words.filter_map(((status, word)) => {
    count = safeguards.count(it => it == status)
    if count > 0 { some(Text("{count} {word}")) } else { none }
  })

  if parts.is_empty() { "None" } else { parts.join(", ") }
}

pub view FailureTable(
  review_id: Text,
  failures: List<FailureSummary>,
  limit: Int,
  baseline: Int? = none,
) {
  live columns = [
    data_table.column("number", "No.", cell_class: "card-top", also_shows: ["code"]),
    data_table.column("title", "Failure", cell_class: "wrap"),
    data_table.column("component", "Part", filter: true, cell_class: "wide-only"),
    data_table.column("safeguards", "Safeguards"),
    data_table.column("proven", "Proven"),
    data_table.column("promised", "Promised"),
    data_table.column("standing", "Standing", filter: true, cell_class: "card-top"),
  ]
  live lines = failures.map(failure => Line(failure, limit))
  live table = data_table.table(@lines, line => "{line.number}", @columns, default_sort: "number")

  <DataTable table={@table} label="Register of failures" empty="Nobody has listed a failure yet.">
    view cell(line, field) {
      match field {
        "number" => <span class="code">{line.code}</span>
        "title" => {
          <a class="row-link" href={links.to_failure(review_id, line.number, baseline: baseline)}>
            {line.title}
          </a>
          if line.is_outdated { " " <OutdatedMark/> }
        }
        "safeguards" => <span class="progress muted">{line.safeguards}</span>
        "proven" => if line.risk is some(risk) {
          <Score risk={risk} basis={:proven} limit={limit}/>
        }
        "promised" => if line.risk is some(risk) {
          <Score risk={risk} basis={:promised} limit={limit}/>
        }
        "standing" => <StandingMark standing={line.standing_case}/>
        else => "{@table.cell_text(line, field)}"
      }
    }
  </DataTable>
}
