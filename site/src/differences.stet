// What differs between a baseline and today, with the old and the new values.
import fields
import extra/data_table
import ../../share/codes { baseline_code, failure_code }
import ../../share/details { FailureDetails }
import ../../src/comparison { Comparison, Difference }
import ./links

data Change { key label: Text, was: Text, now: Text }

fn changed(candidates: [(Text, Text, Text)]) -> List<Change> {
  candidates
    .filter(((_, was, now)) => was != now)
    .map(((label, was, now)) => Change { label, was, now })
}

pub view Differences(review_id: Text, comparison: Comparison) {
  live settings = changed([
    ("Product", comparison.old_settings.product, comparison.settings.product),
    ("Scope", comparison.old_settings.scope, comparison.settings.scope),
    ("Highest acceptable score", "{comparison.old_settings.limit}", "{comparison.settings.limit}"),
  ])

  <div class="stack differences">
    if @settings.is_empty() and comparison.differences.is_empty() {
      <p class="empty">
        "No setting, failure wording, score or standing differs from {baseline_code(comparison.baseline.number)}. Safeguards aren't compared."
      </p>
    }
    if not @settings.is_empty() {
      <div class="card settings"><Changes changes={@settings}/></div>
    }
    if not comparison.differences.is_empty() {
      <FailureDifferences review_id={review_id} differences={comparison.differences}/>
    }
  </div>
}

view Changes(changes: List<Change>) {
  if changes.is_empty() { return }
  <dl class="stack facts">
    for change in changes {
      <div>
        <dt>{change.label}</dt>
        <dd class="typed">
          <del>{or_blank(change.was)}</del>" → "<ins>{or_blank(change.now)}</ins>
        </dd>
      </div>
    }
  </dl>
}

fn or_blank(text: Str) -> Text {
  if text.is_blank() { "(blank)" } else { text }
}

data Line {
  number: Int,
  title: Text,
  seriousness: Text,
  panel: Text,
  proven: Text,
  promised: Text,
  standing: Text,
  is_new: Bool,
  rewordings: List<Change>,
}

Line is fields.Fields

fn Line.new(difference: Difference) -> Line {
  now = difference.now
  was = difference.was else now
  Line {
    number: difference.number,
    title: now.wording.title,
    seriousness: figures(was.risk?.seriousness, now.risk?.seriousness),
    panel: figures(was.risk?.score(:panel), now.risk?.score(:panel)),
    proven: figures(was.risk?.score(:proven), now.risk?.score(:proven)),
    promised: figures(was.risk?.score(:promised), now.risk?.score(:promised)),
    standing: from_to(was.verdict.label, now.verdict.label),
    is_new: difference.was is none,
    rewordings: rewordings(was.wording, now.wording),
  }
}

fn figures(was: Int?, now: Int?) -> Text { from_to(figure(was), figure(now)) }

fn figure(score: Int?) -> Text {
  if score is some(known) { "{known}" } else { "–" }
}

fn from_to(was: Str, now: Str) -> Text {
  if was == now { now } else { "{was} → {now}" }
}

fn rewordings(was: FailureDetails, now: FailureDetails) -> List<Change> {
  changed([
    ("What could fail", was.title, now.title),
    ("Part", was.component, now.component),
    ("Cause", was.cause, now.cause),
    ("Harm", was.harm, now.harm),
  ])
}

view FailureDifferences(review_id: Text, differences: List<Difference>) {
  live columns = [
    data_table.column("title", "Failure", sortable: false, cell_class: "wrap"),
    data_table.column("seriousness", "Seriousness", sortable: false),
    data_table.column("panel", "Panel's score", sortable: false),
    data_table.column("proven", "Proven", sortable: false),
    data_table.column("promised", "Promised", sortable: false),
    data_table.column("standing", "Standing", sortable: false),
  ]
  live lines = differences.map(difference => Line(difference))
  live table = data_table.table(@lines, line => "{line.number}", @columns)

  <data_table.Table table={@table} label="Failures that differ">
    view cell(line, field) {
      match field {
        "title" => {
          <div class="wording">
            <p>
              <span class="code">{failure_code(line.number)}</span>" "
              <a class="typed" href={links.to_failure(review_id, line.number)}>{line.title}</a>
              if line.is_new { " " <span class="badge primary">"New"</span> }
            </p>
            <Changes changes={line.rewordings}/>
          </div>
        }
        else => "{@table.cell_text(line, field)}"
      }
    }
  </data_table.Table>
  if @table.page_count > 1 { <data_table.Footer table={@table}/> }
}
