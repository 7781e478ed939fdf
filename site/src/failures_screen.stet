// The register: every failure in a review, to search, sort and filter.
import fields
import icons { Icon }
import extra/data_table { DataTable }
import ../../share/codes { failure_code }
import ../../src/register { FailureSummary }
import ../../src/reviews
import ./failure_forms { NewFailureForm }
import ./review_layout { ReviewLayout }

data Line { number: Int, title: Text, component: Text, standing: Text }

Line is fields.Fields

fn Line.new(failure: FailureSummary) -> Line {
  Line {
    number: failure.number,
    title: failure.details.title,
    component: failure.details.component,
    standing: if failure.retired_for is none { "Open" } else { "Retired" },
  }
}

view FailuresScreen(review_id: Text) at "/reviews/{review_id}/failures" in ReviewLayout {
  live review = await Server.reviews.one(review_id)
  live failures = await Server.register.list(review_id)
  var is_adding = false

  <title>"Failures"</title>
  <header>
    <hgroup>
      <h1>"Failures"</h1><p>"Every way that the team thinks this product could fail."</p>
    </hgroup>
    if not @review.my_duties.is_empty() {
      <button class="primary" on.click={@is_adding = true}>
        <Icon name={icons.plus}/>"List a failure"
      </button>
    }
  </header>
  <FailureTable review_id={review_id} lines={@failures.map(failure => Line(failure))}/>
  if @is_adding {
    <NewFailureForm review_id={review_id} on.close={@is_adding = false}/>
  }
}

view FailureTable(review_id: Text, lines: List<Line>) {
  live columns = [
    data_table.column("number", "No.", cell_class: "card-top"),
    data_table.column("title", "Failure", cell_class: "wrap"),
    data_table.column("component", "Part", filter: true),
    data_table.column("standing", "Standing", filter: true),
  ]
  live table = data_table.table(lines, line => "{line.number}", @columns, default_sort: "number")

  <DataTable table={@table} label="Register of failures" empty="Nobody has listed a failure yet.">
    view cell(line, field) {
      match field {
        "number" => <span class="code">{failure_code(line.number)}</span>
        "title" => <a class="row-link" href="/reviews/{review_id}/failures/{line.number}">
          {line.title}
        </a>
        else => "{@table.cell_text(line, field)}"
      }
    }
  </DataTable>
}
