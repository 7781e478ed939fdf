// The failures that stand in the way of sign-off.
import fields
import extra/data_table
import ../../share/codes { failure_code }
import ../../src/sign_off { Blocker, Obstacle }
import ./links

table explain(obstacle: Obstacle) -> Str {
  :unrated    => "Nobody has rated it."
  :outdated   => "It has no rating for its current wording."
  :over_limit => "It's over the limit, and isn't accepted."
  :own_pass   => "One of its safeguards is now with the person who passed it. Hand that to another engineer, or have someone else test it."
}

data Line { number: Int, title: Text, why: Text }

Line is fields.Fields

pub view Blockers(review_id: Text, blockers: List<Blocker>) {
  live columns = [
    data_table.column("title", "Failure", sortable: false, cell_class: "wrap"),
    data_table.column("why", "Why", sortable: false, cell_class: "wrap"),
  ]
  live lines = blockers.map(it => Line {
    number: it.number,
    title: it.title,
    why: it.obstacles.map(obstacle => Text(explain(obstacle))).join(" "),
  })

  live table = data_table.table(@lines, line => "{line.number}", @columns)

  <section class="stack blockers">
    <h2>"{blockers.size.with_noun("failure stands", "failures stand")} in the way of sign-off"</h2>
    <data_table.Table table={@table} label="Failures that stand in the way">
      view cell(line, field) {
        match field {
          "title" => {
            <span class="code">{failure_code(line.number)}</span>" "
            <a class="row-link" href={links.to_failure(review_id, line.number)}>{line.title}</a>
          }
          else => <span class="why">{line.why}</span>
        }
      }
    </data_table.Table>
    if @table.page_count > 1 { <data_table.Footer table={@table}/> }
  </section>
}
