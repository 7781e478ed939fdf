// How the page speaks of a baseline. A view that can show either today's review or a signed one
// takes `baseline: Int?`, which is the baseline's number, or none for today.
import ../../share/codes { baseline_code }
import ../../share/scoring { Basis }
import ../../src/baselines { ShownBaseline }

pub fn title_of(baseline: ShownBaseline) -> Text {
  "{baseline_code(baseline.number)} {baseline.name}"
}

pub fn as_of(baseline: Int?) -> Str {
  if baseline is none { "today" } else { "at signing" }
}

pub fn heading_of(basis: Basis, baseline: Int?) -> Text {
  if basis is :proven { "Proven {as_of(baseline)}" } else { basis.label }
}
