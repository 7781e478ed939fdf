// How the page speaks of a baseline.
import ../../share/codes { baseline_code }
import ../../src/baselines { ShownBaseline }

pub fn title_of(baseline: ShownBaseline) -> Text {
  "{baseline_code(baseline.number)} {baseline.name}"
}
