// Where a failure stands today. A promise makes no difference to that.
import ./scoring { Risk }

// Signed worksheets have these labels, so read src/worksheet_columns.stet before changing one.
pub table Standing | label: Str {
  over             | "Over limit"
  accepted         | "Accepted"
  within           | "Within limit"
  unrated          | "Not rated"
  retired          | "Retired"
}

pub fn Standing.on(risk: Risk?, limit: Int, is_retired: Bool, is_accepted: Bool) -> Standing {
  claim (result is :within)
    == (not is_retired and risk is some(known) and known.score(:proven) <= limit)
  claim (result is :over | :accepted)
    == (not is_retired and risk is some(known) and known.score(:proven) > limit)
  claim if result is :over | :accepted { (result is :accepted) == is_accepted }

  if is_retired { return :retired }
  rated = risk else return :unrated
  if not rated.is_over(limit, :proven) { return :within }
  if is_accepted { :accepted } else { :over }
}
