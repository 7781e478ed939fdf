// Where a failure stands today. A promise makes no difference to that.
import ./scoring { Risk }

pub table Verdict | label: Str {
  over            | "Over limit"
  within          | "Within limit"
  unrated         | "Not rated"
  retired         | "Retired"
}

pub fn Verdict.on(risk: Risk?, limit: Int, is_retired: Bool) -> Verdict {
  claim (result is :within)
    == (not is_retired and risk is some(known) and known.score(:proven) <= limit)

  if is_retired { return :retired }
  rated = risk else return :unrated
  if rated.is_over(limit, :proven) { :over } else { :within }
}
