// The addresses that more than one screen works out.

// Leads to a failure as it is today, or as it was in a baseline.
pub fn to_failure(review_id: Str, number: Int, baseline: Int? = none) -> Href {
  signed = baseline else return "/reviews/{review_id}/failures/{number}"
  "/reviews/{review_id}/baselines/{signed}/failures/{number}"
}

pub fn to_baseline(review_id: Str, number: Int) -> Href {
  "/reviews/{review_id}/baselines/{number}"
}
