// The addresses that more than one screen works out.

// Leads to a failure as it is today, or as it was in a baseline.
pub fn to_failure(review_id: Str, baseline: Int?, number: Int) -> Href {
  signed = baseline else return "/reviews/{review_id}/failures/{number}"
  "/reviews/{review_id}/baselines/{signed}/failures/{number}"
}
