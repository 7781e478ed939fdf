// What people type into forms. A form shows the message that follows each `where`.
import ./scales { Level }

pub type Title = Text
  where not it.is_blank() and it.char_count() <= 120, "Fill this in, in up to 120 characters."

pub type Label = Text where it.char_count() <= 40, "Keep this to 40 characters."

pub type Explanation = Text
  where not it.is_blank() and it.char_count() <= 2_000, "Fill this in, in up to 2,000 characters."

pub type Remark = Text where it.char_count() <= 2_000, "Keep this to 2,000 characters."

pub type Limit = Int where 1 <= it <= 25, "Choose a score from 1 to 25."

// A score above `limit` isn't acceptable to the team.
pub data ReviewDetails { product: Title, scope: Remark = "", limit: Limit = 9 }

pub data FailureDetails {
  title: Title,
  component: Label = "",
  cause: Remark = "",
  harm: Remark = "",
}

pub data RatingDetails { seriousness: Level, likelihood: Level, reason: Remark = "" }

// `likelihood` is what its engineer expects with the safeguard in place. It has no seriousness.
pub data SafeguardDetails {
  title: Title,
  design: Remark = "",
  test_plan: Explanation,
  likelihood: Level,
}

pub type Outcome = passed | failed
