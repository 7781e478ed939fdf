// The two scales that reviewers rate on.

pub type Level = Int where 1 <= it <= 5, "Choose a level from 1 to 5."

pub const levels: List<Level> = [1, 2, 3, 4, 5]

pub table Scale | label: Str {
  seriousness   | "Seriousness"
  likelihood    | "Likelihood"
}

pub fn Scale.named(self, level: Level) -> Text { "{level} {@word(level)}" }

pub table Scale.word(self, level: Level) -> Str {
  :seriousness | 1 => "Negligible"
  :seriousness | 2 => "Minor"
  :seriousness | 3 => "Serious"
  :seriousness | 4 => "Critical"
  :seriousness | _ => "Catastrophic"
  :likelihood  | 1 => "Improbable"
  :likelihood  | 2 => "Remote"
  :likelihood  | 3 => "Occasional"
  :likelihood  | 4 => "Probable"
  :likelihood  | _ => "Frequent"
}

pub table Scale.meaning(self, level: Level) -> Str {
  :seriousness | 1 => "Inconvenience or brief discomfort"
  :seriousness | 2 => "An injury that needs no treatment"
  :seriousness | 3 => "An injury that needs treatment"
  :seriousness | 4 => "Lasting or life-threatening injury"
  :seriousness | _ => "Death"
  :likelihood  | 1 => "1 in a million uses, or fewer"
  :likelihood  | 2 => "About 1 in 100,000 uses"
  :likelihood  | 3 => "About 1 in 10,000 uses"
  :likelihood  | 4 => "About 1 in 1,000 uses"
  :likelihood  | _ => "1 in 100 uses, or more"
}
