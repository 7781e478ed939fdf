// How a failure's ratings and safeguards become its scores.
import ./scales { Level }

// What one reviewer thinks of a failure, or what the whole panel does.
pub data Opinion { seriousness: Level, likelihood: Level }

// Signed worksheets have these labels, so read src/worksheet_columns.stet before changing one.
pub table Status | label: Str {
  promised       | "Awaiting test"
  verified       | "Verified"
  failed         | "Test failed"
  withdrawn      | "Withdrawn"
}

// All that a score depends on in a safeguard.
pub data Promise { likelihood: Level, status: Status }

// Which safeguards a score takes into account: none, the verified ones, or those and the untested.
pub table Basis | label: Str {
  panel         | "Panel's rating"
  proven        | "Proven today"
  promised      | "If every promise holds"
}

// There's one seriousness for all three scores, so a safeguard has no way to lower it.
pub data Risk {
  seriousness: Level,
  panel_likelihood: Level,
  proven_likelihood: Level,
  promised_likelihood: Level,
}

pub fn Risk.likelihood(self, basis: Basis) -> Level {
  match basis {
    :panel => @panel_likelihood
    :proven => @proven_likelihood
    :promised => @promised_likelihood
  }
}

pub fn Risk.score(self, basis: Basis) -> Int { @seriousness * @likelihood(basis) }

pub fn Risk.is_over(self, limit: Int, basis: Basis) -> Bool { @score(basis) > limit }

// Returns none if nobody has rated the failure.
pub fn panel_opinion(opinions: [Opinion]) -> Opinion? {
  claim (result is none) == opinions.is_empty()
  claim if result is some(panel) { is_highest_seriousness(opinions, panel.seriousness) }
  claim if result is some(panel) { is_middle_likelihood(opinions, panel.likelihood) }

  gravest = try opinions.max_by(opinion => opinion.seriousness)
  Opinion { seriousness: gravest.seriousness, likelihood: middle_likelihood(opinions) }
}

// The lowest level that more than half of the panel is at or below. For an even panel, that's the
// higher of the two in the middle.
fn middle_likelihood(opinions: [Opinion]) -> Level {
  for level in 1..5 {
    if 2 * opinions.count(opinion => opinion.likelihood <= level) > opinions.size { return level }
  }

  5
}

// Returns none if nobody has rated the failure, since a low score would pass for a safe one.
pub fn assess(opinions: [Opinion], promises: [Promise]) -> Risk? {
  claim (result is none) == opinions.is_empty()
  claim if result is some(risk) { follows_from(risk, opinions, promises) }

  panel = try panel_opinion(opinions)
  proven_likelihood = lowered(panel.likelihood, promises, :verified)
  Risk {
    seriousness: panel.seriousness,
    panel_likelihood: panel.likelihood,
    proven_likelihood,
    promised_likelihood: lowered(proven_likelihood, promises, :promised),
  }
}

fn lowered(start: Level, promises: [Promise], status: Status) -> Level {
  claim result <= start
  claim every promise in promises {
    if promise.status == status { result <= promise.likelihood }
  }

  claim result == start
    or any promise in promises { promise.status == status and promise.likelihood == result }

  var lowest: Level = start
  for promise in promises {
    if promise.status == status and promise.likelihood < lowest { lowest = promise.likelihood }
  }

  lowest
}

// ## What the claims mean

pub spec fn follows_from(risk: Risk, opinions: [Opinion], promises: [Promise]) -> Bool {
  is_highest_seriousness(opinions, risk.seriousness)
    and is_middle_likelihood(opinions, risk.likelihood(:panel))
    and is_lowest(risk, :proven, promises)
    and is_lowest(risk, :promised, promises)
    and every basis: Basis {
      risk.score(basis) == risk.seriousness * risk.likelihood(basis)
    }
}

pub spec fn has_levels(
  opinions: [Opinion],
  promises: [Promise],
  seriousness: Level,
  proven: Level,
) -> Bool {
  opaque

  any risk: Risk {
    follows_from(risk, opinions, promises)
      and risk.seriousness == seriousness
      and risk.proven_likelihood == proven
  }
}

// The same ratings and safeguards never give two different risks.
pub proof fn risk_is_unique(opinions: [Opinion], promises: [Promise], one: Risk, other: Risk) {
  require follows_from(one, opinions, promises), follows_from(other, opinions, promises)
  claim one == other

  below_the_middle(opinions, one.panel_likelihood, other.panel_likelihood)
}

pub proof fn levels_are_those_of(
  opinions: [Opinion],
  promises: [Promise],
  risk: Risk,
  seriousness: Level,
  proven: Level,
) {
  require follows_from(risk, opinions, promises)
  claim has_levels(opinions, promises, seriousness, proven)
    == (risk.seriousness == seriousness and risk.proven_likelihood == proven)
}

spec fn is_highest_seriousness(opinions: [Opinion], level: Level) -> Bool {
  (any opinion in opinions { opinion.seriousness == level })
    and every opinion in opinions { opinion.seriousness <= level }
}

// At most half of the panel is below it, and more than half is at or below it.
spec fn is_middle_likelihood(opinions: [Opinion], level: Level) -> Bool {
  2 * opinions.count(opinion => opinion.likelihood < level) <= opinions.size
    and 2 * opinions.count(opinion => opinion.likelihood <= level) > opinions.size
}

// A level is below the middle just when at least half of the panel is above it.
pub proof fn below_the_middle(opinions: [Opinion], middle: Level, level: Level) {
  require is_middle_likelihood(opinions, middle)

  spec above = opinions.count(opinion => opinion.likelihood > level)
  claim (level < middle) == (2 * above >= opinions.size)

  prove above + opinions.count(opinion => opinion.likelihood <= level) == opinions.size
}

// The likelihood is the lowest among the panel's and those of the safeguards that count.
spec fn is_lowest(risk: Risk, basis: Basis, promises: [Promise]) -> Bool {
  (level, panel) = (risk.likelihood(basis), risk.likelihood(:panel))
  level <= panel
    and (every promise in promises {
      if counts(promise, basis) { level <= promise.likelihood }
    })
    and (level == panel
      or any promise in promises { counts(promise, basis) and promise.likelihood == level })
}

spec fn counts(promise: Promise, basis: Basis) -> Bool {
  promise.status is :verified or (basis is :promised and promise.status is :promised)
}

// ## The harm that must never happen

// A team never takes a failure for safer than its panel said, on promises alone.
pub proof fn talk_lowers_nothing(opinions: [Opinion], promises: [Promise]) {
  claim if assess(opinions, promises) is some(risk) and risk.score(:proven) < risk.score(:panel) {
    any promise in promises { promise.status is :verified }
  }
}

// If even one reviewer says that a failure could kill, no majority or safeguard hides that.
pub proof fn nobody_is_outvoted_on_harm(opinions: [Opinion], promises: [Promise]) {
  claim every opinion in opinions {
    assess(opinions, promises) is some(risk)
      and opinion.seriousness <= risk.score(:promised) <= risk.score(:proven) <= risk.score(:panel)
  }
}
