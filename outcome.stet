// What a reconciliation returns.

// Some records, by their positions in the caller's two lists, in order.
pub data Positions { left: List<Size> = [], right: List<Size> = [] }

// A group from each list, by their positions, in order. `difference` is the left group's total less
// the right's.
pub data Match { left: List<Size>, right: List<Size>, difference: Int = 0 }

// A competing reading. Using `matches` in place of `instead_of` would be exactly as good. It may
// take up leftovers, and leave others. Two rivals may overlap, so each is an alternative by itself.
pub data Rival {
  instead_of: List<Match>,
  matches: List<Match>,
  // What `matches` cost, less what `instead_of` do.
  extra_cost: i128 = 0,
}

// Each record is in exactly one accepted, certain, contested or unconfirmed match, or among the
// leftovers. Each list of matches is in order of their first left records.
pub data Outcome {
  // The caller gave these. The rest of the outcome is judged as if their records weren't there.
  accepted: List<Match> = [],
  // The search finished, and every best reading has these.
  certain: List<Match> = [],
  // The search finished, and found an equally good reading without each of these.
  contested: List<Match> = [],
  // The contested matches that every cheapest best reading has. They're among the contested too.
  preferred: List<Match> = [],
  // These add up, but the search ran out of steps, so there may be better readings.
  unconfirmed: List<Match> = [],
  leftovers: Positions = Positions {},
  // At least one for each contested match, and at most 20 times as many as there are of those.
  rivals: List<Rival> = [],
  // The records, matched or left over, whose search ran out of steps.
  unfinished: Positions = Positions {},
  // The records whose search finished, but whose choice by cost ran out of steps. None of their
  // matches is preferred, and a rival may be cheaper.
  cost_unfinished: Positions = Positions {},
}

// The whole reading, whether certain or not.
pub fn Outcome.matches(self) -> List<Match> { @accepted + @certain + @contested + @unconfirmed }

// The contested matches that aren't preferred, which are the ones still to ask about.
pub fn Outcome.undecided(self) -> List<Match> {
  claim every each in result { @contested.has(each) and not @preferred.has(each) }
  claim every each in @contested { @preferred.has(each) or result.has(each) }

  preferred = Set.of(@preferred)
  @contested.filter(each => not preferred.has(each))
}

// Whether every search finished, so that no reading is better than this one.
pub fn Outcome.is_finished(self) -> Bool {
  @unfinished.left.is_empty() and @unfinished.right.is_empty()
}
