// Finds the rivals of a tangle's best reading, within the budget.
//
// A match is called certain if no rival removes it. So the rivals that put a match in doubt come
// first, and the search isn't finished without all of those. Any others only show more choices.
import ./alternatives { Alternatives }
import ./budget { Budget, OutOfSteps }
import ./candidates { Candidate }
import ./ledger { Record }
import ./readings { Swap }
import ./twins { Families }

// This covers the match that the caller gets, and checking it.
pub const steps_to_show_a_match = 300

// When many readings tie, further rivals would fill any budget, so they get a tenth of what's left.
const parts_for_further_rivals = 10

// Each tangle keeps to this by itself, so that its rivals don't depend on another's records.
const rivals_for_a_contested_match = 20

// A reading's rivals so far, and the chosen candidates that they remove.
pub type Rivals { pub readonly swaps: Set<Swap>, pub readonly in_doubt: Set<Size> }

pub fn Rivals.new() -> Rivals { Rivals { swaps: Set(), in_doubt: Set() } }

pub fn Rivals.add(edit self, swap: Swap) {
  @swaps.add(swap)
  @in_doubt.extend(swap.removed)
}

// Whether a swap removes a match that no rival does yet. There's always room for one that does.
pub fn Rivals.is_new_doubt(self, swap: Swap) -> Bool {
  swap.removed.any(at => not @in_doubt.has(at))
}

// Whether there's room for a rival that puts no other match in doubt.
pub fn Rivals.has_room(self) -> Bool { @swaps.size < @in_doubt.size * rivals_for_a_contested_match }

// `chosen` is a best reading, and `alternatives` has all of the others.
pub fn find(
  kinds: [Record],
  tangle: [Candidate],
  chosen: [Size],
  alternatives: Alternatives,
  edit budget: Budget,
) -> List<Swap> {
  owners = twins.owners_of(tangle, chosen)
  families = Families.new(kinds, tangle, owners)
  exchanges = families.exchanges()
  var found = Found { rivals: Rivals.new(), shown: Set.of(chosen) }
  for swap in exchanges {
    if found.rivals.is_new_doubt(swap) { found.add(swap, edit budget) }
  }

  // A best reading would be better still with one more match, so one that lacks a chosen match must
  // have a candidate that overlaps it.
  for candidate in alternatives.candidates() {
    if found.threatens(candidate, tangle, owners) {
      found.follow(candidate, alternatives, families, tangle, edit budget)
    }
  }

  var spare = budget.share(parts_for_further_rivals)
  found.add_further(exchanges, alternatives, families, tangle, edit spare) catch OutOfSteps {}
  found.rivals.swaps.keys()
}

// The rivals so far, and the candidates that are chosen, or that one of them adds.
type Found { rivals: Rivals, shown: Set<Size> }

fn Found.add(edit self, swap: Swap, edit budget: Budget) {
  if @rivals.swaps.has(swap) { return }
  budget.spend((swap.removed.size + swap.added.size) * steps_to_show_a_match)
  @rivals.add(swap)
  @shown.extend(swap.added)
}

// Adds a rival for a candidate, which then counts as shown, even if the rival has other twins in
// its place.
fn Found.follow(
  edit self,
  candidate: Size,
  alternatives: Alternatives,
  families: Families,
  tangle: [Candidate],
  edit budget: Budget,
) {
  if families.shortened(alternatives.swap_with(candidate, tangle, edit budget)) is some(swap) {
    @add(swap, edit budget)
  }

  @shown.add(candidate)
}

// Whether a candidate would take a record from a chosen match that no swap removes yet.
fn Found.threatens(self, candidate: Size, tangle: [Candidate], owners: Map<Record, Size>) -> Bool {
  not @shown.has(candidate) and tangle[candidate].records.any(record => {
    owners.get(record) is some(owner) and not @rivals.in_doubt.has(owner)
  })
}

// While there's room, adds each exchange of twins, and a swap for each candidate that isn't shown.
fn Found.add_further(
  edit self,
  exchanges: [Swap],
  alternatives: Alternatives,
  families: Families,
  tangle: [Candidate],
  edit budget: Budget,
) {
  for swap in exchanges {
    if @rivals.has_room() { @add(swap, edit budget) }
  }

  for candidate in alternatives.candidates() {
    if @rivals.has_room() and not @shown.has(candidate) {
      @follow(candidate, alternatives, families, tangle, edit budget)
    }
  }
}
