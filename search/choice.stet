// Picks the disjoint candidates of a tangle that score the most, by whichever method finishes.
//
// Passes suit any tangle, but take exponential time if many records are in play at once. Pairing
// doesn't, but only suits candidates that are all one to one, and can run out of steps in a long
// tangle that passes would finish. So it's tried after the first pass, and before the wider ones.
import ./alternatives { Alternatives }
import ./budget { Budget, OutOfSteps }
import ./candidates { Candidate }
import ./cycles { Cycles }
import ./ledger { Ledger }
import ./pairing
import ./passes { Passes }
import ./readings { Edge, Paths, Swap }
import ./rivals

// A search that didn't finish still gives a reading. Its candidates are positions in the tangle.
pub type Choice = finished(Best) | unfinished(List<Size>)

// A best reading, all of the others, and the rivals that show which of its matches are in doubt.
pub data Best { chosen: List<Size>, alternatives: Alternatives, rivals: List<Swap> }

pub fn choose(ledger: Ledger, tangle: [Candidate]) -> Choice {
  if tangle.all(candidate => candidate.records.size == 2) {
    if by_first_pass(ledger, tangle) is some(best) { return :finished(best) }
    if by_pairing(ledger, tangle) is some(best) { return :finished(best) }
  }

  var passes = Passes.new(ledger, tangle)
  if by_wider_passes(ledger, tangle, edit passes) is some(best) { return :finished(best) }
  :unfinished(passes.best_so_far())
}

// Each of these three has its own steps, and returns none if it gives up.

fn by_first_pass(ledger: Ledger, tangle: [Candidate]) -> Best? {
  var budget = Budget.new(ledger.options.max_steps)
  edges = Passes.new(ledger, tangle).first_alone(edit budget) catch OutOfSteps { return none }
  from_pass(ledger, tangle, try edges, edit budget)
}

fn by_pairing(ledger: Ledger, tangle: [Candidate]) -> Best? {
  var budget = Budget.new(ledger.options.max_steps)
  (chosen, pairings) = pairing.solve(ledger, tangle, edit budget) catch OutOfSteps { return none }
  cycles = Cycles.new(tangle, pairings, chosen)
  with_rivals(ledger, tangle, chosen, :cycles(cycles), edit budget)
}

fn by_wider_passes(ledger: Ledger, tangle: [Candidate], edit passes: Passes) -> Best? {
  var budget = Budget.new(ledger.options.max_steps)
  edges = passes.widen(edit budget) catch OutOfSteps { return none }
  from_pass(ledger, tangle, edges, edit budget)
}

fn from_pass(
  ledger: Ledger,
  tangle: [Candidate],
  edges: [List<Edge>],
  edit budget: Budget,
) -> Best? {
  with_rivals(ledger, tangle, readings.first(edges), :paths(Paths.new(edges)), edit budget)
}

fn with_rivals(
  ledger: Ledger,
  tangle: [Candidate],
  take chosen: List<Size>,
  take alternatives: Alternatives,
  edit budget: Budget,
) -> Best? {
  swaps = rivals.find(ledger.kinds, tangle, chosen, alternatives, edit budget) catch OutOfSteps {
    return none
  }

  Best { chosen, alternatives, rivals: swaps }
}
