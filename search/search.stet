// Runs the search's stages on each cluster, and gathers what they find in the caller's terms.
import ../outcome { Match, Outcome, Positions, Rival }
import ./budget { OutOfSteps }
import ./candidates { Candidate }
import ./choice
import ./ledger { Cluster, Ledger, Record }
import ./options { Options }
import ./tangles

// Fills in all but the leftovers. `cost` is given positions.
pub fn run(ledger: Ledger, options: Options, cost: fn(Size, Size) -> Int) -> Outcome {
  var outcome = Outcome {}
  for cluster in ledger.clusters() { add_cluster(edit outcome, ledger, cluster, options, cost) }

  outcome.certain.sort_by(each => each.left[0])
  outcome.contested.sort_by(each => each.left[0])
  outcome.unconfirmed.sort_by(each => each.left[0])
  outcome.rivals.sort_by(rival => rival.instead_of[0].left[0])
  outcome.unfinished.left.sort()
  outcome.unfinished.right.sort()
  outcome
}

fn add_cluster(
  edit outcome: Outcome,
  ledger: Ledger,
  cluster: Cluster,
  options: Options,
  cost: fn(Size, Size) -> Int,
) {
  all = candidates.find_all(ledger, cluster, options) catch OutOfSteps {
    found = candidates.find_greedily(ledger, cluster, options)
    outcome.unconfirmed += found.map(candidate => to_match(ledger, candidate))
    add_positions(edit outcome.unfinished, ledger, cluster.left + cluster.right)
    return
  }

  for positions in tangles.split(all) {
    add_tangle(edit outcome, ledger, positions.map(at => all[at]), options, cost)
  }
}

fn add_tangle(
  edit outcome: Outcome,
  ledger: Ledger,
  tangle: [Candidate],
  options: Options,
  cost: fn(Size, Size) -> Int,
) {
  best = choice.choose(ledger, tangle, options.max_steps)
  swaps = best.rivals else {
    outcome.unconfirmed += matches_at(ledger, tangle, best.chosen)
    records = Set.of(tangle.flat_map(candidate => candidate.records))
    add_positions(edit outcome.unfinished, ledger, records.keys())
    return
  }

  in_doubt = Set.of(swaps.flat_map(swap => swap.removed))
  outcome.certain += matches_at(ledger, tangle, best.chosen.filter(at => not in_doubt.has(at)))
  outcome.contested += matches_at(ledger, tangle, in_doubt.keys())
  outcome.rivals += swaps.map(swap => Rival {
    instead_of: matches_at(ledger, tangle, swap.removed),
    matches: matches_at(ledger, tangle, swap.added),
    extra_cost: swap.extra_cost(at => ledger.cost_of(tangle[at].records, cost)),
  })
}

fn matches_at(ledger: Ledger, tangle: [Candidate], positions: [Size]) -> List<Match> {
  positions.map(at => to_match(ledger, tangle[at])).sorted_by(each => each.left[0])
}

fn to_match(ledger: Ledger, candidate: Candidate) -> Match {
  var groups = Positions {}
  add_positions(edit groups, ledger, candidate.records)
  Match { left: groups.left, right: groups.right, difference: candidate.difference }
}

fn add_positions(edit positions: Positions, ledger: Ledger, records: [Record]) {
  for record in records {
    if ledger.is_left(record) {
      positions.left.push(record)
    } else {
      positions.right.push(record - ledger.left_count)
    }
  }
}
