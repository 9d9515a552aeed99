// Runs the search's stages on each cluster, and gathers what they find in the caller's terms.
import ../outcome { Match, Outcome, Positions, Rival }
import ./budget { OutOfSteps }
import ./candidates { Candidate }
import ./choice
import ./ledger { Cluster, Ledger, Record }
import ./options { Options }
import ./preference { Preference }
import ./tangles

// Fills in all but the leftovers. `cost` is given positions.
pub fn run(ledger: Ledger, options: Options, cost: fn(Size, Size) -> Int) -> Outcome {
  var outcome = Outcome {}
  for cluster in ledger.clusters() { add_cluster(edit outcome, ledger, cluster, options, cost) }

  outcome.certain.sort_by(each => each.left[0])
  outcome.contested.sort_by(each => each.left[0])
  outcome.preferred.sort_by(each => each.left[0])
  outcome.unconfirmed.sort_by(each => each.left[0])
  outcome.rivals.sort_by(rival => rival.instead_of[0].left[0])
  outcome.unfinished.left.sort()
  outcome.unfinished.right.sort()
  outcome.cost_unfinished.left.sort()
  outcome.cost_unfinished.right.sort()
  outcome
}

fn add_cluster(
  edit outcome: Outcome,
  ledger: Ledger,
  cluster: Cluster,
  options: Options,
  cost: fn(Size, Size) -> Int,
) {
  all = candidates.find_all(ledger, cluster, options) catch OutOfSteps {
    found = candidates.find_greedily(ledger, cluster, options)
    outcome.unconfirmed += found.map(candidate => to_match(ledger, candidate))
    add_positions(edit outcome.unfinished, ledger, cluster.left + cluster.right)
    return
  }

  for positions in tangles.split(all) {
    add_tangle(edit outcome, ledger, positions.map(at => all[at]), options, cost)
  }
}

fn add_tangle(
  edit outcome: Outcome,
  ledger: Ledger,
  tangle: [Candidate],
  options: Options,
  cost: fn(Size, Size) -> Int,
) {
  best = choice.choose(ledger, tangle, options.max_steps)
  swaps = best.rivals else {
    outcome.unconfirmed += matches_at(ledger, tangle, best.chosen)
    add_positions(edit outcome.unfinished, ledger, records_in(tangle))
    return
  }

  // Costs have no say in what's certain.
  in_doubt = Set.of(swaps.flat_map(swap => swap.removed))
  certain = Set.of(best.chosen.filter(at => not in_doubt.has(at)))
  outcome.certain += matches_at(ledger, tangle, certain.keys())
  if in_doubt.is_empty() { return }

  var reading = Preference { chosen: best.chosen, rivals: swaps }
  if tangle.any(candidate => ledger.cost_of(candidate.records, cost) != 0) {
    reading = preference.choose(
      ledger,
      tangle,
      best,
      at => ledger.cost_of(tangle[at].records, cost),
      options.max_steps,
    ) catch OutOfSteps {
      add_positions(edit outcome.cost_unfinished, ledger, records_in(tangle))
      reading
    }
  }

  outcome.contested += matches_at(ledger, tangle, reading.chosen.filter(at => not certain.has(at)))
  outcome.preferred += matches_at(ledger, tangle, reading.preferred)
  outcome.rivals += reading.rivals.map(swap => Rival {
    instead_of: matches_at(ledger, tangle, swap.removed),
    matches: matches_at(ledger, tangle, swap.added),
    extra_cost: swap.extra_cost(at => ledger.cost_of(tangle[at].records, cost)),
  })
}

fn records_in(tangle: [Candidate]) -> List<Record> {
  Set.of(tangle.flat_map(candidate => candidate.records)).keys()
}

fn matches_at(ledger: Ledger, tangle: [Candidate], positions: [Size]) -> List<Match> {
  positions.map(at => to_match(ledger, tangle[at])).sorted_by(each => each.left[0])
}

fn to_match(ledger: Ledger, candidate: Candidate) -> Match {
  var groups = Positions {}
  add_positions(edit groups, ledger, candidate.records)
  Match { left: groups.left, right: groups.right, difference: candidate.difference }
}

fn add_positions(edit positions: Positions, ledger: Ledger, records: [Record]) {
  for record in records {
    if ledger.is_left(record) {
      positions.left.push(record)
    } else {
      positions.right.push(record - ledger.left_count)
    }
  }
}
