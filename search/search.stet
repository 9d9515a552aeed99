// Runs the search's stages on each cluster, and gathers what they find in the caller's terms.
import ../outcome { Match, Outcome, Positions, Rival }
import ./budget { OutOfSteps }
import ./candidates { Candidate }
import ./choice { Best }
import ./clusters { Cluster }
import ./ledger { Record }
import ./options { Options }
import ./preference { Preference }
import ./tangles

// Fills in all but the leftovers. `may_match` and `cost` are given positions.
pub fn run(
  left: [Int],
  right: [Int],
  may_match: fn(Size, Size) -> Bool,
  options: Options,
  cost: fn(Size, Size) -> Int,
) -> Outcome {
  var outcome = Outcome {}
  for cluster in clusters.split(left, right, options, may_match) {
    add_cluster(edit outcome, cluster, (l, r) => {
      cost(cluster.positions.left[l], cluster.positions.right[r])
    })
  }

  outcome.certain.sort_by(each => each.left[0])
  outcome.contested.sort_by(each => each.left[0])
  outcome.preferred.sort_by(each => each.left[0])
  outcome.unconfirmed.sort_by(each => each.left[0])
  outcome.rivals.sort_by(rival => rival.instead_of[0].left[0])
  outcome.unfinished.left.sort()
  outcome.unfinished.right.sort()
  outcome.cost_unfinished.left.sort()
  outcome.cost_unfinished.right.sort()
  outcome
}

fn add_cluster(edit outcome: Outcome, cluster: Cluster, cost: fn(Size, Size) -> Int) {
  all = candidates.find_all(cluster.ledger) catch OutOfSteps {
    found = candidates.find_greedily(cluster.ledger)
    outcome.unconfirmed += found.map(candidate => to_match(cluster, candidate))
    outcome.unfinished.left += cluster.positions.left
    outcome.unfinished.right += cluster.positions.right
    return
  }

  for positions in tangles.split(all) {
    add_tangle(edit outcome, cluster, positions.map(at => all[at]), cost)
  }
}

fn add_tangle(
  edit outcome: Outcome,
  cluster: Cluster,
  tangle: [Candidate],
  cost: fn(Size, Size) -> Int,
) {
  match take choice.choose(cluster.ledger, tangle) {
    :finished(best) => add_finished(edit outcome, cluster, tangle, best, cost)
    :unfinished(chosen) => {
      outcome.unconfirmed += matches_at(cluster, tangle, chosen)
      add_positions(edit outcome.unfinished, cluster, records_in(tangle))
    }
  }
}

fn add_finished(
  edit outcome: Outcome,
  cluster: Cluster,
  tangle: [Candidate],
  take best: Best,
  cost: fn(Size, Size) -> Int,
) {
  ledger = cluster.ledger

  // Costs have no say in what's certain.
  in_doubt = Set.of(best.rivals.flat_map(swap => swap.removed))
  certain = Set.of(best.chosen.filter(at => not in_doubt.has(at)))
  outcome.certain += matches_at(cluster, tangle, certain.keys())
  if in_doubt.is_empty() { return }

  var reading = Preference { chosen: best.chosen, rivals: best.rivals }
  if tangle.any(candidate => ledger.cost_of(candidate.records, cost) != 0) {
    reading = preference.choose(
      ledger,
      tangle,
      best,
      at => ledger.cost_of(tangle[at].records, cost),
    ) catch OutOfSteps {
      add_positions(edit outcome.cost_unfinished, cluster, records_in(tangle))
      reading
    }
  }

  outcome.contested += matches_at(cluster, tangle, reading.chosen.filter(at => not certain.has(at)))
  outcome.preferred += matches_at(cluster, tangle, reading.preferred)
  outcome.rivals += reading.rivals.map(swap => Rival {
    instead_of: matches_at(cluster, tangle, swap.removed),
    matches: matches_at(cluster, tangle, swap.added),
    extra_cost: swap.extra_cost(at => ledger.cost_of(tangle[at].records, cost)),
  })
}

fn records_in(tangle: [Candidate]) -> List<Record> {
  Set.of(tangle.flat_map(candidate => candidate.records)).keys()
}

fn matches_at(cluster: Cluster, tangle: [Candidate], positions: [Size]) -> List<Match> {
  positions.map(at => to_match(cluster, tangle[at])).sorted_by(each => each.left[0])
}

fn to_match(cluster: Cluster, candidate: Candidate) -> Match {
  var groups = Positions {}
  add_positions(edit groups, cluster, candidate.records)
  Match { left: groups.left, right: groups.right, difference: candidate.difference }
}

fn add_positions(edit positions: Positions, cluster: Cluster, records: [Record]) {
  for record in records {
    if cluster.ledger.is_left(record) {
      positions.left.push(cluster.positions.left[record])
    } else {
      positions.right.push(cluster.positions.right[record - cluster.ledger.left_count])
    }
  }
}
