// Does the same two jobs as knots.stet, by a pass that tells twins apart, and so lists every best
// reading. That only works if few records are in play at once, as in a chain of dates. But then it
// works however long the chain is, and however many of its groups a packing would use in part.
import ./budget { Budget }
import ./candidates { Candidate }
import ./knots { Cheapest }
import ./ledger { Ledger, Record }
import ./passes { Passes }
import ./readings { Edge, Swap, Paths }
import ./rivals
import ./worth { Worth }

const steps_to_plan_a_candidate = 500

// `members` are a knot's positions in the tangle, in order. `best` has a best reading of them.
pub fn cheapest(
  ledger: Ledger,
  tangle: [Candidate],
  worths: [Worth],
  members: [Size],
  best: Set<Size>,
  edit budget: Budget,
) -> Cheapest {
  edges = list_cheapest(ledger, tangle, worths, members, best, edit budget).edges
  Cheapest {
    chosen: readings.first(edges).map(at => members[at]),
    contenders: readings.all_candidates(edges).keys().sorted().map(at => members[at]),
  }
}

// Between them, these swaps remove each chosen candidate that a cheapest reading does without.
pub fn equally_cheap(
  ledger: Ledger,
  tangle: [Candidate],
  worths: [Worth],
  members: [Size],
  chosen: Set<Size>,
  edit budget: Budget,
) -> List<Swap> {
  all = list_cheapest(ledger, tangle, worths, members, chosen, edit budget)
  edges = readings.reordered(all.edges, at => chosen.has(members[at]))
  swaps = rivals.find(
    all.ledger.kinds,
    all.knot,
    readings.first(edges),
    :paths(Paths.new(edges)),
    edit budget,
  )
  swaps.map(swap => Swap {
    removed: swap.removed.map(at => members[at]),
    added: swap.added.map(at => members[at]),
  })
}

// A knot as a tangle of its own, and the edges of its cheapest best readings.
type Listing { ledger: Ledger, knot: List<Candidate>, edges: List<List<Edge>> }

fn list_cheapest(
  ledger: Ledger,
  tangle: [Candidate],
  worths: [Worth],
  members: [Size],
  best: Set<Size>,
  edit budget: Budget,
) -> Listing {
  budget.spend(members.size * steps_to_plan_a_candidate)
  records = Set.of(members.flat_map(at => tangle[at].records)).keys().sorted()
  excerpt = ledger.excerpt(records)
  knot = members.map(at => Candidate {
    records: tangle[at].records.map(
      record => Record(records.partition_point(each => each < record))
    ),
    difference: tangle[at].difference,
  })

  start = List.filled_by(members.size, at => Size(at)).filter(at => best.has(members[at]))
  edges = readings.cheapest(
    Passes.new(excerpt, knot, start).unlimited(edit budget),
    at => -worths[members[at]].negated_cost,
  )
  Listing { ledger: excerpt, knot, edges }
}
