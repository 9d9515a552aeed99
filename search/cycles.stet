// Reads the other best readings of a one-to-one tangle out of its prices.
//
// Each chosen match is a node, and the leftovers share one more. An arc says that one node's left
// record could take another's right record, whose own left record then has to move on. So each
// cycle is a swap, and any best reading differs from the chosen one by some cycles.
import graph { Graph }
import random

import ./budget { Budget }
import ./candidates { Candidate }
import ./ledger { Record }
import ./pairing { Pairings }
import ./readings { Swap }

// With no candidate, an arc leaves a record over: a left one if it leads to the leftovers' node,
// and a right one if it leads from there.
data Arc { from: Size, to: Size, candidate: Size? }

pub type Cycles {
  pub readonly pairings: Pairings,
  // Each node's chosen candidate, or none for the leftovers.
  nodes: List<Size?>,
  // Each node's arcs that are on some cycle.
  arcs: List<List<Arc>>,
  by_candidate: Map<Size, Arc>,
}

const leftovers = 0

const steps_to_try_an_arc = 3
const steps_to_reach_a_node = 10

// `chosen` may be any of the best readings.
pub fn Cycles.new(tangle: [Candidate], take pairings: Pairings, chosen: [Size]) -> Cycles {
  var nodes: List<Size?> = [none], homes = Map<Record, Size>(), all = List<Arc>()
  for at in chosen {
    (node, left, right) = (nodes.size, tangle[at].records[0], tangle[at].records[1])
    nodes.push(at)
    (homes[left], homes[right]) = (node, node)
    if not pairings.needed.has(left) {
      all.push(Arc { from: node, to: leftovers, candidate: none })
    }

    if not pairings.needed.has(right) {
      all.push(Arc { from: leftovers, to: node, candidate: none })
    }
  }

  for at in pairings.tight {
    (left, right) = (tangle[at].records[0], tangle[at].records[1])
    (from, to) = (homes.get(left) else leftovers, homes.get(right) else leftovers)
    if from != to { all.push(Arc { from, to, candidate: at }) }
  }

  whole = Graph.from_edges(nodes.size, all.map(arc => (Int(arc.from), Int(arc.to))))
    else panic("each arc joins two nodes")
  parts = whole.strongly_connected_components().labels
  var arcs = List.filled(nodes.size, List<Arc>()), by_candidate = Map<Size, Arc>()
  for arc in all {
    if parts[arc.from] != parts[arc.to] { continue }
    arcs[arc.from].push(arc)
    if arc.candidate is some(at) { by_candidate[at] = arc }
  }

  Cycles { pairings, nodes, arcs, by_candidate }
}

// If a chain's matches can all move along, taking them in order could give a rival of each length.
pub fn Cycles.candidates(self) -> List<Size> {
  var all = @by_candidate.keys(), rng = random.new(1)
  rng.shuffle(edit all)
  all
}

pub fn Cycles.swap_with(self, candidate: Size, edit budget: Budget) -> Swap {
  first = @by_candidate.get(candidate) else panic("some cycle has the candidate")
  cycle = @shortest_through(first, edit budget)
  Swap {
    removed: cycle.filter_map(arc => @nodes[arc.to]).sorted(),
    added: cycle.filter_map(arc => arc.candidate).sorted(),
  }
}

// The arcs of a shortest cycle that has this one, by a breadth-first search.
fn Cycles.shortest_through(self, first: Arc, edit budget: Budget) -> List<Arc> {
  var ways_in = Map<Size, Arc>.of_pairs([(first.to, first)]), reached: List<Size> = [first.to]
  var next = 0
  while not ways_in.has(first.from) {
    for arc in @arcs[reached[next]] {
      budget.spend(steps_to_try_an_arc)
      if ways_in.has(arc.to) { continue }
      budget.spend(steps_to_reach_a_node)
      ways_in[arc.to] = arc
      reached.push(arc.to)
    }

    next += 1
  }

  var cycle: List<Arc> = [first], node = first.from
  while node != first.to {
    arc = ways_in.get(node) else panic("each node that was reached has a way in")
    cycle.push(arc)
    node = arc.from
  }

  cycle
}
