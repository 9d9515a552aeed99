// Reads the best readings out of the decisions that a pass kept.
//
// A pass gives a list of edges for each turn. Each path through them, from node 0 before the first
// turn to node 0 after the last, is a reading, and they're all equally good. Apart from the choice
// of twins, they're all the best readings that there are.
import ./candidates { Candidate }
import ./tangles

// One turn's decision, which leads from one partial reading to another. Those are numbered afresh
// after each turn. `candidate` is the match that the turn's record starts, if it starts one.
pub data Edge { from: Size, to: Size, candidate: Size? }

// Turns the chosen reading into another that's as good. Both lists have positions in the tangle,
// in order.
pub data Swap { removed: List<Size>, added: List<Size> }

// The candidates of one of the readings.
pub fn first(edges: [List<Edge>]) -> List<Size> {
  first_path(edges).filter_map(edge => edge.candidate)
}

fn first_path(edges: [List<Edge>]) -> List<Edge> {
  var path = List<Edge>(), node = 0
  for turn in reverse edges {
    edge = turn.first_where(edge => edge.to == node) else panic("each kept reading has a way in")
    path.push(edge)
    node = edge.from
  }

  path.reversed()
}

// Returns swaps for the first reading that, between them, add every candidate of the others.
//
// They also remove each of its matches that another reading lacks. A best reading would be better
// still with one more match, so one that lacks a match must have a candidate that overlaps it.
pub fn rivals(tangle: [Candidate], edges: [List<Edge>]) -> List<Swap> {
  path = first_path(edges)
  turns = without_dead_ends(edges)
  var swaps = List<Swap>(), shown = Set.of(path.filter_map(edge => edge.candidate))
  for at, turn in turns {
    for edge in turn.edges {
      candidate = edge.candidate else continue
      if shown.has(candidate) { continue }
      swap = part_with(candidate, tangle, detour(turns, path, at, edge))
      shown.extend(swap.added)
      swaps.push(swap)
    }
  }

  swaps
}

// A turn's edges that are on some path, with one into and one out of each node.
type Turn { edges: List<Edge>, into: Map<Size, Edge>, out_of: Map<Size, Edge> }

fn without_dead_ends(edges: [List<Edge>]) -> List<Turn> {
  var turns = List<Turn>(), live_nodes = Set<Size>.of([0])
  for all in reverse edges {
    live = all.filter(edge => live_nodes.has(edge.to))
    live_nodes = Set.of(live.map(edge => edge.from))
    into = Map.of(live, edge => (edge.to, edge))
    out_of = Map.of(live, edge => (edge.from, edge))
    turns.push(Turn { edges: live, into, out_of })
  }

  turns.reverse()
  turns
}

// Follows an edge of turn `at` both ways until it meets the path, and says how the two differ.
fn detour(turns: [Turn], path: [Edge], at: Size, through: Edge) -> Swap {
  var edges: List<Edge> = [through], start = at, node = through.from
  while node != path[start].from {
    start -= 1
    edge = turns[start].into.get(node) else panic("a live node has a way in")
    edges.push(edge)
    node = edge.from
  }

  var end = at
  node = through.to
  while node != path[end].to {
    end += 1
    edge = turns[end].out_of.get(node) else panic("a live node has a way out")
    edges.push(edge)
    node = edge.to
  }

  before = Set.of(path[start..end + 1].filter_map(edge => edge.candidate))
  after = Set.of(edges.filter_map(edge => edge.candidate))
  Swap { removed: before.difference(after).keys(), added: after.difference(before).keys() }
}

// A detour may make changes that share no records. Each is a tie by itself, since otherwise making
// just the best of them would beat a best reading. So this keeps only the one with the candidate.
fn part_with(candidate: Size, tangle: [Candidate], swap: Swap) -> Swap {
  changed = swap.removed + swap.added
  for part in tangles.split(changed.map(at => tangle[at])) {
    if part.any(at => changed[at] == candidate) {
      return Swap {
        removed: part.filter(at => at < swap.removed.size).map(at => changed[at]).sorted(),
        added: part.filter(at => at >= swap.removed.size).map(at => changed[at]).sorted(),
      }
    }
  }

  panic("a detour adds the candidate that it goes through")
}
