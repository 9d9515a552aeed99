// Reads the best readings out of the decisions that a pass kept.
//
// A pass gives a list of edges for each turn. Each path through them, from node 0 before the first
// turn to node 0 after the last, is a reading, and they're all equally good. Apart from the choice
// of twins, they're all the best readings that there are.
import ./budget { Budget }
import ./candidates { Candidate }
import ./tangles

// One turn's decision, which leads from one partial reading to another. Those are numbered afresh
// after each turn. `candidate` is the match that the turn's record starts, if it starts one.
pub data Edge { from: Size, to: Size, candidate: Size? }

// Turns the chosen reading into another that's as good. Both lists have positions in the tangle,
// in order.
pub data Swap { removed: List<Size>, added: List<Size> }

pub fn Swap.extra_cost(self, cost_of: fn(Size) -> i128) -> i128 {
  @added.sum(cost_of) - @removed.sum(cost_of)
}

// The candidates of one of the readings.
pub fn first(edges: [List<Edge>]) -> List<Size> {
  first_path(edges).filter_map(edge => edge.candidate)
}

// Every candidate of every reading.
pub fn all_candidates(edges: [List<Edge>]) -> Set<Size> {
  Set.of(without_dead_ends(edges).flat_map(turn => turn.filter_map(edge => edge.candidate)))
}

// Leaves only the cheapest readings, by keeping the cheapest ways into each node.
pub fn cheapest(edges: [List<Edge>], cost_of: fn(Size) -> i128) -> List<List<Edge>> {
  var least = Map<Size, i128>.of_pairs([(0, 0)])
  without_dead_ends(edges).map(turn => {
    totals = turn.map(edge => {
      before = least.get(edge.from) else panic("a live node has a way in")
      if edge.candidate is some(at) { before + cost_of(at) } else { before }
    })

    least.clear()
    for at, edge in turn {
      edit total = least.get_or_insert(edge.to, totals[at])
      total = min(total, totals[at])
    }

    var kept = List<Edge>()
    for at, edge in turn {
      if least.get(edge.to) == totals[at] { kept.push(edge) }
    }

    kept
  })
}

// The same readings, with another one first. At each turn, it starts the first match that `accept`
// takes, or else none.
pub fn reordered(edges: [List<Edge>], accept: fn(Size) -> Bool) -> List<List<Edge>> {
  var turns = without_dead_ends(edges), node = 0
  for edit turn in turns {
    at = turn.find_where(
      edge => edge.from == node and edge.candidate is some(each) and accept(each)
    )
      else turn.find_where(edge => edge.from == node and edge.candidate is none)
      else panic("a best reading has a path")
    node = turn[at].to
    turn.swap(0, at)
  }

  turns
}

fn first_path(edges: [List<Edge>]) -> List<Edge> {
  var path = List<Edge>(), node = 0
  for turn in reverse edges {
    edge = turn.first_where(edge => edge.to == node) else panic("each kept reading has a way in")
    path.push(edge)
    node = edge.from
  }

  path.reversed()
}

// The first reading's path, and those of the others that are as good.
pub type Paths {
  // Each turn's edges that are on some path, and how many edges the pass gave.
  pub readonly edges: List<List<Edge>>,
  pub readonly count_with_dead_ends: Int,
  path: List<Edge>,
  routes: List<Routes>,
  forks: Map<Size, Fork>,
}

// The first edge that's on some path, and starts some candidate.
data Fork { turn: Size, edge: Edge }

const steps_to_follow_a_turn = 100

pub fn Paths.new(all: [List<Edge>]) -> Paths {
  (path, edges) = (first_path(all), without_dead_ends(all))
  var routes = List.filled(edges.size, Routes {})
  for at, step in path {
    var into = Map<Size, Route>()
    for position, edge in edges[at] {
      rest = if edge.from == step.from { Route {} } else { route(routes[at - 1].into, edge.from) }
      keep_better(edit into, edge.to, rest.through(position, edge, step))
    }

    routes[at].into = into
  }

  for at, step in reverse path {
    var out_of = Map<Size, Route>()
    for position, edge in edges[at] {
      rest = if edge.to == step.to { Route {} } else { route(routes[at + 1].out_of, edge.to) }
      keep_better(edit out_of, edge.from, rest.through(position, edge, step))
    }

    routes[at].out_of = out_of
  }

  var forks = Map<Size, Fork>()
  for at, turn in edges {
    for edge in turn {
      if edge.candidate is some(each) and not forks.has(each) {
        forks[each] = Fork { turn: at, edge }
      }
    }
  }

  Paths { edges, count_with_dead_ends: all.sum(turn => turn.size), path, routes, forks }
}

pub fn Paths.candidates(self) -> List<Size> { @forks.keys() }

pub fn Paths.swap_with(self, candidate: Size, tangle: [Candidate], edit budget: Budget) -> Swap {
  fork = @forks.get(candidate) else panic("some path has the candidate")
  part_with(candidate, tangle, @detour(fork.turn, fork.edge, edit budget))
}

// For each node of a turn, its best routes from and to the first path.
type Routes { into: Map<Size, Route> = Map(), out_of: Map<Size, Route> = Map() }

// Joins a node with the first path. `edge` is the position of the node's own edge in its turn, and
// `kept` counts the first path's matches that the route has too.
data Route { edge: Size = 0, length: Int = 0, kept: Int = 0 }

fn without_dead_ends(edges: [List<Edge>]) -> List<List<Edge>> {
  var turns = List<List<Edge>>(), live_nodes = Set<Size>.of([0])
  for all in reverse edges {
    live = all.filter(edge => live_nodes.has(edge.to))
    live_nodes = Set.of(live.map(edge => edge.from))
    turns.push(live)
  }

  turns.reverse()
  turns
}

// Adds an edge of the turn at which the first path has `step`.
fn Route.through(self, position: Size, edge: Edge, step: Edge) -> Route {
  is_kept = edge.candidate is not none and edge.candidate == step.candidate
  Route { edge: position, length: @length + 1, kept: @kept + Int(is_kept) }
}

// A short route gives a short rival. Where one has to be long, it should put as many matches in
// doubt as it can, or each of them might need a long rival of its own.
fn keep_better(edit routes: Map<Size, Route>, node: Size, offered: Route) {
  edit best = routes.get_or_insert(node, offered)
  if (offered.length, offered.kept) < (best.length, best.kept) { best = offered }
}

fn route(routes: Map<Size, Route>, node: Size) -> Route {
  routes.get(node) else panic("a live node has a way in and a way out")
}

// Follows an edge of turn `at` both ways until it meets the path, and says how the two differ.
fn Paths.detour(self, at: Size, through: Edge, edit budget: Budget) -> Swap {
  var followed: List<Edge> = [through], start = at, node = through.from
  while node != @path[start].from {
    start -= 1
    edge = @edges[start][route(@routes[start].into, node).edge]
    followed.push(edge)
    node = edge.from
  }

  var end = at
  node = through.to
  while node != @path[end].to {
    end += 1
    edge = @edges[end][route(@routes[end].out_of, node).edge]
    followed.push(edge)
    node = edge.to
  }

  budget.spend(followed.size * steps_to_follow_a_turn)
  before = Set.of(@path[start..end + 1].filter_map(edge => edge.candidate))
  after = Set.of(followed.filter_map(edge => edge.candidate))
  Swap { removed: before.difference(after).keys(), added: after.difference(before).keys() }
}

// A detour may make changes that share no records. Each is a tie by itself, since otherwise making
// just the best of them would beat a best reading. So this keeps only the one with the candidate.
pub fn part_with(candidate: Size, tangle: [Candidate], swap: Swap) -> Swap {
  changed = swap.removed + swap.added
  for part in tangles.split(changed.map(at => tangle[at])) {
    if part.any(at => changed[at] == candidate) {
      return Swap {
        removed: part.filter(at => at < swap.removed.size).map(at => changed[at]).sorted(),
        added: part.filter(at => at >= swap.removed.size).map(at => changed[at]).sorted(),
      }
    }
  }

  panic("the swap has the candidate")
}
