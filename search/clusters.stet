// A cluster is a set of records that the caller's test links, directly or through others. No match
// reaches outside its cluster, so each is searched alone.
import graph { UnionFind }

import ../outcome { Positions }
import ./ledger { Ledger }
import ./options { Options }
import ./sparse_set { SparseSet }

// The ledger numbers the cluster's records afresh, and has no trace of any others. So they can't
// change its answer, or even the steps that it takes.
pub data Cluster { positions: Positions, ledger: Ledger }

// Calls may_match once for each pair of positions, and leaves out the records that have no links.
pub fn split(
  left: [Int],
  right: [Int],
  options: Options,
  may_match: fn(Size, Size) -> Bool,
) -> List<Cluster> {
  var partners = List.filled(left.size, SparseSet.new())
  for l in 0..left.size {
    for r in 0..right.size {
      if may_match(l, r) { partners[l].push(r) }
    }
  }

  // Each right record's position within its own cluster.
  var places = List.filled(right.size, Size(0))
  linked_sets(partners, right.size).map(positions => {
    for place, r in positions.right { places[r] = place }
    ledger = Ledger.new(
      positions.left.map(l => left[l]),
      positions.right.map(r => right[r]),
      options,
      l => partners[positions.left[l]].list().map(r => places[r]),
    )

    Cluster { positions, ledger }
  })
}

// `partners` has the right positions that are linked to each left one.
fn linked_sets(partners: [SparseSet], right_size: Size) -> List<Positions> {
  var sets = UnionFind.new()
  for l, own in partners {
    for r in own.list() { _ = sets.union(l, partners.size + r) }
  }

  var found = Map<Size, Positions>()
  for l, own in partners {
    if own.count() > 0 { found.get_or_insert(sets.find(l), Positions {}).left.push(l) }
  }

  for r in 0..right_size {
    if edit found.get(sets.find(partners.size + r)) is some(positions) { positions.right.push(r) }
  }

  found.values()
}
