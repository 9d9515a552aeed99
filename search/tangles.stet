// A tangle is a set of candidates that compete for records, directly or through others. What's
// chosen in one tangle has no effect on the next.
import graph { UnionFind }

import ./candidates { Candidate }
import ./ledger { Record }

// Splits candidates into tangles, and returns the positions of each one's candidates.
pub fn split(candidates: [Candidate]) -> List<List<Size>> {
  var sets = UnionFind.new(), first_user = Map<Record, Size>()
  for at, candidate in candidates {
    for record in candidate.records { _ = sets.union(at, first_user.get_or_insert(record, at)) }
  }

  var tangles = Map<Size, List<Size>>()
  for at in 0..candidates.size { tangles.get_or_insert(sets.find(at), []).push(at) }
  tangles.values()
}

// A record, and the positions of the candidates that have it and no earlier turn's record.
pub data Turn { record: Record, candidates: List<Size> }

// A record that shares a candidate with an earlier turn's. `since` says when it first did.
data Waiting { choices: Int, since: Int, record: Record }

// Gives each record of a tangle a turn. Any order leads to the same best readings, but the search
// has to tell apart all the ways that the waiting records can be used, so this keeps those few. It
// starts at one end of the tangle, and always takes the waiting record with the fewest choices.
pub fn turns(tangle: [Candidate]) -> List<Turn> {
  var users = Map<Record, List<Size>>()
  for at, candidate in tangle {
    for record in candidate.records { users.get_or_insert(record, []).push(at) }
  }

  start = far_end(tangle, users)
  var queue = Heap<Waiting>(), waiting = Map<Record, Waiting>(), done = Set<Record>()
  queue.push(Waiting { choices: 0, since: 0, record: start }, goes_first)

  var order = List<Turn>(), is_placed = List.filled(tangle.size, false)
  while queue.pop(goes_first) is some(next) {
    if not done.add(next.record) { continue }
    candidates = users_of(users, next.record).filter(at => not is_placed[at])
    for at in candidates {
      is_placed[at] = true
      for record in tangle[at].records {
        if done.has(record) { continue }
        fresh = Waiting { choices: users_of(users, record).size, since: order.size, record }
        edit entry = waiting.get_or_insert(record, fresh)
        entry.choices -= 1
        queue.push(entry, goes_first)
      }
    }

    order.push(Turn { record: next.record, candidates })
  }

  order
}

fn goes_first(a: Waiting, b: Waiting) -> Bool {
  (a.choices, a.since, a.record) < (b.choices, b.since, b.record)
}

// The last record that a breadth-first search reaches.
fn far_end(tangle: [Candidate], users: Map<Record, List<Size>>) -> Record {
  var reached: List<Record> = [tangle[0].records[0]], seen = Set.of(reached), next = 0
  while next < reached.size {
    for at in users_of(users, reached[next]) {
      for record in tangle[at].records {
        if seen.add(record) { reached.push(record) }
      }
    }

    next += 1
  }

  reached[reached.size - 1]
}

fn users_of(users: Map<Record, List<Size>>, record: Record) -> [Size] {
  users.get(record) else panic("each record of a tangle is in one of its candidates")
}
