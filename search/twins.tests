import random

import ../tests/shapes
import ./budget { Budget }
import ./helpers { tangles_of }
import ./passes { Passes }
import ./readings { Paths }
import ./rivals

// Gives each record's place to one of its twins.
fn shuffled(
  kinds: [Record],
  tangle: [Candidate],
  reading: [Size],
  edit rng: random.Rng,
) -> List<Size> {
  var unused = Set.of(tangle.flat_map(each => each.records)).keys()
  rng.shuffle(edit unused)
  reading.map(at => {
    records = tangle[at].records.map(record => {
      unused.remove(unused.find_where(twin => kinds[twin] == kinds[record]) else panic("a twin"))
    })

    tangle.find_where(each => each.records == records.sorted()) else panic("twins fit alike")
  })
}

test "any best reading can be put first, whichever twins it uses" (seed: u32) {
  set_time_limit(120s)
  var rng = random.new(seed)
  for (books, tangle) in tangles_of(shapes.repeats(edit rng)) {
    var passes = Passes.new(books, tangle), budget = Budget.new(books.options.max_steps)
    listed = passes.widen(edit budget)
    best = readings.first(listed)
    swaps = rivals.find(books.kinds, tangle, best, :paths(Paths.new(listed)), edit budget)
    swap = rng.choice(swaps) else continue
    other = best.filter(at => not swap.removed.has(at)) + swap.added
    wanted = shuffled(books.kinds, tangle, other, edit rng)

    edges = Families.new(books.kinds, tangle, owners_of(tangle, wanted)).put_first(listed)
    expect readings.first(edges).sorted() == wanted.sorted()
    (before, after) = (readings.all_candidates(listed), readings.all_candidates(edges))
    expect Set.of(after.map(at => kinds_in(books.kinds, tangle[at])))
      == Set.of(before.map(at => kinds_in(books.kinds, tangle[at])))
  }
}
