import random

import ../tests/shapes
import ./choice
import ./helpers { tangles_of }

// Gives each record's place to one of its twins.
fn shuffled(
  kinds: [Record],
  tangle: [Candidate],
  reading: [Size],
  edit rng: random.Rng,
) -> List<Size> {
  var unused = Set.of(tangle.flat_map(each => each.records)).keys()
  rng.shuffle(edit unused)
  reading.map(at => {
    records = tangle[at].records.map(record => {
      unused.remove(unused.find_where(twin => kinds[twin] == kinds[record]) else panic("a twin"))
    })

    tangle.find_where(each => each.records == records.sorted()) else panic("twins fit alike")
  })
}

test "any best reading can be put first, whichever twins it uses" (seed: u32) {
  set_time_limit(120s)
  var rng = random.new(seed)
  for (books, tangle) in tangles_of(shapes.repeats(edit rng)) {
    best = choice.by_passes(books, tangle, may_drop: true)
    swap = rng.choice(best.rivals else []) else continue
    :paths(paths) = best.alternatives else panic("a pass gives paths")
    other = best.chosen.filter(at => not swap.removed.has(at)) + swap.added
    wanted = shuffled(books.kinds, tangle, other, edit rng)

    edges = Families.new(books.kinds, tangle, owners_of(tangle, wanted)).put_first(paths.edges)
    expect readings.first(edges).sorted() == wanted.sorted()
    (before, after) = (readings.all_candidates(paths.edges), readings.all_candidates(edges))
    expect Set.of(after.map(at => kinds_in(books.kinds, tangle[at])))
      == Set.of(before.map(at => kinds_in(books.kinds, tangle[at])))
  }
}
