import random

import ./helpers { all_readings, total }

// Any groups may overlap here, so most packings use some in part.
test "a knot finds a cheapest best reading, and each tie with it" (seed: u32) {
  set_time_limit(120s)
  var rng = random.new(seed), budget = Budget.new(10_000_000)
  groups = List.filled_by(rng.between(1, 30), _ => {
    Set.of(List.filled_by(3, _ => Record(rng.below(11)))).keys().sorted()
  })

  tangle = Set.of(groups).keys().map(records => Candidate { records, difference: 0 })
  spread = [0, 2, 50, Int.max_value() / 2][rng.below(4)]
  worths = tangle.map(each => Worth {
    score: each.records.size - 1,
    matches: 1,
    negated_cost: rng.between(-spread, spread),
  })

  readings = all_readings(tangle)
  most = readings.map(reading => total(worths, reading)).max() else panic("one is empty")
  ties = readings.filter(reading => total(worths, reading) == most)
  start = readings.first_where(reading => {
    Worth { ..total(worths, reading), negated_cost: most.negated_cost } == most
  }) else panic("one is best")

  members = List.filled_by(tangle.size, at => Size(at))
  var knot = Knot.new(tangle, worths, members, Set.of(start), edit budget)
  found = knot.cheapest(edit budget)
  expect ties.has(found.chosen.sorted())
  expect ties.all(reading => reading.all(at => found.contenders.has(at)))
  for at in found.chosen {
    if knot.equally_cheap_without(at, edit budget) is some(tie) {
      expect ties.has(tie.sorted()) and not tie.has(at)
    } else {
      expect ties.all(reading => reading.has(at))
    }
  }
}

test "an odd number of equal halves doesn't need every way of pairing them tried" {
  var tangle = List<Candidate>(), budget = Budget.new(1_000_000)
  for a in 0..21 {
    for b in a + 1..21 { tangle.push(Candidate { records: [a, b], difference: 0 }) }
  }

  members = List.filled_by(tangle.size, at => Size(at))
  worths = tangle.map(each => Worth { matches: 1, negated_cost: each.records.sum() })
  start = members.filter(
    at => tangle[at].records[0] % 2 == 0 and tangle[at].records[1] == tangle[at].records[0] + 1
  )
  var knot = Knot.new(tangle, worths, members, Set.of(start), edit budget)
  paired = knot.cheapest(edit budget).chosen.flat_map(at => tangle[at].records)
  expect paired.sorted() == List.filled_by(20, at => Record(at + 1))
}

// Half of these pairs are worth just what their records' prices come to.
test "if one way of pairing is cheapest, its pairs are the only contenders" {
  var tangle = List<Candidate>(), worths = List<Worth>(), budget = Budget.new(10_000_000)
  for l in 0..40 {
    for r in 0..40 {
      tangle.push(Candidate { records: [l, 40 + r], difference: 0 })
      worths.push(Worth { matches: 1, negated_cost: -(l - r).abs() })
    }
  }

  members = List.filled_by(tangle.size, at => Size(at))
  start = Set.of(List.filled_by(40, l => Size(40 * l + 39 - l)))
  var knot = Knot.new(tangle, worths, members, start, edit budget)
  expect knot.cheapest(edit budget).contenders == List.filled_by(40, l => Size(41 * l))
}
