import ./budget { OutOfSteps }

// Two candidates for one record, whose readings stay apart for `length` turns.
fn two_ways(length: Size) -> List<List<Edge>> {
  var edges: List<List<Edge>> = [
    [Edge { from: 0, to: 0, candidate: 0 }, Edge { from: 0, to: 1, candidate: 1 }],
  ]
  for turn in 1..length {
    other = if turn == length - 1 { 0 } else { 1 }
    edges.push([
      Edge { from: 0, to: 0, candidate: none },
      Edge { from: 1, to: other, candidate: none },
    ])
  }

  edges
}

test "a long detour costs steps, even if its rival is short" {
  tangle = [
    Candidate { records: [0, 1], difference: 0 },
    Candidate { records: [0, 2], difference: 0 },
  ]
  (short, long) = (two_ways(2), two_ways(1000))
  var budget = Budget.new(1000)
  expect Paths.new(short).swap_with(1, tangle, edit budget) == Swap { removed: [0], added: [1] }
  expect Paths.new(long).swap_with(1, tangle, edit budget) fails OutOfSteps {}
}
