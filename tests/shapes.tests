// Random puzzles that are too large to try every reading of, but that the sweep can judge, or that
// come with a known reading.
import random

import ./model { Groups, Puzzle }

// About 100 records, which may match if their dates are close. They have few amounts between them,
// so most days have twins, and a tie can reach far along the chain.
pub fn chain(edit rng: random.Rng) -> Puzzle {
  days = rng.between(25, 50)
  left_days = List.filled_by(rng.between(40, 60), _ => rng.below(days)).sorted()
  right_days = List.filled_by(rng.between(40, 60), _ => rng.below(days)).sorted()
  (early, late) = (rng.below(2), 1)
  amounts = [10, 20, 30, 10, 11, -10, 50, 19][..rng.between(1, 8)]
  Puzzle {
    left: left_days.map(_ => amounts[rng.below(amounts.size)]),
    right: right_days.map(_ => amounts[rng.below(amounts.size)]),
    apart: pairs_where(left_days, right_days, (l, r) => not (-early <= l - r <= late)),
    tolerance: rng.below(2),
    max_left: rng.between(1, 2),
    max_records: rng.between(2, 4),
  }
}

// The first payment names no customer, so it may settle the bills of any of 70 or more. That ties
// them into one tangle, in which more than 64 bills are in play at once.
pub fn hub(edit rng: random.Rng) -> Puzzle {
  anyone = -1
  var left: List<Int> = [100], payers: List<Int> = [anyone]
  var right = List<Int>(), debtors = List<Int>()
  for customer in 0..rng.between(70, 140) {
    right.push(rng.between(99, 101))
    if rng.chance(0.8) { left.push(rng.between(99, 101)) }
    if rng.chance(0.06) {
      left.push([40, 60, 100, 140, 160][rng.below(5)])
      for _ in 0..2 { right.push([39, 40, 60, 100][rng.below(4)]) }
    }

    payers.grow_to(left.size, customer)
    debtors.grow_to(right.size, customer)
  }

  Puzzle {
    left,
    right,
    apart: pairs_where(payers, debtors, (payer, debtor) => payer != anyone and payer != debtor),
    tolerance: 1,
    max_left: rng.between(1, 2),
    max_records: 3,
  }
}

// Most pairs are within the tolerance, and so many readings tie or nearly do that a pass has to
// keep hundreds.
pub fn crowd(edit rng: random.Rng) -> Puzzle {
  Puzzle {
    left: List.filled_by(11, _ => rng.between(1000, 1200)),
    right: List.filled_by(11, _ => rng.between(1100, 1300)),
    tolerance: rng.between(150, 300),
    max_records: 2,
  }
}

// Equal or near amounts, on days that may repeat, with too many in play at once for a first pass.
pub fn fees(edit rng: random.Rng) -> Puzzle {
  left_days = List.filled_by(rng.between(12, 18), _ => rng.below(20)).sorted()
  right_days = List.filled_by(rng.between(12, 18), _ => rng.below(20)).sorted()
  (reach, spread) = (rng.between(3, 4), rng.below(3))
  Puzzle {
    left: left_days.map(_ => 100 + rng.below(spread + 1)),
    right: right_days.map(_ => 100 + rng.below(spread + 1)),
    apart: pairs_where(left_days, right_days, (l, r) => (l - r).abs() > reach),
    tolerance: spread,
    max_records: 2,
  }
}

// Nearly every record has twins, and some amounts are the sums of others.
pub fn repeats(edit rng: random.Rng) -> Puzzle {
  amounts = [100, 60, 40, 100, 200, 99][..rng.between(1, 6)]
  Puzzle {
    left: List.filled_by(rng.between(3, 7), _ => amounts[rng.below(amounts.size)]),
    right: List.filled_by(rng.between(3, 7), _ => amounts[rng.below(amounts.size)]),
    tolerance: rng.below(2),
    max_records: rng.between(2, 4),
  }
}

// The bills are 10, 20, 30 and so on, so a payment fits from one group to several dozen.
pub fn round(payments: Size, edit rng: random.Rng) -> Puzzle {
  Puzzle {
    left: List.filled_by(payments, _ => 10 * rng.between(1, 30)),
    right: List.filled_by(rng.between(10, 12), at => 10 * (at + 1)),
    max_left: 1,
  }
}

// A tenant's monthly bills, some of which are missed, paid two at a time or paid in halves. Such
// groups overlap in odd circles, which a packing would use in part.
pub fn tenancy(months: Size, edit rng: random.Rng) -> Puzzle {
  var left = List<Int>(), paid = List<Int>()
  for month in 0..months {
    amounts: List<Int> = match rng.below(10) {
      0..=2 => []
      3 | 4 => [1800]
      5 | 6 => [450, 450]
      7 => [450]
      else => [900]
    }

    left += amounts
    paid.grow_to(left.size, month)
  }

  Puzzle {
    left,
    right: List.filled(months, 900),
    apart: pairs_where(paid, List.filled_by(months, at => at), (l, r) => not (-1 <= l - r <= 3)),
    max_left: 2,
    max_records: 3,
  }
}

// One list's amounts are positive, and the reading matches each exactly and one to one. The other
// list also has records that cancel out, and stray amounts of any sign.
pub fn settled(edit rng: random.Rng) -> (Puzzle, List<Groups>) {
  highest = [5, 40, 300][rng.below(3)]
  paid = List.filled_by(rng.between(1, 6), _ => rng.between(1, highest))
  voided = List.filled_by(rng.between(1, 2), _ => rng.between(1, highest))
  strays = List.filled_by(rng.below(4), _ => rng.between(-highest, highest))
  (before, after) = if rng.chance(0.5) { (voided, strays) } else { (strays, voided) }
  other = before + paid + after + [-voided.sum()]

  is_left_paid = rng.chance(0.5)
  (left, right) = if is_left_paid { (paid, other) } else { (other, paid) }
  pairs = List.filled_by(paid.size, at => {
    (own, partner) = (Size(at), Size(before.size + at))
    if is_left_paid { (own, partner) } else { (partner, own) }
  })

  chance_apart = [0.0, 0.0, 0.2][rng.below(3)]
  var apart = pairs_where(left, right, (_, _) => rng.chance(chance_apart))
  apart.retain(pair => not pairs.has(pair))
  (
    Puzzle {
      left,
      right,
      apart,
      tolerance: [0, 0, 2][rng.below(3)],
      max_records: rng.between(3, 7),
    },
    pairs.map(((l, r)) => Groups { left: [l], right: [r] }),
  )
}

// A few matches that a caller may accept, in no order. They needn't be good, and may come apart.
pub fn notes(puzzle: Puzzle, edit rng: random.Rng) -> List<Groups> {
  var found = List<Groups>()
  wanted = rng.below(4)
  for _ in 0..60 {
    if found.size == wanted { break }
    free = puzzle.leftovers(found)
    note = Groups { left: a_few(free.left, edit rng), right: a_few(free.right, edit rng) }
    if puzzle.allows(note) { found.push(note) }
  }

  found
}

fn a_few(positions: [Size], edit rng: random.Rng) -> List<Size> {
  var shuffled = copy positions
  rng.shuffle(edit shuffled)
  shuffled.first_items(rng.between(1, 3))
}

// It may be empty, repeat a record, or name one past the end of its list.
pub fn wild_note(puzzle: Puzzle, edit rng: random.Rng) -> Groups {
  sizes = [1, 1, 1, 1, 2, 2, 3, 0]
  Groups {
    left: List.filled_by(sizes[rng.below(8)], _ => Size(rng.below(puzzle.left.size + 1))),
    right: List.filled_by(sizes[rng.below(8)], _ => Size(rng.below(puzzle.right.size + 1))),
  }
}

fn pairs_where(left: [Int], right: [Int], is_apart: fn(Int, Int) -> Bool) -> Set<(Size, Size)> {
  var pairs = Set<(Size, Size)>()
  for l in 0..left.size {
    for r in 0..right.size {
      if is_apart(left[l], right[r]) { pairs.add((l, r)) }
    }
  }

  pairs
}
