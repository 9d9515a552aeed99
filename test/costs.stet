// Runs the built package with a cost on large sets of ties, to see that ordinary ones are settled,
// and that the default limit on steps holds the work and memory of the others down.
import addup { Options, Outcome, Positions }

import ./meter { Allowance, equal }

// Each case takes a few seconds at most, so this leaves room for a slow machine. A step stands for
// about a byte, and a choice by cost holds the groups and the search before it.
const allowed = Allowance { cpu_time: 20s, bytes: Options {}.max_steps * 2 }

fn main() {
  square = allowed.run("a square by days", equal(900), equal(1000), cost: by_days)
  if square.preferred.count(each => each.left == each.right) != 900 {
    panic("each payment should prefer the bill of its own day")
  }

  products =
    allowed.run("a square by products", equal(400), equal(420), cost: (l, r) => (l + 1) * (r + 1))
  if products.preferred.count(each => each.left[0] + each.right[0] == 399) != 400 {
    panic("the first payment should prefer the last bill that's paid, and so on")
  }

  double = allowed.run(
    "a double payment",
    equal(100) + [200],
    equal(110),
    cost: (l, r) => (l - r).abs() * (l - r).abs(),
  )
  if not double.preferred.any(each => each.right == [100, 101]) {
    panic("a double payment among twins should prefer the nearest two bills that are free")
  }

  chain = allowed.run("a chain", equal(1000), equal(1002), reach: 3, cost: by_days)
  if chain.preferred.size != 1000 { panic("a chain of equal amounts should all be preferred") }

  fee = allowed.run("a year by wide dates", equal(365), equal(365), reach: 300, cost: by_days)
  if fee.preferred.count(each => each.left == each.right) != 365 {
    panic("each fee should prefer the bill of its own day, however wide the window is")
  }

  star = allowed.run("a star", equal(2), equal(100_000), cost: (_, r) => r)
  if star.leftovers.right[0] != 2 or star.undecided().size != 2 or is_cut_short(star) {
    panic("two payments should take the two oldest bills, either way round")
  }

  hard = allowed.run("a larger square by products", equal(900), equal(1000), cost: (l, r) => l * r)
  if not is_cut_short(hard) or not hard.is_finished() or hard.undecided().size != 900 {
    panic("a choice that runs out of steps should say so, and leave a finished reading")
  }
}

fn by_days(l: Int, r: Int) -> Int { (l - r).abs() }

fn is_cut_short(outcome: Outcome) -> Bool { outcome.cost_unfinished != Positions {} }
