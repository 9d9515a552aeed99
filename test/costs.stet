// Runs the built package with a cost on large sets of ties, to see that ordinary ones are settled,
// and that the default limit on steps holds the work and memory of the others down.
import addup { Options, Outcome, Positions }
import unix { Process }

// A step stands for about a byte, and a choice by cost holds the groups and the search before it.
const max_bytes = Options {}.max_steps * 2

// Each case takes a few seconds at most, so this leaves room for a slow machine.
const max_cpu_time = 20s

fn main() {
  square = run("a square by days", equal(900), equal(1000), 1000, (l, r) => (l - r).abs())
  if square.preferred.count(each => each.left == each.right) != 900 {
    panic("each payment should prefer the bill of its own day")
  }

  products = run("a square by products", equal(400), equal(420), 1000, (l, r) => (l + 1) * (r + 1))
  if products.preferred.count(each => each.left[0] + each.right[0] == 399) != 400 {
    panic("the first payment should prefer the last bill that's paid, and so on")
  }

  double = run(
    "a double payment",
    equal(100) + [200],
    equal(110),
    1000,
    (l, r) => (l - r).abs() * (l - r).abs(),
  )
  if not double.preferred.any(each => each.right == [100, 101]) {
    panic("a double payment among twins should prefer the nearest two bills that are free")
  }

  chain = run("a chain", equal(1000), equal(1002), 3, (l, r) => (l - r).abs())
  if chain.preferred.size != 1000 { panic("a chain of equal amounts should all be preferred") }

  fee = run("a year by wide dates", equal(365), equal(365), 300, (l, r) => (l - r).abs())
  if fee.preferred.count(each => each.left == each.right) != 365 {
    panic("each fee should prefer the bill of its own day, however wide the window is")
  }

  star = run("a star", equal(2), equal(100_000), 100_000, (_, r) => r)
  if star.leftovers.right[0] != 2 or star.undecided().size != 2 or is_cut_short(star) {
    panic("two payments should take the two oldest bills, either way round")
  }

  hard = run("a larger square by products", equal(900), equal(1000), 1000, (l, r) => l * r)
  if not is_cut_short(hard) or not hard.is_finished() or hard.undecided().size != 900 {
    panic("a choice that runs out of steps should say so, and leave a finished reading")
  }
}

fn equal(count: Size) -> List<Int> { List.filled(count, 100) }

fn is_cut_short(outcome: Outcome) -> Bool { outcome.cost_unfinished != Positions {} }

// Records may match if their positions are within `reach`. `cost` is given positions too.
fn run(
  name: Str,
  left: [Int],
  right: [Int],
  reach: Int,
  cost: pure fn(Int, Int) -> Int,
) -> Outcome {
  (start, _) = usage()
  outcome = addup.reconcile(
    List.filled_by(left.size, l => l),
    List.filled_by(right.size, r => r),
    l => left[l],
    r => right[r],
    (l, r) => (l - r).abs() <= reach,
    cost: cost,
  )

  (end, peak_bytes) = usage()
  Console.print("{name}: {end - start}, with {peak_bytes / 1_000_000} MB so far")
  if end - start > max_cpu_time { panic("{name} took too long") }
  if peak_bytes > max_bytes { panic("{name} took too much memory") }
  outcome
}

// The CPU time and peak memory so far.
fn usage() -> (Duration, Int) {
  :ok(user_micros, _, peak_bytes) =
    Process.resource_usage() else panic("can't measure this process")
  (Duration.from_ms(user_micros / 1000), peak_bytes)
}
