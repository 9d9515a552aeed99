// Runs the built package on clusters that once took gigabytes or half a minute, to see that the
// default limit on steps holds their work and memory down.
import addup { Options, Outcome }
import random
import unix { Process }

// A step stands for about a byte, and a choice holds the groups that the search before it listed.
const max_bytes = Options {}.max_steps * 3 / 2

// Each case takes a few seconds at most, so this leaves room for a slow machine.
const max_cpu_time = 15s

fn main() {
  square = run("a square", equal(900), equal(1000), (_, _) => true)
  if square.contested.size != 900 { panic("equal payments and bills should all be contested") }

  chain = run("a chain", equal(2000), equal(2002), (l, r) => (l - r).abs() <= 3)
  if chain.contested.size != 2000 { panic("a chain of equal amounts should all be contested") }

  band = run("a band", equal(10_000), equal(10_000), (l, r) => (l - r).abs() <= 45)
  if band.contested.size != 10_000 {
    panic("a wide chain of equal amounts should be contested too")
  }

  rising = List.filled_by(950, at => 1_000_000 + at)
  loose = Options { tolerance: 2000, max_records: 2 }
  crowd =
    run("a square of near amounts", rising, rising.map(each => each + 500), (_, _) => true, loose)
  if crowd.matches().size != 950 { panic("near amounts should all be matched, finished or not") }

  star = run("a star of twins", equal(2), equal(100_000), (_, _) => true)
  if star.contested.size != 2 { panic("payments with many equal bills should be contested") }

  near = List.filled_by(100_000, at => 1_000_000 + at)
  options = Options { tolerance: 100_000, max_records: 2 }
  wide = run("a star of near amounts", [1_000_000], near, (_, _) => true, options)
  if wide.matches().map(each => each.difference) != [0] { panic("the exact bill should be taken") }

  // Even bills can't add up to an odd payment, so every group has to be ruled out.
  var rng = random.new(1)
  even = List.filled_by(2500, _ => 2 * rng.between(500, 50_000_000))
  stray = run("a payment that nothing explains", [100_000_001], even, (_, _) => true)
  if not stray.matches().is_empty() { panic("an odd payment should be left over") }
}

fn equal(count: Size) -> List<Int> { List.filled(count, 100) }

// `may_match` is given positions.
fn run(
  name: Str,
  left: [Int],
  right: [Int],
  may_match: pure fn(Int, Int) -> Bool,
  options: Options = Options {},
) -> Outcome {
  (start, _) = usage()
  outcome = addup.reconcile(
    List.filled_by(left.size, l => l),
    List.filled_by(right.size, r => r),
    l => left[l],
    r => right[r],
    may_match,
    options,
  )

  (end, peak_bytes) = usage()
  if end - start > max_cpu_time { panic("{name} took {end - start}") }
  if peak_bytes > max_bytes { panic("{name} took {peak_bytes} bytes") }
  outcome
}

// The CPU time and peak memory so far.
fn usage() -> (Duration, Int) {
  :ok(user_micros, _, peak_bytes) =
    Process.resource_usage() else panic("can't measure this process")
  (Duration.from_ms(user_micros / 1000), peak_bytes)
}
