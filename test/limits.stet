// Runs the built package on clusters that once took gigabytes or half a minute, to see that the
// default limit on steps holds their work and memory down.
import addup { Options }
import random

import ./meter { Allowance, equal }

// Each case takes a few seconds at most, so this leaves room for a slow machine. A step stands for
// about a byte, and a choice holds the groups that the search before it listed.
const allowed = Allowance { cpu_time: 15s, bytes: Options {}.max_steps * 3 / 2 }

fn main() {
  square = allowed.run("a square", equal(900), equal(1000))
  if square.contested.size != 900 { panic("equal payments and bills should all be contested") }

  chain = allowed.run("a chain", equal(2000), equal(2002), reach: 3)
  if chain.contested.size != 2000 { panic("a chain of equal amounts should all be contested") }

  band = allowed.run("a band", equal(10_000), equal(10_000), reach: 45)
  if band.contested.size != 10_000 {
    panic("a wide chain of equal amounts should be contested too")
  }

  // README.md gives this as a stricter test that makes the search harder.
  (fees, billed) = (equal(40) + [200], equal(44))
  if not allowed.run("a double payment", fees, billed).is_finished() {
    panic("equal amounts with a double payment should finish if any pair may match")
  }

  if allowed.run("a double payment by date", fees, billed, reach: 14).is_finished() {
    panic("README.md says that a window of 14 days doesn't finish")
  }

  rising = List.filled_by(950, at => 1_000_000 + at)
  loose = Options { tolerance: 2000, max_records: 2 }
  crowd =
    allowed.run("a square of near amounts", rising, rising.map(each => each + 500), options: loose)
  if crowd.matches().size != 950 { panic("near amounts should all be matched, finished or not") }

  star = allowed.run("a star of twins", equal(2), equal(100_000))
  if star.contested.size != 2 { panic("payments with many equal bills should be contested") }

  near = List.filled_by(100_000, at => 1_000_000 + at)
  options = Options { tolerance: 100_000, max_records: 2 }
  wide = allowed.run("a star of near amounts", [1_000_000], near, options: options)
  if wide.matches().map(each => each.difference) != [0] { panic("the exact bill should be taken") }

  // Even bills can't add up to an odd payment, so every group has to be ruled out.
  var rng = random.new(1)
  even = List.filled_by(2500, _ => 2 * rng.between(500, 50_000_000))
  stray = allowed.run("a payment that nothing explains", [100_000_001], even)
  if not stray.matches().is_empty() { panic("an odd payment should be left over") }
}
