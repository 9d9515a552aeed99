// Measures the built package, for the scripts in this folder.
import addup { Options, Outcome }
import unix { Process }

// What this process has used so far.
pub data Usage { cpu_time: Duration, peak_bytes: Int }

pub fn usage() -> Usage {
  :ok(user_micros, _, peak_bytes) =
    Process.resource_usage() else panic("can't measure this process")
  Usage { cpu_time: Duration.from_ms(user_micros / 1000), peak_bytes }
}

// The most CPU time that one case may take, and the most memory.
pub data Allowance { cpu_time: Duration, bytes: Int }

// Reconciles two lists of amounts, and panics if that takes more than is allowed. Records may match
// if their positions are within `reach`. `cost` is given positions too.
pub fn Allowance.run(
  self,
  name: Str,
  left: [Int],
  right: [Int],
  reach: Int = Int.max_value(),
  options: Options = Options {},
  cost: pure fn(Int, Int) -> Int = addup.no_cost,
) -> Outcome {
  start = usage()
  outcome = addup.reconcile(
    List.filled_by(left.size, l => l),
    List.filled_by(right.size, r => r),
    l => left[l],
    r => right[r],
    (l, r) => (l - r).abs() <= reach,
    options,
    cost,
  )

  end = usage()
  taken = end.cpu_time - start.cpu_time
  Console.print("{name}: {taken}, with {end.peak_bytes / 1_000_000} MB so far")
  if taken > @cpu_time { panic("{name} took {taken}") }
  if end.peak_bytes > @bytes { panic("{name} took {end.peak_bytes} bytes") }
  outcome
}

pub fn equal(count: Size) -> List<Int> { List.filled(count, 100) }
