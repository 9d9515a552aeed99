// Finds the subsets of a list whose sums are in a window, by meeting in the middle. Each subset is
// a head and a tail of half its size. The tails go in a hash table by their sums, and each head
// looks up those that would complete it. So six of n values cost about n^3 steps, and not n^6.
import ./budget { Budget, OutOfSteps }

// The positions that one member of a subset may have, from first to last inclusive.
pub data Slot { first: Int, last: Int }

pub data Window { low: i128, high: i128 } where low <= high

// A visitor's answer.
pub type Next = go_on | stop

const steps_to_store_a_tail = 4
const bytes_in_a_tail = 100

// Visits each rising list of positions that has one in each slot, and whose values' sum is in the
// window. Returns :stop if the visitor did.
pub fn each_subset(
  values: [i128],
  slots: [Slot],
  window: Window,
  edit budget: Budget,
  visit: fn([Size], edit Budget) -> Next fails OutOfSteps,
) -> Next {
  tight = tightened(slots) else return :go_on
  middle = tight.size - tight.size / 2
  tails = Tails.new(values, tight[middle..], window, edit budget)

  var head = Picks.first(values, tight[..middle]), subset = List<Size>()
  loop {
    budget.spend(1)
    low = window.low - head.sum
    high = window.high - head.sum
    (low_bucket, high_bucket) = (tails.bucket_of(low), tails.bucket_of(high))
    for bucket in [low_bucket, high_bucket] {
      var link = tails.buckets[bucket]
      while link != no_tail and tails.starts_after(link, head.positions) {
        budget.spend(1)
        if low <= tails.sums[link] <= high {
          subset.clear()
          subset.extend(head.positions)
          subset.extend(tails.positions_of(link))
          if visit(subset, edit budget) is :stop { return :stop }
        }

        link = tails.next[link]
      }

      if low_bucket == high_bucket { break }
    }

    if not head.advance(values, tight[..middle]) { return :go_on }
  }
}

// Narrows the slots so that both of their ends rise from each to the next. Any choice for the
// earlier slots can then be completed. Returns none if no subset fits them.
fn tightened(slots: [Slot]) -> List<Slot>? {
  var tight = copy slots
  for i in 1..tight.size { tight[i].first = max(tight[i].first, tight[i - 1].first + 1) }
  for i in reverse 1..tight.size {
    tight[i - 1].last = min(tight[i - 1].last, tight[i].last - 1)
  }

  if tight.any(slot => slot.first > slot.last) { none } else { tight }
}

// One choice of a position for each slot, which steps through all of them in dictionary order.
type Picks { positions: List<Size>, sum: i128 }

fn Picks.first(values: [i128], slots: [Slot]) -> Picks {
  Picks {
    positions: slots.map(slot => Size(slot.first)),
    sum: slots.sum(slot => values[slot.first]),
  }
}

// Returns false if this was the last choice.
inline fn Picks.advance(edit self, values: [i128], slots: [Slot]) -> Bool {
  for moved in reverse 0..slots.size {
    if @positions[moved] == slots[moved].last { continue }
    var position = @positions[moved]
    for i in moved..slots.size {
      position = max(position + 1, slots[i].first)
      @sum += values[position] - values[@positions[i]]
      @positions[i] = position
    }

    return true
  }

  false
}

const no_tail = -1

// Every choice for the later slots, in a hash table whose buckets are linked lists. Each list has
// the latest choices first, so a head can stop at the first tail that doesn't start after it.
type Tails {
  width: Size,
  positions: List<Size> = [],  // Each tail has `width` of these.
  sums: List<i128> = [],
  next: List<Int> = [],
  buckets: List<Int> = [],
  // Sums are hashed without this many low bits, so that a window reaches two buckets at most.
  shift: Int = 0,
}

fn Tails.new(values: [i128], slots: [Slot], window: Window, edit budget: Budget) -> Tails {
  var tails = Tails { width: slots.size }, picks = Picks.first(values, slots)
  loop {
    budget.spend(steps_to_store_a_tail + slots.size)
    budget.check_room(tails.sums.size * bytes_in_a_tail)
    tails.positions.extend(picks.positions)
    tails.sums.push(picks.sum)
    if not picks.advance(values, slots) { break }
  }

  while (window.high - window.low) >> tails.shift > 0 { tails.shift += 1 }

  // Most lookups find nothing, and they're quickest when most buckets are empty.
  tails.buckets = List.filled(4 << tails.sums.size.bit_width(), no_tail)
  for tail in 0..tails.sums.size {
    bucket = tails.bucket_of(tails.sums[tail])
    tails.next.push(replace(edit tails.buckets[bucket], tail))
  }

  tails
}

inline fn Tails.bucket_of(self, sum: i128) -> Int {
  hash = u64.wrap(sum >> @shift) *% 0x9e37_79b9_7f4a_7c15
  Int(hash >> (65 - @buckets.size.bit_width()))
}

fn Tails.positions_of(self, tail: Int) -> [Size] { @positions[tail * @width..(tail + 1) * @width] }

fn Tails.starts_after(self, tail: Int, head: [Size]) -> Bool {
  @width == 0 or @positions[tail * @width] > head[head.size - 1]
}
