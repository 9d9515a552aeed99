// Finds the subsets of a list whose sums are in a window, by meeting in the middle. Each subset is
// a head and a tail of half its size. The tails go in a hash table by their sums, and each head
// looks up those that would complete it. So six of n values cost about n^3 steps, and not n^6.
import ./budget { Budget, OutOfSteps, steps_to_jump }

// The positions that one member of a subset may have, from first to last inclusive.
pub data Slot { first: Int, last: Int }

pub data Window { low: i128, high: i128 } where low <= high

// A visitor's answer.
pub type Next = go_on | stop

const steps_to_store_a_tail = 4
const bytes_in_a_tail = 100
const bytes_in_a_bucket = 128
const bytes_in_a_filter_word = 8

// Visits each rising list of positions that has one in each slot, and whose values' sum is in the
// window. Returns :stop if the visitor did.
pub fn each_subset(
  values: [i128],
  slots: [Slot],
  window: Window,
  edit budget: Budget,
  visit: fn([Size], edit Budget) -> Next fails OutOfSteps,
) -> Next {
  tight = tightened(slots) else return :go_on
  middle = tight.size - tight.size / 2
  tails = Tails.new(values, tight[middle..], window, edit budget)

  var head = Picks.first(values, tight[..middle]), subset = List<Size>()
  loop {
    budget.spend(1)
    (low, high) = (window.low - head.sum, window.high - head.sum)
    head_end = head.positions.last() else -1
    var cell = low >> tails.shift
    while cell <= high >> tails.shift {
      for tail in tails.near(cell, edit budget) {
        if tail.start <= head_end { break }
        budget.spend(1)

        // Both cells may share a bucket, and a tail mustn't be visited twice.
        if low <= tail.sum <= high and tail.sum >> tails.shift == cell {
          subset.clear()
          subset.extend(head.positions)
          subset.extend(tails.positions_of(tail))
          if visit(subset, edit budget) is :stop { return :stop }
        }
      }

      cell += 1
    }

    if not head.advance(values, tight[..middle]) { return :go_on }
  }
}

// Narrows the slots so that both of their ends rise from each to the next. Any choice for the
// earlier slots can then be completed. Returns none if no subset fits them.
fn tightened(slots: [Slot]) -> List<Slot>? {
  var tight = copy slots
  for i in 1..tight.size { tight[i].first = max(tight[i].first, tight[i - 1].first + 1) }
  for i in reverse 1..tight.size {
    tight[i - 1].last = min(tight[i - 1].last, tight[i].last - 1)
  }

  if tight.any(slot => slot.first > slot.last) { none } else { tight }
}

// One choice of a position for each slot, which steps through all of them in dictionary order.
type Picks { positions: List<Size>, sum: i128 }

fn Picks.first(values: [i128], slots: [Slot]) -> Picks {
  Picks {
    positions: slots.map(slot => Size(slot.first)),
    sum: slots.sum(slot => values[slot.first]),
  }
}

// Returns false if this was the last choice.
inline fn Picks.advance(edit self, values: [i128], slots: [Slot]) -> Bool {
  for moved in reverse 0..slots.size {
    if @positions[moved] == slots[moved].last { continue }
    var position = @positions[moved]
    for i in moved..slots.size {
      position = max(position + 1, slots[i].first)
      @sum += values[position] - values[@positions[i]]
      @positions[i] = position
    }

    return true
  }

  false
}

// One choice for the later slots. `start` is its first position, which has to be after a head's
// last.
data Tail { sum: i128, start: Int, number: Size }

// Every choice for the later slots, in a hash table. It can be far larger than the processor's
// cache, so it's built to need few jumps: a small filter turns most lookups away, and a bucket's
// tails lie side by side. The jumps that remain are charged for.
type Tails {
  width: Size,
  positions: List<Size>,  // Each tail has `width` of these, in the order of their numbers.
  // A sum's cell is the sum without this many low bits, so that a window reaches two cells at most.
  shift: Int,
  // For each bucket, the marks of its cells.
  filter: List<u64>,
  // Bucket n is tails[bounds[n]..bounds[n + 1]]. It has the latest choices first, so a head can
  // stop at the first tail that doesn't start after it.
  bounds: List<Size>,
  tails: List<Tail>,
  steps_to_check_a_mark: Int,
  steps_to_open_a_bucket: Int,
}

fn Tails.new(values: [i128], slots: [Slot], window: Window, edit budget: Budget) -> Tails {
  var positions = List<Size>(), sums = List<i128>(), picks = Picks.first(values, slots)
  loop {
    budget.spend(steps_to_store_a_tail + slots.size)
    budget.check_room(sums.size * bytes_in_a_tail)
    positions.extend(picks.positions)
    sums.push(picks.sum)
    if not picks.advance(values, slots) { break }
  }

  var shift = 0
  while (window.high - window.low) >> shift > 0 { shift += 1 }

  // A bucket gets two to four tails, so its word of the filter has few bits set.
  bucket_count = 1 << max(sums.size.bit_width() - 2, 1)
  var filter = List.filled(bucket_count, u64(0)), bounds = List.filled(bucket_count + 1, Size(0))
  for sum in sums {
    (bucket, mark) = hash(sum >> shift, bucket_count)
    filter[bucket] |= mark
    bounds[bucket] += 1
  }

  // Each bound begins at its bucket's end, and moves back as the bucket is filled.
  for bucket in 0..bucket_count { bounds[bucket + 1] += bounds[bucket] }
  var tails = List.filled(sums.size, Tail { sum: 0, start: 0, number: 0 })
  for number, sum in sums {
    (bucket, _) = hash(sum >> shift, bucket_count)
    bounds[bucket] -= 1
    start = if slots.is_empty() { values.size } else { positions[number * slots.size] }
    tails[bounds[bucket]] = Tail { sum, start, number }
  }

  // Where sums repeat, lookups keep to a few buckets, which stay in the cache.
  in_use = filter.count(marks => marks != 0)
  Tails {
    width: slots.size,
    positions,
    shift,
    filter,
    bounds,
    tails,
    steps_to_check_a_mark: steps_to_jump(in_use * bytes_in_a_filter_word),
    // It takes one jump to find the bounds, and another to reach the tails.
    steps_to_open_a_bucket: 2 * steps_to_jump(in_use * bytes_in_a_bucket),
  }
}

const golden_ratio: u64 = 0x9e37_79b9_7f4a_7c15

// Returns a cell's bucket, and its mark, which is up to three bits of a word. `bucket_count` is a
// power of two.
inline fn hash(cell: i128, bucket_count: Int) -> (Int, u64) {
  spread = u64.wrap(cell) *% golden_ratio
  mixed = (spread ^ (spread >> 32)) *% golden_ratio
  mark = bit_at(mixed >> 58) | bit_at(mixed >> 52) | bit_at(mixed >> 46)
  (Int(spread >> (65 - bucket_count.bit_width())), mark)
}

inline fn bit_at(place: u64) -> u64 { u64(1) << (place % 64) }

// The tails whose sums are in a cell, and perhaps some others.
inline fn Tails.near(self, cell: i128, edit budget: Budget) -> [Tail] {
  (bucket, mark) = hash(cell, @filter.size)
  budget.spend(@steps_to_check_a_mark)
  if @filter[bucket] & mark != mark { return @tails[..0] }
  budget.spend(@steps_to_open_a_bucket)
  @tails[@bounds[bucket]..@bounds[bucket + 1]]
}

fn Tails.positions_of(self, tail: Tail) -> [Size] {
  @positions[tail.number * @width..(tail.number + 1) * @width]
}
