// Finds a tangle's best readings by passes over its records.
//
// The records take turns. Each is left over, or starts a match, unless an earlier match has it. Two
// partial readings that have used the same later records can be finished in the same ways, so only
// the better one is kept. A pass keeps a limited number of them, and if it never had to drop one
// that could still be best, it's exhaustive, and its edges have every best reading.
import bitset { BitSet }

import ./budget { Budget }
import ./candidates { Candidate }
import ./ledger { Balance, Ledger, Record }
import ./options { Tolerance }
import ./readings { Edge }
import ./tangles
import ./twins { Queues }

// How far a reading falls short. Less is better, and the first field counts most. It ranks the
// readings of the same records just as Worth does, apart from the caller's cost.
//
// A pass has its own shape because it holds and compares one for every partial reading. A Worth is
// larger, and bounding its score takes four totals of the undecided records, where bounding the
// shortfall takes just their Balance. With Worth, wide passes were 10 to 20% slower.
data Loss {
  // Both lists' amounts without their signs, less twice the score. A match explains an amount in
  // each list, so with no tolerance, this is what's left unexplained.
  shortfall: i128 = 0,
  negated_match_count: Int = 0,
  differences: i128 = 0,
}

Loss is Ordered

const first_width = 32
const steps_to_offer_a_reading = 150

// What a turn holds for a partial reading until it ends, including a copy to sort.
const bytes_in_a_node = 300
const bytes_for_a_word = 16

// A tangle that's ready for passes, and the reading that the next one has to equal or beat.
pub type Passes {
  ledger: read Ledger,
  tangle: [Candidate],
  stages: List<Stage>,
  chosen: List<Size>,
  to_beat: Loss,
}

// The first reading to beat has the candidates in `start`.
pub fn Passes.new(ledger: Ledger, tangle: [Candidate], start: [Size] = []) -> Passes {
  stages = plan(ledger, tangle)
  (to_beat, chosen) = smallest_first(ledger, tangle, stages, start)
  Passes { ledger, tangle, stages, chosen, to_beat }
}

// Returns the first pass's edges, or none as soon as it's too narrow to be exhaustive.
pub fn Passes.first_alone(self, edit budget: Budget) -> List<List<Edge>>? {
  var pass = Pass.new(@stages, @ledger.options.tolerance, @to_beat)
  for stage in @stages {
    nodes = pass.take_turn(stage, edit budget)
    if nodes.size > first_width { return none }
    pass.keep(nodes)
  }

  take pass.edges
}

// Runs wider and wider passes, and returns the edges of the first that's exhaustive.
pub fn Passes.widen(edit self, edit budget: Budget) -> List<List<Edge>> {
  var width = first_width
  loop {
    pass = @run(width, edit budget)

    // No record is later than the last, so there's one reading at most.
    if pass.kept.first() is some((_, whole)) {
      (@to_beat, @chosen) = (whole.loss, readings.first(pass.edges))
    }

    if pass.is_exhaustive { return take pass.edges }
    width *= 8
  }
}

// Returns the edges of one pass that drops nothing, however wide it has to be.
pub fn Passes.unlimited(self, edit budget: Budget) -> List<List<Edge>> {
  @run(Int.max_value(), edit budget).edges
}

// A pass that dropped readings may have left over all of some candidate's records, so this adds
// those.
pub fn Passes.best_so_far(self) -> List<Size> {
  smallest_first(@ledger, @tangle, @stages, @chosen).1
}

fn Passes.run(self, width: Int, edit budget: Budget) -> Pass {
  var pass = Pass.new(@stages, @ledger.options.tolerance, @to_beat)
  for stage in @stages {
    var nodes = pass.take_turn(stage, edit budget)
    if nodes.size > width {
      nodes.sort_by(node => node.value.partial.rank(pass.tolerance))
      nodes.truncate(width)
      pass.is_exhaustive = false
    }

    pass.keep(nodes)
  }

  pass
}

// A turn, as a pass needs it. Each record has a bit from when a candidate first reaches it until
// its turn. Bits are then reused, so a long tangle needs no more of them than a short one.
type Stage { balance: Balance, room: Room, bit: Size, moves: List<Move> }

// The bits are in lists, since a set for each candidate would be as long as the tangle is wide.
type Move {
  candidate: Size,
  later_bits: List<Size>,
  ahead_bits: List<Size>,  // The twins that have to be used before this candidate's may be.
  balance: Balance,
  shortfall: i128,
  difference: Int,
  room: Room,
}

fn Move.is_open(self, used: BitSet) -> Bool {
  not @later_bits.any(bit => used.has(bit)) and @ahead_bits.all(bit => used.has(bit))
}

fn plan(ledger: Ledger, tangle: [Candidate]) -> List<Stage> {
  var stages = List<Stage>(), bits = Bits {}
  shares = shares_of(tangle)
  turns = tangles.turns(tangle)
  queues = Queues.new(ledger.kinds, turns.map(turn => turn.record))
  for turn in turns {
    moves = turn.candidates.map(at => {
      later = tangle[at].records.filter(record => record != turn.record)
      ahead = queues.ahead_of(later, turn.record)
      Move {
        candidate: at,
        later_bits: later.map(record => bits.bit_of(record)),
        ahead_bits: ahead.map(record => bits.bit_of(record)),
        balance: ledger.balance(tangle[at].records),
        shortfall: shortfall_in(ledger, tangle[at].records),
        difference: tangle[at].difference,
        room: room_in(ledger, shares, tangle[at].records),
      }
    })

    stages.push(Stage {
      balance: ledger.balance([turn.record]),
      room: room_in(ledger, shares, [turn.record]),
      bit: bits.release(turn.record),
      moves,
    })
  }

  stages
}

// Small match sizes all divide this.
const shares_in_a_match = 2520

// Gives each record the part of a match that it is in its smallest candidate, rounded up. Every
// candidate then has a whole match's shares or more, which bounds how many some records can make.
fn shares_of(tangle: [Candidate]) -> Map<Record, Int> {
  var shares = Map<Record, Int>()
  for candidate in tangle {
    share = shares_in_a_match.ceil_div(candidate.records.size)
    for record in candidate.records { shares[record] = max(share, shares.get(record) else 0) }
  }

  shares
}

fn share_of(shares: Map<Record, Int>, record: Record) -> Int {
  shares.get(record) else panic("each record of a tangle is in one of its candidates")
}

// What limits the number of matches that some records can make: their shares, and how many of them
// each list has. The tolerance counts for each match, so a loose limit would keep many more
// readings.
data Room { shares: Int, left: Int, right: Int }

fn room_in(ledger: Ledger, shares: Map<Record, Int>, records: [Record]) -> Room {
  left = records.count(record => ledger.is_left(record))
  Room { shares: records.sum(record => share_of(shares, record)), left, right: records.size - left }
}

fn Room.without(self, part: Room) -> Room {
  Room { shares: @shares - part.shares, left: @left - part.left, right: @right - part.right }
}

fn Room.most_matches(self) -> Int { min(@shares / shares_in_a_match, min(@left, @right)) }

type Bits { in_use: Map<Record, Size> = Map(), free: List<Size> = [] }

fn Bits.bit_of(edit self, record: Record) -> Size {
  if @in_use.get(record) is some(bit) { return bit }
  bit = @free.pop() else @in_use.size
  @in_use[record] = bit
  bit
}

fn Bits.release(edit self, record: Record) -> Size {
  bit = @bit_of(record)
  _ = @in_use.swap_remove(record)
  @free.push(bit)
  bit
}

// A quick reading for the passes to beat. It has the candidates in `start`, and no room for more.
fn smallest_first(
  ledger: Ledger,
  tangle: [Candidate],
  stages: [Stage],
  start: [Size],
) -> (Loss, List<Size>) {
  var order = List.filled_by(tangle.size, at => Size(at))
  order.sort_by(at => (tangle[at].records.size, tangle[at].difference.abs()))

  var loss = Loss { shortfall: stages.sum(stage => stage.balance.excess()) }
  var chosen = List<Size>(), used = Set<Record>()
  for at in start + order {
    records = tangle[at].records
    if records.any(record => used.has(record)) { continue }
    used.extend(records)
    chosen.push(at)
    loss = loss.with_match(shortfall_in(ledger, records), tangle[at].difference)
    loss.shortfall -= records.sum(record => ledger.amounts[record].abs())
  }

  (loss, chosen)
}

// This is a match's difference, and whatever cancels out within either of its groups, less twice
// the tolerance.
fn shortfall_in(ledger: Ledger, records: [Record]) -> i128 {
  records.sum(record => ledger.amounts[record].abs()) - 2 * ledger.score(records)
}

fn Loss.with_match(self, shortfall: i128, difference: Int) -> Loss {
  Loss {
    shortfall: @shortfall + shortfall,
    negated_match_count: @negated_match_count - 1,
    differences: @differences + difference.abs(),
  }
}

// The loss of the decisions so far, with the undecided records' room and balance.
type Partial { loss: Loss, room: Room, balance: Balance }

// No way of finishing does better in any field.
fn Partial.least_loss(self, tolerance: Tolerance) -> Loss {
  more_matches = @room.most_matches()
  Loss {
    shortfall: @loss.shortfall + @balance.excess() - 2 * i128(tolerance) * more_matches,
    negated_match_count: @loss.negated_match_count - more_matches,
    differences: @loss.differences,
  }
}

// A pass that can't keep every partial reading keeps those with the lowest rank.
fn Partial.rank(self, tolerance: Tolerance) -> (i128, Int) {
  (@least_loss(tolerance).shortfall, @loss.negated_match_count * shares_in_a_match - @room.shares)
}

fn Partial.with_leftover(self, stage: Stage) -> Partial {
  Partial {
    loss: Loss { ..@loss, shortfall: @loss.shortfall + stage.balance.excess() },
    room: @room.without(stage.room),
    balance: @balance.without(stage.balance),
  }
}

fn Partial.with_match(self, move: Move) -> Partial {
  Partial {
    loss: @loss.with_match(move.shortfall, move.difference),
    room: @room.without(move.room),
    balance: @balance.without(move.balance),
  }
}

// The best partial readings after some turn, by the bits of the later records that they've used.
type Layer {
  nodes: Map<List<u64>, Node> = Map(),
  to_beat: Loss,
  tolerance: Tolerance,
  bytes: Int = 0,
}

type Node { partial: Partial, ways_in: List<Way> }
data Way { from: Size, candidate: Size? }

fn Layer.is_hopeless(self, partial: Partial) -> Bool { partial.least_loss(@tolerance) > @to_beat }

// Keeps ties, since they're what makes a match uncertain.
fn Layer.offer(edit self, used: BitSet, partial: Partial, way: Way, edit budget: Budget) {
  if @is_hopeless(partial) { return }
  budget.spend(steps_to_offer_a_reading + used.key().size)
  edit node = @nodes.get_or_insert(used.key(), Node { partial, ways_in: [] })
  if node.ways_in.is_empty() {
    @bytes += bytes_in_a_node + used.key().size * bytes_for_a_word
    budget.check_room(@bytes)
  }

  if partial.loss < node.partial.loss { node = Node { partial, ways_in: [] } }
  if partial.loss == node.partial.loss { node.ways_in.push(way) }
}

// A pass after some turns: its partial readings, and the decisions that led to them.
type Pass {
  tolerance: Tolerance,
  to_beat: Loss,
  kept: List<(BitSet, Partial)>,
  edges: List<List<Edge>> = [],
  is_exhaustive: Bool = true,
}

fn Pass.new(stages: [Stage], tolerance: Tolerance, to_beat: Loss) -> Pass {
  start = Partial {
    loss: Loss {},
    room: Room {
      shares: stages.sum(stage => stage.room.shares),
      left: stages.sum(stage => stage.room.left),
      right: stages.sum(stage => stage.room.right),
    },
    balance: Balance {
      positive: stages.sum(stage => stage.balance.positive),
      negative: stages.sum(stage => stage.balance.negative),
    },
  }

  Pass { tolerance, to_beat, kept: [(BitSet.new(), start)] }
}

// Ends a turn with these of its partial readings.
fn Pass.keep(edit self, nodes: [MapEntry<List<u64>, Node>]) {
  var into = List<Edge>()
  for to, node in nodes {
    for way in node.value.ways_in {
      into.push(Edge { from: way.from, to, candidate: way.candidate })
    }
  }

  @edges.push(into)
  @kept = nodes.map(node => (BitSet.of_words(node.key), node.value.partial))
}

// Returns the partial readings that the next turn leads to.
fn Pass.take_turn(self, stage: Stage, edit budget: Budget) -> List<MapEntry<List<u64>, Node>> {
  var layer = Layer { to_beat: @to_beat, tolerance: @tolerance }, after = BitSet.new()
  for from, (used, partial) in @kept {
    no_match = Way { from, candidate: none }
    after.clear()
    after.add_all(used)
    if after.remove(stage.bit) {
      layer.offer(after, partial, no_match, edit budget)
      continue
    }

    budget.spend(stage.moves.size)
    for move in stage.moves {
      if not move.is_open(used) { continue }
      matched = partial.with_match(move)

      // A high bit makes a set long, and only an offer that's kept pays for that.
      if layer.is_hopeless(matched) { continue }
      for bit in move.later_bits { after.add(bit) }
      layer.offer(after, matched, Way { from, candidate: move.candidate }, edit budget)
      for bit in move.later_bits { after.remove(bit) }
    }

    layer.offer(used, partial.with_leftover(stage), no_match, edit budget)
  }

  layer.nodes.entry_list()
}
