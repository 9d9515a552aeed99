// Finds a best reading of a tangle whose candidates are all one to one, by the Hungarian method.
// Unlike a pass, it doesn't take exponential time when many records are in play at once.
//
// Each record has a price. No candidate is worth more than its records' prices, each chosen one is
// worth just that, and a leftover's price is zero. So no reading is worth more than the chosen one.
// The left records join one at a time, each by the chain of displacements that loses the least.
import ./budget { Budget }
import ./candidates { Candidate }
import ./ledger { Ledger, Record }
import ./worth { Worth }

// The best readings are just those that have only `tight` candidates, which are worth their
// records' prices, and have every `needed` record, whose price is above zero.
pub data Pairings { tight: List<Size>, needed: Set<Record> }

const steps_to_store_a_pair = 200
const steps_to_try_a_pair = 6
const steps_to_reach_a_record = 40
const bytes_in_a_route = 250

// Returns one of the best readings, and what all of them have in common.
pub fn solve(ledger: Ledger, tangle: [Candidate], edit budget: Budget) -> (List<Size>, Pairings) {
  budget.spend(tangle.size * steps_to_store_a_pair)
  var numbers = Map<Record, Size>()
  pairs = tangle.map(each => Pair {
    left: numbers.get_or_insert(each.records[0], numbers.size),
    right: numbers.get_or_insert(each.records[1], numbers.size),
    worth: Worth.of(ledger, each),
  })

  var market = Market.new(pairs, numbers.size)
  for record, number in numbers {
    if ledger.is_left(record) { market.join(number, edit budget) }
  }

  all = List.filled_by(tangle.size, at => Size(at))
  needed = numbers.filter_map((record, number) => {
    if market.prices[number] > Worth {} { record } else { none }
  })

  (
    all.filter(at => market.owners[pairs[at].left] == at),
    Pairings { tight: all.filter(at => market.slack(at) == Worth {}), needed: Set.of(needed) },
  )
}

// A candidate, with its records numbered within the tangle.
data Pair { left: Size, right: Size, worth: Worth }

// The lists other than `pairs` have an item for each record.
type Market {
  pairs: [Pair],
  choices: List<List<Size>>,  // A left record's pairs.
  prices: List<Worth>,
  owners: List<Size?>,  // A matched record's chosen pair.
}

fn Market.new(pairs: [Pair], record_count: Size) -> Market {
  var choices = List.filled(record_count, List<Size>())
  for at, pair in pairs { choices[pair.left].push(at) }
  Market {
    pairs,
    choices,
    prices: List.filled(record_count, Worth {}),
    owners: List.filled(record_count, none),
  }
}

// What a pair's records cost, less what it's worth.
fn Market.slack(self, at: Size) -> Worth {
  pair = @pairs[at]
  @prices[pair.left].plus(@prices[pair.right]).minus(pair.worth)
}

// The last link of a chain, in which a left record takes a pair or else is left over. `loss` is
// that of the whole chain. Of those that lose the same, the one that's found first is shortest.
data Link { loss: Worth, found: Int, left: Size, pair: Size? }

fn loses_less(a: Link, b: Link) -> Bool { (a.loss, a.found) < (b.loss, b.found) }

// Lets in a left record, whose price is still zero, and keeps the reading a best one.
fn Market.join(edit self, newcomer: Size, edit budget: Budget) {
  (last, displaced) = @best_chain(newcomer, edit budget)

  // These prices make each pair of the chain tight, and leave no slack below zero.
  @prices[newcomer] = Worth {}.minus(last.loss)
  for left, link in displaced {
    if link.loss >= last.loss { continue }
    (right, rise) = (@right_of(link), last.loss.minus(link.loss))
    @prices[right] = @prices[right].plus(rise)
    @prices[left] = @prices[left].minus(rise)
  }

  var link = last
  loop {
    @owners[link.left] = link.pair
    if link.pair is some(at) { @owners[@pairs[at].right] = at }
    link = displaced.get(link.left) else return
  }
}

fn Market.right_of(self, link: Link) -> Size {
  @pairs[link.pair else panic("only a chain's last link has no pair")].right
}

// This is Dijkstra's search. It returns the last link of the best chain, which displaces nobody,
// and the best link that it found to displace each left record.
fn Market.best_chain(self, newcomer: Size, edit budget: Budget) -> (Link, Map<Size, Link>) {
  var last = Link { loss: Worth {}, found: 0, left: newcomer, pair: none }
  var displaced = Map<Size, Link>(), queue = Heap<Link>(), found = 0
  var left = newcomer, so_far = Worth {}
  loop {
    left_over = Link { loss: so_far.plus(@prices[left]), found, left, pair: none }
    if left_over.loss < last.loss { last = left_over }

    budget.spend(@choices[left].size * steps_to_try_a_pair)
    for at in @choices[left] {
      link = Link { loss: so_far.plus(@slack(at)), found, left, pair: at }
      if link.loss >= last.loss { continue }
      holder = @holder_of(@pairs[at].right) else {
        last = link
        continue
      }

      if displaced.get(holder) is some(known) and known.loss <= link.loss { continue }
      budget.spend(steps_to_reach_a_record)
      found += 1
      budget.check_room(found * bytes_in_a_route)
      displaced[holder] = link
      queue.push(link, loses_less)
    }

    loop {
      next = queue.pop(loses_less) else return (last, displaced)
      if next.loss >= last.loss { return (last, displaced) }
      (left, so_far) = (@holder_of(@right_of(next)) else panic("it displaces one"), next.loss)
      if displaced.get(left) == next { break }
    }
  }
}

// The left record that a right one is matched with.
fn Market.holder_of(self, right: Size) -> Size? { @owners[right].map(at => @pairs[at].left) }
