// Picks the cheapest of a tangle's best readings, and finds its rivals.
//
// A contested match is called preferred if no rival that costs the same removes it. So each match
// that some cheapest reading lacks has to get such a rival, or the choice isn't finished.
import ./alternatives { Alternatives }
import ./budget { Budget }
import ./candidates { Candidate }
import ./choice { Best }
import ./knots { Cheapest, Knot }
import ./ledger { Ledger, Record }
import ./cost_pass
import ./readings { Swap }
import ./rivals { Rivals, steps_to_show_a_match }
import ./tangles
import ./twins { Families }
import ./worth { Worth }

pub data Preference { chosen: List<Size>, rivals: List<Swap>, preferred: List<Size> = [] }

// This covers a candidate's worth, and sorting it among its twins and into its knot.
const steps_to_weigh_a_candidate = 150
const steps_to_try_an_exchange = 30

// Packing suits a knot with many twins, and a pass suits a narrow one with many groups, so they
// take turns. Packing goes first, and this is usually enough for it.
const first_steps_for_a_candidate = 4000

// `cost_of` is given a position in the tangle.
pub fn choose(
  ledger: Ledger,
  tangle: [Candidate],
  take best: Best,
  cost_of: fn(Size) -> i128,
) -> Preference {
  var budget = Budget.new(ledger.options.max_steps)
  budget.spend(tangle.size * steps_to_weigh_a_candidate)
  worths = List.filled_by(tangle.size, at => Worth {
    ..Worth.of(ledger, tangle[at]),
    negated_cost: -cost_of(at),
  })

  var cheapest = Cheapest { chosen: [], contenders: [] }
  start = Set.of(best.chosen)
  for members in knots_of(tangle, in_best_readings(ledger.kinds, tangle, best)) {
    if members.size == 1 {
      cheapest.chosen += members
    } else {
      found = budget.either(
        members.size * first_steps_for_a_candidate,
        (edit part) => {
          var knot = Knot.new(tangle, worths, members, start, edit part)
          knot.cheapest(edit part)
        },
        (edit part) => cost_pass.cheapest(ledger, tangle, worths, members, start, edit part),
      )

      cheapest.chosen += found.chosen
      cheapest.contenders += found.contenders
    }
  }

  plain =
    plain_rivals(ledger.kinds, tangle, worths, cheapest.chosen, take best.alternatives, edit budget)

  // The rivals that cost the same come first, so a match that only a later one removes is
  // preferred.
  var shown = Rivals.new()
  add_new_doubts(edit shown, plain.filter(swap => extra_cost(worths, swap) == 0))
  add_equally_cheap(edit shown, ledger, tangle, worths, cheapest, edit budget)
  undecided = copy shown.in_doubt
  add_new_doubts(edit shown, plain)
  for swap in plain {
    if shown.has_room() { shown.add(swap) }
  }

  Preference {
    chosen: cheapest.chosen,
    rivals: shown.swaps.keys(),
    preferred: shown.in_doubt.difference(undecided).keys(),
  }
}

// The candidates that some best reading has. A pass only shows one of each choice of twins.
fn in_best_readings(kinds: [Record], tangle: [Candidate], best: Best) -> List<Size> {
  shown = best.chosen + best.alternatives.candidates()
  seen = Set.of(shown.map(at => twins.kinds_in(kinds, tangle[at])))
  List
    .filled_by(tangle.size, at => Size(at))
    .filter(at => seen.has(twins.kinds_in(kinds, tangle[at])))
}

// Splits some of a tangle's candidates into sets that share no records, and keeps their order.
fn knots_of(tangle: [Candidate], positions: [Size]) -> List<List<Size>> {
  tangles.split(positions.map(at => tangle[at])).map(part => part.map(at => positions[at]))
}

fn extra_cost(worths: [Worth], swap: Swap) -> i128 {
  swap.extra_cost(at => -worths[at].negated_cost)
}

// The rivals that the reading would have with no cost, and each match's cheapest exchange of twins.
// The cheapest come first.
fn plain_rivals(
  kinds: [Record],
  tangle: [Candidate],
  worths: [Worth],
  chosen: [Size],
  take alternatives: Alternatives,
  edit budget: Budget,
) -> List<Swap> {
  owners = twins.owners_of(tangle, chosen)
  families = Families.new(kinds, tangle, owners)
  by_kind = Set.of(tangle.flat_map(each => each.records)).keys().group_by(record => kinds[record])

  var swaps = List<Swap>()
  for at in chosen {
    var least: Swap? = none
    for record in tangle[at].records {
      for twin in by_kind.get(kinds[record]) else panic("a record is of its own kind") {
        if least is some(swap) and extra_cost(worths, swap) == 0 { break }
        if owners.get(twin) == at { continue }
        budget.spend(steps_to_try_an_exchange)
        swap = families.exchange(record, twin)
        if least is some(other) and extra_cost(worths, other) <= extra_cost(worths, swap) {
          continue
        }

        least = swap
      }
    }

    if least is some(swap) {
      budget.spend((swap.removed.size + swap.added.size) * steps_to_show_a_match)
      swaps.push(swap)
    }
  }

  others = alternatives.beside(chosen, families, tangle, edit budget)
  swaps += rivals.find(kinds, tangle, chosen, others, edit budget)
  swaps.sorted_by(swap => extra_cost(worths, swap))
}

fn add_new_doubts(edit shown: Rivals, swaps: [Swap]) {
  for swap in swaps {
    if shown.is_new_doubt(swap) { shown.add(swap) }
  }
}

// Searches for an equally cheap reading without each match that isn't in doubt yet.
fn add_equally_cheap(
  edit shown: Rivals,
  ledger: Ledger,
  tangle: [Candidate],
  worths: [Worth],
  cheapest: Cheapest,
  edit budget: Budget,
) {
  chosen = Set.of(cheapest.chosen)
  for members in knots_of(tangle, cheapest.contenders) {
    open = members.filter(at => chosen.has(at) and not shown.in_doubt.has(at))
    if members.size == 1 or open.is_empty() { continue }
    swaps = budget.either(
      members.size * first_steps_for_a_candidate,
      (edit part) => {
        var knot = Knot.new(tangle, worths, members, chosen, edit part)
        knot.equally_cheap(tangle, open, edit part)
      },
      (edit part) => cost_pass.equally_cheap(ledger, tangle, worths, members, chosen, edit part),
    )

    add_new_doubts(edit shown, swaps)
  }
}
