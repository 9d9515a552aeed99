// Matches groups from one list of amounts with groups from another that have the same total, and
// separates certain matches from those with rival readings.
//
//     outcome = addup.reconcile(
//       payments,
//       bills,
//       payment => payment.cents,
//       bill => bill.cents,
//       (payment, bill) => payment.customer == bill.customer,
//     )

pub module

import ./audit
import ./lemmas
import ./outcome
import ./rules
import ./search/ledger { Ledger }
import ./search/options
import ./search/search

pub type Match = outcome.Match
pub type Outcome = outcome.Outcome
pub type Positions = outcome.Positions
pub type Rival = outcome.Rival

pub type Options = options.Options
pub type Tolerance = options.Tolerance
pub type GroupSize = options.GroupSize
pub type MatchSize = options.MatchSize
pub type Steps = options.Steps

// Finds the disjoint matches that explain the most. The outcome names records by their positions.
//
// Each left record of a match has to pass may_match with each right one, so it's called for every
// pair. The stricter it is, the sooner the search finishes, and the fewer totals agree by chance.
pub fn reconcile<L: Any, R: Any>(
  left: [L],
  right: [R],
  left_amount: pure fn(L) -> Int,
  right_amount: pure fn(R) -> Int,
  may_match: pure fn(L, R) -> Bool,
  options: Options = Options {},
) -> Outcome {
  // No record is lost or used twice.
  claim rules.is_partition(left.size, result.matches().flat_map(m => m.left), result.leftovers.left)
  claim rules.is_partition(
    right.size,
    result.matches().flat_map(m => m.right),
    result.leftovers.right,
  )

  // Each match, and each that a rival offers, is within the tolerance and the limits on size, and
  // has no records that the caller's test keeps apart.
  claim every each in result.matches() {
    rules.fits(each, left.map(left_amount), right.map(right_amount), options)
      and each.left.all(l => each.right.all(r => may_match(left[l], right[r])))
  }

  claim every rival in result.rivals {
    every each in rival.matches {
      rules.fits(each, left.map(left_amount), right.map(right_amount), options)
        and each.left.all(l => each.right.all(r => may_match(left[l], right[r])))
    }
  }

  // A rival can be booked in place of the contested matches that it replaces, and is just as good.
  claim every rival in result.rivals {
    rules.replaces_contested(rival, result.contested)
      and rules.uses_free_records(rival, result.leftovers)
      and rules.are_equally_good(
        rival.matches,
        rival.instead_of,
        left.map(left_amount),
        right.map(right_amount),
      )
  }

  // Booking a rival never takes a record from a match that stays.
  claim every rival in result.rivals {
    every kept in result.matches() {
      rival.instead_of.has(kept) or every each in rival.matches { not rules.overlap(each, kept) }
    }
  }

  // A match is only certain if its search finished. No rival replaces it or wants its records, and
  // each contested match has a rival.
  claim rules.agrees_with_unfinished(result)
  claim every sure in result.certain {
    every rival in result.rivals {
      not rival.instead_of.has(sure)
        and every each in rival.matches { not rules.overlap(each, sure) }
    }
  }

  claim every each in result.contested {
    any rival in result.rivals { rival.instead_of.has(each) }
  }

  // A match isn't certain while a leftover with the same amount could take one of its places.
  claim every sure in result.certain {
    every l in result.leftovers.left {
      not (rules.has_amount_of(sure.left, l, left.map(left_amount))
        and sure.right.all(r => may_match(left[l], right[r])))
    }
  }

  claim every sure in result.certain {
    every r in result.leftovers.right {
      not (rules.has_amount_of(sure.right, r, right.map(right_amount))
        and sure.left.all(l => may_match(left[l], right[r])))
    }
  }

  left_amounts = left.map(left_amount)
  right_amounts = right.map(right_amount)
  ledger = Ledger.new(left_amounts, right_amounts, (l, r) => may_match(left[l], right[r]))
  var found = search.run(ledger, options)

  matches = found.matches()
  are_valid = audit.check_matches(
    matches,
    left_amounts,
    right_amounts,
    options,
    (l, r) => may_match(left[l], right[r]),
  )
  if not are_valid { panic("the search returned a match that breaks the rules") }
  for rival in found.rivals {
    is_valid = audit.check_matches(
      rival.matches,
      left_amounts,
      right_amounts,
      options,
      (l, r) => may_match(left[l], right[r]),
    )
    if not is_valid {
      panic("the search returned a rival's match that breaks the rules")
    }
  }

  found.leftovers.left = audit.leftovers(left.size, matches.flat_map(m => m.left))
    else panic("the search used a left record twice")
  found.leftovers.right = audit.leftovers(right.size, matches.flat_map(m => m.right))
    else panic("the search used a right record twice")

  if not audit.check_rivals(found) { panic("the search returned a rival that can't be booked") }
  for rival in found.rivals {
    if not audit.check_equally_good(rival.matches, rival.instead_of, left_amounts, right_amounts) {
      panic("the search returned a rival that isn't equally good")
    }
  }

  if not audit.check_unfinished(found) { panic("the search mixed up what it finished") }
  if not audit.check_contested(found.contested, found.rivals) {
    panic("the search returned a contested match with no rival")
  }

  has_no_stand_ins = audit.check_no_stand_ins(
    found.certain,
    found.leftovers.left,
    left_amounts,
    m => m.left,
    (l, m) => m.right.all(r => may_match(left[l], right[r])),
  )
    and audit.check_no_stand_ins(
      found.certain,
      found.leftovers.right,
      right_amounts,
      m => m.right,
      (r, m) => m.left.all(l => may_match(left[l], right[r])),
    )
  if not has_no_stand_ins {
    panic("the search was certain of a match that a leftover fits as well")
  }

  proof lemmas.certain_is_not_contested(found, matches, left.size)
  proof lemmas.rivals_spare_the_rest(found, matches, left.size, right.size)
  found
}
