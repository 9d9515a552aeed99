// What follows from the checks in audit.stet, once an outcome has passed them all.
import ./outcome { Match, Outcome, Positions, Rival }
import ./rules
import ./search/options { Options }

pub proof fn rivals_are_sound(found: Outcome, left: [Int], right: [Int], limits: Options) {
  require rules.is_partition(left.size, found.matches().flat_map(m => m.left), found.leftovers.left)
  require rules.is_partition(
    right.size,
    found.matches().flat_map(m => m.right),
    found.leftovers.right,
  )
  require rules.all_fit(found, left, right, limits), rules.agrees_with_unfinished(found)
  require every rival in found.rivals {
    rules.replaces_contested(rival, found.contested)
      and rules.uses_free_records(rival, found.leftovers)
  }

  require every rival in found.rivals {
    rules.are_equally_good(rival.matches, rival.instead_of, left, right)
  }

  claim rules.rivals_can_be_booked(found, left, right)
  claim rules.rivals_spare_the_rest(found) and rules.no_certain_has_a_rival(found)
  claim not found.is_finished() or found.unconfirmed.is_empty()

  prove if found.unconfirmed.first() is some(each) {
    each.left.size > 0 and found.unfinished.left.has(each.left[0])
  }

  certain_is_not_contested(found, found.matches(), left.size)
  rivals_spare_the_rest(found, found.matches(), left.size, right.size)
}

proof fn rivals_spare_the_rest(found: Outcome, all: [Match], left_size: Int, right_size: Int) {
  require rules.is_partition(left_size, all.flat_map(m => m.left), found.leftovers.left)
  require rules.is_partition(right_size, all.flat_map(m => m.right), found.leftovers.right)
  require all == found.accepted + found.certain + found.contested + found.unconfirmed
  require every rival in found.rivals {
    rules.replaces_contested(rival, found.contested)
      and rules.uses_free_records(rival, found.leftovers)
  }

  claim rules.rivals_spare_the_rest(found)

  prove every a in all { is_alone(a, all, found.leftovers) } by {
    each_match_is_alone(a, all, found.leftovers, left_size, right_size)
  }

  prove every rival in found.rivals {
    every kept in all {
      if not rival.instead_of.has(kept) {
        every each in rival.matches { not rules.overlap(each, kept) }
      }
    }
  } by {
    rival_spares(rival, kept, all, found.leftovers)
  }
}

proof fn certain_is_not_contested(found: Outcome, all: [Match], left_size: Int) {
  require all == found.accepted + found.certain + found.contested + found.unconfirmed
  require rules.is_partition(left_size, all.flat_map(m => m.left), found.leftovers.left)
  require every each in all { each.left.size > 0 }
  claim every sure in found.certain { not found.contested.has(sure) }

  prove every sure in found.certain { not found.contested.has(sure) } by {
    prove all.has(sure)
    used_once(left_size, all.flat_map(m => m.left), found.leftovers.left, sure.left[0])

    // A match that was in both lists would hold that record twice.
    holders_are_counted(all, sure.left[0])
  }
}

// None of a match's records is left over, or in another match.
spec fn is_alone(each: Match, all: [Match], leftovers: Positions) -> Bool {
  (every other in all { other == each or not rules.overlap(each, other) })
    and rules.has_none_of(each, leftovers)
}

proof fn each_match_is_alone(
  each: Match,
  all: [Match],
  leftovers: Positions,
  left_size: Int,
  right_size: Int,
) {
  require rules.is_partition(left_size, all.flat_map(m => m.left), leftovers.left)
  require rules.is_partition(right_size, all.flat_map(m => m.right), leftovers.right)
  require all.has(each)
  claim is_alone(each, all, leftovers)

  prove every l in each.left {
    not leftovers.left.has(l) and every other in all { other == each or not other.left.has(l) }
  } by {
    used_once(left_size, all.flat_map(m => m.left), leftovers.left, l)
    holders_are_counted(all, l)
    only_holder(all, each, l)
  }

  // The same argument, for the right list.
  prove every r in each.right {
    not leftovers.right.has(r) and every other in all { other == each or not other.right.has(r) }
  } by {
    used_once(right_size, all.flat_map(m => m.right), leftovers.right, r)
    holders_are_counted(all, r)
    only_holder(all, each, r)
  }
}

proof fn used_once(size: Int, matched: [Size], leftovers: [Size], at: Size) {
  require rules.is_partition(size, matched, leftovers)
  claim matched.count(each => each == at) + Int(leftovers.has(at)) <= 1
}

proof fn holders_are_counted(all: [Match], at: Size) {
  claim all.count(m => m.left.has(at)) <= all.flat_map(m => m.left).count(each => each == at)
  claim all.count(m => m.right.has(at)) <= all.flat_map(m => m.right).count(each => each == at)

  if all.size > 0 { holders_are_counted(all[..all.size - 1], at) }
}

proof fn only_holder(all: [Match], each: Match, at: Size) {
  require all.has(each)
  claim if each.left.has(at) and all.count(m => m.left.has(at)) <= 1 {
    every other in all { other == each or not other.left.has(at) }
  }

  claim if each.right.has(at) and all.count(m => m.right.has(at)) <= 1 {
    every other in all { other == each or not other.right.has(at) }
  }
}

proof fn rival_spares(rival: Rival, kept: Match, all: [Match], leftovers: Positions) {
  require is_alone(kept, all, leftovers), rules.uses_free_records(rival, leftovers)
  require every each in rival.instead_of { all.has(each) and each != kept }
  claim every each in rival.matches { not rules.overlap(each, kept) }
}
