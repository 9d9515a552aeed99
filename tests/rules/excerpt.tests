// Cuts an outcome down to some records, to compare it with the one that they get alone.
import addup { Match, Outcome, Positions, Rival }

import ../model { Groups }

// The outcome without its accepted matches, and with each position counted among the other records.
pub fn cut_to(outcome: Outcome, others: Groups) -> Outcome {
  Outcome {
    certain: matches_among(outcome.certain, others),
    contested: matches_among(outcome.contested, others),
    preferred: matches_among(outcome.preferred, others),
    unconfirmed: matches_among(outcome.unconfirmed, others),
    leftovers: records_among(outcome.leftovers, others),
    rivals: outcome.rivals.map(rival => Rival {
      ..rival,
      instead_of: matches_among(rival.instead_of, others),
      matches: matches_among(rival.matches, others),
    }),
    unfinished: records_among(outcome.unfinished, others),
    cost_unfinished: records_among(outcome.cost_unfinished, others),
  }
}

fn matches_among(matches: [Match], others: Groups) -> List<Match> {
  matches.map(each => {
    Match { ..each, left: among(each.left, others.left), right: among(each.right, others.right) }
  })
}

fn records_among(records: Positions, others: Groups) -> Positions {
  Positions { left: among(records.left, others.left), right: among(records.right, others.right) }
}

fn among(positions: [Size], others: [Size]) -> List<Size> {
  positions.map(at => others.find(at) else panic("record {at} is accepted, or doesn't exist"))
}

// What an outcome says of some records.
pub fn about(outcome: Outcome, own: Groups) -> Outcome {
  Outcome {
    certain: matches_of(outcome.certain, own),
    contested: matches_of(outcome.contested, own),
    preferred: matches_of(outcome.preferred, own),
    unconfirmed: matches_of(outcome.unconfirmed, own),
    leftovers: records_of(outcome.leftovers, own),
    rivals: outcome.rivals.filter(rival => not matches_of(rival.instead_of, own).is_empty()),
    unfinished: records_of(outcome.unfinished, own),
    cost_unfinished: records_of(outcome.cost_unfinished, own),
  }
}

fn matches_of(matches: [Match], own: Groups) -> List<Match> {
  matches.filter(each => own.left.has(each.left[0]))
}

fn records_of(records: Positions, own: Groups) -> Positions {
  Positions {
    left: records.left.filter(l => own.left.has(l)),
    right: records.right.filter(r => own.right.has(r)),
  }
}
