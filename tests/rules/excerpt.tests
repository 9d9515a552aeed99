// Cuts an outcome down to some records, to compare it with the one that they get alone.
import addup { Match, Outcome, Positions, Rival }

import ../model { Groups }

// The `own` records are numbered afresh, and the `strangers` are left out. It's a fault if the
// outcome names any other record, or mixes the two in a match or a rival.
pub data Excerpt { own: Groups, strangers: Groups = Groups { left: [], right: [] } }

// The accepted matches are left out too.
pub fn Excerpt.outcome(self, whole: Outcome) -> Outcome {
  Outcome {
    certain: @matches(whole.certain),
    contested: @matches(whole.contested),
    preferred: @matches(whole.preferred),
    unconfirmed: @matches(whole.unconfirmed),
    leftovers: @records(whole.leftovers),
    rivals: whole.rivals.filter_map(each => @rival(each)),
    unfinished: @records(whole.unfinished),
    cost_unfinished: @records(whole.cost_unfinished),
  }
}

fn Excerpt.rival(self, whole: Rival) -> Rival? {
  if @matches(whole.instead_of).is_empty() { return none }
  unmixed = Excerpt { own: @own }
  Rival {
    ..whole,
    instead_of: unmixed.matches(whole.instead_of),
    matches: unmixed.matches(whole.matches),
  }
}

fn Excerpt.matches(self, all: [Match]) -> List<Match> {
  all.filter(each => not @strangers.left.has(each.left[0])).map(each => Match {
    ..each,
    left: renumber(each.left, @own.left),
    right: renumber(each.right, @own.right),
  })
}

fn Excerpt.records(self, all: Positions) -> Positions {
  kept = Groups { left: all.left, right: all.right }.without(@strangers)
  Positions { left: renumber(kept.left, @own.left), right: renumber(kept.right, @own.right) }
}

fn renumber(positions: [Size], own: [Size]) -> List<Size> {
  positions.map(at => own.find(at) else panic("record {at} shouldn't be here"))
}
