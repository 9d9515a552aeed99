// The best readings that a tangle has beside its chosen one. A pass keeps them as paths, and
// pairing as cycles, and only this file tells the two apart.
import ./budget { Budget }
import ./candidates { Candidate }
import ./cycles { Cycles }
import ./readings { Paths, Swap }
import ./twins { Families }

pub type Alternatives = paths(Paths) | cycles(Cycles)

const steps_to_rename_an_edge = 50

// Each candidate that one of them has, apart from the choice of twins. It may list chosen ones.
pub fn Alternatives.candidates(self) -> List<Size> {
  match self {
    :paths(paths) => paths.candidates()
    :cycles(cycles) => cycles.candidates()
  }
}

// Returns a swap that adds one of those, which can't be a chosen one.
pub fn Alternatives.swap_with(
  self,
  candidate: Size,
  tangle: [Candidate],
  edit budget: Budget,
) -> Swap {
  match self {
    :paths(paths) => paths.swap_with(candidate, tangle, edit budget)
    :cycles(cycles) => cycles.swap_with(candidate, edit budget)
  }
}

// The alternatives to another of the best readings. `families` has where its twins are.
pub fn Alternatives.beside(
  take self,
  chosen: [Size],
  families: Families,
  tangle: [Candidate],
  edit budget: Budget,
) -> Alternatives {
  match take self {
    :paths(paths) => {
      budget.spend(paths.count_with_dead_ends * steps_to_rename_an_edge)
      edges = families.put_first(paths.edges)
      :paths(Paths.new(edges))
    }
    :cycles(cycles) => :cycles(Cycles.new(tangle, cycles.pairings, chosen))
  }
}
