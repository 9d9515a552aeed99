// This file is only here for its proofs. A function that takes closures is proved for those that
// the package gives it, so this gives reconcile ones that could do anything a caller's could.
import ./addup { Match, Options, Outcome }

pub data Entry { id: Int, amount: Int }

pub fn reconcile_any(
  left: [Entry],
  right: [Entry],
  allowed: [(Int, Int)],
  options: Options,
  costs: Map<(Int, Int), Int>,
) -> Outcome {
  addup.reconcile(
    left,
    right,
    l => l.amount,
    r => r.amount,
    (l, r) => allowed.has((l.id, r.id)),
    options,
    (l, r) => costs.get((l.id, r.id)) else 0,
  )
}

pub fn reconcile_accepting_any(
  left: [Entry],
  right: [Entry],
  allowed: [(Int, Int)],
  accepted: [Match],
  options: Options,
  costs: Map<(Int, Int), Int>,
) -> Outcome {
  addup.reconcile_accepting(
    left,
    right,
    l => l.amount,
    r => r.amount,
    (l, r) => allowed.has((l.id, r.id)),
    accepted,
    options,
    (l, r) => costs.get((l.id, r.id)) else 0,
  )
}
