// A ledger for tests that list their own candidates, so it has no links, and no twins. The left
// records are the positive ones, which have to come first.
pub fn without_twins(amounts: [i128], max_steps: Size = 1_000_000) -> Ledger {
  Ledger {
    left_count: amounts.count(amount => amount > 0),
    amounts,
    links: [],
    kinds: List.filled_by(amounts.size, at => Record(at)),
    options: Options { max_steps },
  }
}
