// Runs the built package on 400 customers, each with a payment that thousands of groups fit.
import addup

const customers = 400
const bills_each = 40

fn main() {
  outcome = addup.reconcile(
    List.filled_by(customers, at => at),
    List.filled_by(customers * bills_each, at => at),
    _ => 6000,
    bill => 100 * (bill % bills_each + 1),
    (payer, bill) => payer == bill / bills_each,
  )

  if outcome.contested.size != customers { panic("each payment should be contested") }
  if outcome.rivals.size != customers * 20 { panic("each customer should have twenty rivals") }
}
