// The money that changes hands when a quote is accepted, in dollars. Before a first check-in,
// nothing has been paid.

pub data Balance { due: Int, refund: Int }

pub fn Balance.new(paid: Int, fee: Int) -> Balance {
  // Settling leaves the party having paid just the fee, and money only goes one way.
  claim paid + result.due - result.refund == fee
  claim min(result.due, result.refund) == 0

  Balance { due: max(fee - paid, 0), refund: max(paid - fee, 0) }
}
