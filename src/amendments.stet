// What an amendment starts from, and the money that changes hands.
import ./tags { CheckIn }

// A check-in as AMEND found it, and the bookings that were in it.
pub data Original { references: List<Text>, check_in: CheckIn } where not references.is_empty()

pub data Balance { due: Int, refund: Int }

pub fn Balance.new(paid: Int, fee: Int) -> Balance {
  // Settling leaves the party having paid just the fee, and money only goes one way.
  claim paid + result.due - result.refund == fee
  claim min(result.due, result.refund) == 0

  Balance { due: max(fee - paid, 0), refund: max(paid - fee, 0) }
}
