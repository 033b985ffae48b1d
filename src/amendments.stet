// What an amendment starts from, and the money that changes hands.
import ./parties { Party }
import ./tags { CheckIn }

// A check-in as AMEND found it, and the bookings that were in it.
pub data Original { references: List<Text>, check_in: CheckIn } where not references.is_empty()

// The party has every booking that was in the check-in.
pub spec fn Original.is_within(self, party: Party) -> Bool {
  every reference in @references { party.references.any(each => each == reference) }
}

pub data Balance { due: Int, refund: Int }

pub fn Balance.new(paid: Int, fee: Int) -> Balance {
  // Settling leaves the party having paid just the fee, and money only goes one way.
  claim paid + result.due - result.refund == fee
  claim min(result.due, result.refund) == 0

  Balance { due: max(fee - paid, 0), refund: max(paid - fee, 0) }
}
