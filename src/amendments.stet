// What an amendment starts from, and when it cancels that.
import ./bags { Bag }
import ./parties { Party }
import ./tags { CheckIn }

// A check-in as AMEND found it, and the bookings that were in it.
pub data Original { references: List<Text>, check_in: CheckIn } where not references.is_empty()

// The party has every booking that was in the check-in.
pub spec fn Original.is_within(self, party: Party) -> Bool {
  every reference in @references { party.references.any(each => each == reference) }
}

// An amendment with no bags cancels its check-in. A first visit has none to cancel. Claims judge
// the code by this, so it's kept apart from `is_cancellation`.
pub spec fn cancels(original: Original?, bags: [Bag]) -> Bool {
  original is not none and bags.is_empty()
}

pub fn is_cancellation(original: Original?, bags: [Bag]) -> Bool {
  claim result == cancels(original, bags)

  original is not none and bags.is_empty()
}
