// What an amendment starts from.
import ./parties { Party }
import ./tags { CheckIn }

// A check-in as AMEND found it, and the bookings that were in it.
pub data Original { references: List<Text>, check_in: CheckIn } where not references.is_empty()

// The party has every booking that was in the check-in.
pub spec fn Original.is_within(self, party: Party) -> Bool {
  every reference in @references { party.references.any(each => each == reference) }
}
