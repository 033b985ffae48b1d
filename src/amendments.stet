// What an amendment starts from.
import ./tags { CheckIn }

// A check-in as AMEND found it, and the bookings that were in it.
pub data Original { references: List<Text>, check_in: CheckIn } where not references.is_empty()
