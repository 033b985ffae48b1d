// A party is the people who check their bags in together.
import time
import ./flights { is_code, Route }
import ./refusals { Refusal }

pub const max_travelers = 12

pub type Reference = Text where it.size == 6 and is_code(it), "must be six capitals or digits"
pub type Name = Text where is_name(it), "must be 1 to 100 bytes of printable text"

// A name is sent as part of a line, so it mustn't be able to end one.
fn is_name(text: Str) -> Bool {
  not text.is_blank() and text.size <= 100 and not text.chars.any(c => c.is_unsafe_to_print())
}

pub type Fare = basic | standard | plus | business | infant

pub data Traveler { given_name: Name, surname: Name, fare: Fare, child: Bool = false }

pub fn Traveler.full_name(self) -> Text { "{@given_name} {@surname}" }

// Infants can't buy extra bags, so with nobody else, some bags would have no place.
pub type Travelers = List<Traveler>
  where it.size <= max_travelers and it.any(traveler => traveler.fare is not :infant),
    "must be at most 12, and not only infants"

pub data Party { references: List<Reference>, date: time.Date, route: Route, travelers: Travelers }

// Whether someone in the party has exactly this full name.
pub fn Party.has_traveler(self, name: Str) -> Bool {
  @travelers.any(traveler => traveler.full_name() == name)
}

// Pools two parties' allowances. They have to be on the same flights, so that a bag goes to the
// same place whoever it's assigned to.
pub fn Party.join(edit self, other: Party) {
  // A booking can't join twice, so its allowances are never counted twice.
  claim succeeds
    == (other.date == old @date
      and other.route == old @route
      and old @travelers.size + other.travelers.size <= 12
      and every reference in other.references { not (old @references).has(reference) })
  claim if fails { identical(self, old self) }
  claim if succeeds {
    @travelers == old @travelers + other.travelers
      and @references == old @references + other.references
      and @date == old @date
      and @route == old @route
      and @route == other.route
  }

  if other.references.any(reference => @references.has(reference)) { fail Refusal.already_joined }
  if other.date != @date or other.route != @route { fail Refusal.other_flights }
  if @travelers.size + other.travelers.size > max_travelers { fail Refusal.party_too_large }
  @travelers += other.travelers
  @references += other.references
}
