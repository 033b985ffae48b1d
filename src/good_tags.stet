// Whether a saved check-in's tags may be sent again, now that the bookings file may have changed.
// They're good if they suit each booking's flights, and each one names a traveler.
import time
import ./bookings { Bookings }
import ./refusals { Refusal }
import ./state { State }
import ./tags { CheckIn }

// Each booking that's in the check-in is still in the file, on flights that its tags suit. And
// each tag is in the name of someone who's now on one of them.
pub spec fn are_good(saved: State, day: Bookings, date: time.Date, check_in: CheckIn) -> Bool {
  suit_flights = check_in.tags.is_empty() or every reference: Text {
    if saved.is_in(check_in, date, reference) {
      day.route_of(reference) is some(route) and tags.all_suit(check_in, route)
    }
  }

  name_travelers = every tag in check_in.tags {
    any reference in saved.references_in(check_in) {
      tag.is_for_one_of(day.travelers_of(reference))
    }
  }

  suit_flights and name_travelers
}

pub fn check(saved: State, day: Bookings, check_in: CheckIn) {
  claim if succeeds {
    every date: time.Date { are_good(saved, day, date, check_in) }
  }

  references = saved.references_in(check_in)
  if not (suits_flights(check_in, day, references) and names_travelers(check_in, day, references)) {
    fail Refusal.flights_changed
  }
}

fn suits_flights(check_in: CheckIn, day: Bookings, references: [Text]) -> Bool {
  references.all(reference => day.route_of(reference) is some(route) and check_in.suits(route))
}

fn names_travelers(check_in: CheckIn, day: Bookings, references: [Text]) -> Bool {
  check_in.tags.all(tag => {
    references.any(reference => day.has_traveler(reference, tag.traveler_name))
  })
}
