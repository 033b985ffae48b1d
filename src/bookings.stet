// One day's bookings, as read from the operator's file.
import json { Json }
import time
import unicode
import ./flights { Flight, FlightNumber, Route }
import ./parties { Party, Reference, Travelers }

pub data BookingsFile is Json { date: time.Date, flights: List<Flight>, bookings: List<Booking> }
pub data Booking { reference: Reference, flights: List<FlightNumber>, travelers: Travelers }

pub type FileError =
  | repeated_flight(FlightNumber)
  | repeated_booking(Reference)
  | unknown_flight(Reference, FlightNumber)
  | flight_count(Reference)

pub FileError is Shown {
  fn text(self) -> LogLine {
    match self {
      :repeated_flight(number) => "flight {number} is listed twice"
      :repeated_booking(reference) => "booking {reference} is listed twice"
      :unknown_flight(reference, number) => "booking {reference} has an unknown flight, {number}"
      :flight_count(reference) => "booking {reference} must have 1 to {flights.max_flights} flights"
    }
  }
}

pub type Bookings { parties: Map<Text, Party> }

pub fn Bookings.new(file: BookingsFile) -> Bookings {
  var schedule = Map<Text, Flight>()
  for flight in file.flights {
    if schedule.has(flight.number) { fail FileError.repeated_flight(flight.number) }
    schedule[flight.number] = flight
  }

  var by_reference = Map<Text, Party>()
  for booking in file.bookings {
    if by_reference.has(booking.reference) { fail FileError.repeated_booking(booking.reference) }
    by_reference[booking.reference] = party_of(booking, file.date, schedule)
  }

  Bookings { parties: by_reference }
}

fn party_of(booking: Booking, date: time.Date, schedule: Map<Text, Flight>) -> Party {
  // No flight is left out, or its limits wouldn't be checked.
  claim if succeeds {
    result.route.size == booking.flights.size
      and every i, flight in result.route { schedule.get(booking.flights[i]) == flight }
  }

  claim if succeeds {
    result.references == [booking.reference]
      and result.date == date
      and result.travelers == booking.travelers
  }

  Booking { reference, flights: numbers, travelers } = booking
  var legs = List<Flight>()
  for number in numbers {
    legs.push(schedule.get(number) else fail FileError.unknown_flight(reference, number))
  }

  route = Route.of(legs) else fail FileError.flight_count(reference)
  Party { references: [reference], date, route, travelers }
}

// The flights that a booking is on, or none if it isn't in the file.
pub fn Bookings.route_of(self, reference: Str) -> Route? { @parties.get(reference)?.route }

// Finds a booking by its reference and the surname of anyone on it, in any case and spacing.
pub fn Bookings.find(self, reference: Str, surname: Str) -> Party? {
  party = try @parties.get(reference.upper_ascii())
  key = surname_key(surname)
  if party.travelers.any(traveler => surname_key(traveler.surname) == key) { party } else { none }
}

fn surname_key(surname: Str) -> Text { unicode.name_key(unicode.words(surname).join(" ")) }
