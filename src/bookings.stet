// One day's bookings, as read from the operator's file.
import json { Json }
import time
import unicode
import ./flights { Flight, FlightNumber, Route }
import ./parties { Party, Reference, Traveler, Travelers }
import ./refusals { Refusal }

pub data BookingsFile is Json { date: time.Date, flights: List<Flight>, bookings: List<Booking> }
pub data Booking { reference: Reference, flights: List<FlightNumber>, travelers: Travelers }

pub type FileError =
  | repeated_flight(FlightNumber)
  | repeated_booking(Reference)
  | unknown_flight(Reference, FlightNumber)
  | flight_count(Reference)

pub FileError is Shown {
  fn text(self) -> LogLine {
    match self {
      :repeated_flight(number) => "flight {number} is listed twice"
      :repeated_booking(reference) => "booking {reference} is listed twice"
      :unknown_flight(reference, number) => "booking {reference} has an unknown flight, {number}"
      :flight_count(reference) => "booking {reference} must have 1 to {flights.max_flights} flights"
    }
  }
}

pub type Bookings { parties: Map<Text, Party> }
  claim every reference, party in @parties { party.references is [only] and only == reference }

pub fn Bookings.new(file: BookingsFile) -> Bookings {
  var schedule = Map<Text, Flight>()
  for flight in file.flights {
    if schedule.has(flight.number) { fail FileError.repeated_flight(flight.number) }
    schedule[flight.number] = flight
  }

  var by_reference = Map<Text, Party>()
  for booking in file.bookings {
    if by_reference.has(booking.reference) { fail FileError.repeated_booking(booking.reference) }
    by_reference[booking.reference] = party_of(booking, file.date, schedule)
  }

  Bookings { parties: by_reference }
}

fn party_of(booking: Booking, date: time.Date, schedule: Map<Text, Flight>) -> Party {
  // No flight is left out, or its limits wouldn't be checked.
  claim if succeeds {
    result.route.size == booking.flights.size
      and every i, flight in result.route { schedule.get(booking.flights[i]) == flight }
  }

  claim if succeeds {
    result.references == [booking.reference]
      and result.date == date
      and result.travelers == booking.travelers
  }

  Booking { reference, flights: numbers, travelers } = booking
  var legs = List<Flight>()
  for number in numbers {
    legs.push(schedule.get(number) else fail FileError.unknown_flight(reference, number))
  }

  route = Route.of(legs) else fail FileError.flight_count(reference)
  Party { references: [reference], date, route, travelers }
}

// The flights that a booking is on, or none if it isn't in the file.
pub fn Bookings.route_of(self, reference: Str) -> Route? { @parties.get(reference)?.route }

// Whether the booking is in the file, and has a traveler with this full name.
pub fn Bookings.has_traveler(self, reference: Str, name: Str) -> Bool {
  @parties.get(reference) is some(party) and party.has_traveler(name)
}

// The party is just these bookings, with all their travelers, and is on each one's flights.
pub spec fn Bookings.makes_up(self, references: [Text], party: Party) -> Bool {
  party.references.size == references.size
    and party.travelers == references.flat_map(reference => @travelers_of(reference))
    and every i, reference in references {
      party.references[i] == reference
        and @parties.get(reference) is some(member)
        and member.date == party.date
        and member.route == party.route
    }
}

pub spec fn Bookings.travelers_of(self, reference: Text) -> [Traveler] {
  member = @parties.get(reference) else return []
  member.travelers
}

// Pools the bookings of a check-in again, as they are now, in the order given.
pub fn Bookings.reunite(self, references: [Text]) -> Party {
  require not references.is_empty()
  claim if succeeds { @makes_up(references, result) }

  members = references.map(reference => @parties.get(reference) else fail Refusal.flights_changed)
  var party = members[0]
  if members.any(member => member.route != party.route) { fail Refusal.flights_changed }
  for index in 1..members.size {
    invariant @makes_up(references[..index], party)

    party.join(members[index])
  }

  party
}

// Finds a booking by its reference and the surname of anyone on it.
pub fn Bookings.find(self, reference: Str, surname: Str) -> Party? {
  party = try @parties.get(reference.upper_ascii())
  key = surname_key(surname)
  if party.travelers.any(traveler => surname_key(traveler.surname) == key) { party } else { none }
}

// What counts of a surname, so that it can be typed on a plain keyboard. It may be empty.
fn surname_key(surname: Str) -> Text {
  var key = "", is_latin = false
  for c in unicode.nfd(unicode.name_key(surname)).chars {
    if is_separator(c) { continue }

    // Only Latin letters lose their marks. In other scripts, one may be a vowel or a new letter.
    if is_latin and unicode.category(c) is :nonspacing_mark { continue }
    is_latin = unicode.script(c) is :latin
    if plain_letters(c) is some(letters) { key.add(letters) } else { key.push_char(c) }
  }

  key
}

fn is_separator(c: Char) -> Bool {
  is_hyphen = c is '-' | '\u{ad}' | '\u{2010}' | '\u{2011}'
  c.is_space() or is_hyphen or c is '.' | '\'' | '’' | '‘' | 'ʼ'
}

// These have no accent to take off. Folding the case has already turned ß into ss.
table plain_letters(c: Char) -> Str? {
  'ı'  => "i"
  'ø'  => "o"
  'ł'  => "l"
  'đ'  => "d"
  'ð'  => "d"
  'ħ'  => "h"
  'þ'  => "th"
  'æ'  => "ae"
  'œ'  => "oe"
  else => none
}
