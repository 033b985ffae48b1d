// Flights, and what they can carry.
import ./bags { Bag }
import ./measures { Centimeters, Weight }

pub const max_flights = 8

pub type Airport = Text where it.size == 3 and is_code(it), "must be three capitals or digits"

pub type FlightNumber = Text
  where 2 <= it.size <= 8 and is_code(it), "must be 2 to 8 capitals or digits"

pub fn is_code(text: Str) -> Bool { text.bytes.all(c => c is 'A'..='Z' | '0'..='9') }

pub data Flight {
  number: FlightNumber,
  from: Airport,
  to: Airport,
  max_kg: Weight,         // The absolute limit for one bag, which no fee lifts.
  max_cm: Centimeters,    // The same, for a bag's length, width and height added together.
  customs: Bool = false,  // Whether passengers take their bags through customs on arrival.
}

pub fn Flight.allows_weight(self, bag: Bag) -> Bool { bag.weight <= @max_kg }
pub fn Flight.allows_size(self, bag: Bag) -> Bool { bag.total_cm() <= @max_cm }

pub fn Flight.allows(self, bag: Bag) -> Bool { @allows_weight(bag) and @allows_size(bag) }

// The flights of one journey, in order.
pub type Route = List<Flight> where 1 <= it.size <= max_flights

// Compares just the flights' numbers and airports, which is what a tag shows of them.
pub fn has_same_legs(route: Route, other: Route) -> Bool { route.map(leg) == other.map(leg) }

fn leg(flight: Flight) -> (FlightNumber, Airport, Airport) {
  (flight.number, flight.from, flight.to)
}
