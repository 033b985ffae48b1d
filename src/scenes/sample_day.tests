// The sample's bookings, and how a scene changes them.
import json
import server/scenarios { close, start, write_file }
import ../bookings { Booking, BookingsFile }
import ../flights { Flight }
import ../samples { bookings_json }

pub const tom = "P3LD9W de Groot"
pub const riveras = "K7QX2M Rivera"
pub const zoe = "B5ZN4T Müller"

pub fn flight_in(file: BookingsFile, number: Str) -> edit Flight {
  file.flights.first_where(flight => flight.number == number) else panic("no such flight")
}

pub fn booking_in(file: BookingsFile, reference: Str) -> edit Booking {
  file.bookings.first_where(booking => booking.reference == reference) else panic("no such booking")
}

// Restarts on the same data, with only this change to the sample. Kiosk "a" connects again.
pub fn restart_with(change: fn(edit BookingsFile)) {
  var file = json.decode<BookingsFile>(bookings_json)
  change(edit file)
  write_file("bookings.json", json.encode(file))
  close("a")
  start([])
}
