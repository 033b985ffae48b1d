// The sample's bookings, and how a scene changes them.
import json
import server/scenarios { close, start, write_file }
import ../bookings { Booking, BookingsFile }
import ../flights { Flight }
import ../samples { bookings_json }

pub table SampleBooking | reference: Str | surname: Str {
  riveras               | "K7QX2M"       | "Rivera"
  tom                   | "P3LD9W"       | "de Groot"
  zoe                   | "B5ZN4T"       | "Müller"
}

// It reads as a request names it, as in "PARTY {tom}".
pub SampleBooking is Shown {
  fn text(self) -> Text { "{@reference} {@surname}" }
}

pub const riveras = SampleBooking.riveras
pub const tom = SampleBooking.tom
pub const zoe = SampleBooking.zoe

// The two that are on the same flights, which generated tests choose between.
pub type Joinable = SampleBooking where it is :riveras | :tom

pub fn flight_in(file: BookingsFile, number: Str) -> edit Flight {
  file.flights.first_where(flight => flight.number == number) else panic("no such flight")
}

pub fn booking_in(file: BookingsFile, booking: SampleBooking) -> edit Booking {
  file.bookings.first_where(each => each.reference == booking.reference)
    else panic("no such booking")
}

pub fn remove_booking(edit file: BookingsFile, booking: SampleBooking) {
  file.bookings.retain(each => each.reference != booking.reference)
}

// Restarts on the same data, with only this change to the sample. Kiosk "a" connects again.
pub fn restart_with(change: fn(edit BookingsFile)) {
  var file = json.decode<BookingsFile>(bookings_json)
  change(edit file)
  write_file("bookings.json", json.encode(file))
  close("a")
  start([])
}
