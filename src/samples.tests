// Test data that several modules' tests share.
import json
import ./bookings { Bookings, BookingsFile }

pub const bookings_json: [u8] = embed "../sample/bookings.json"

pub fn sample_bookings() -> Bookings { Bookings(json.decode<BookingsFile>(bookings_json)) }
