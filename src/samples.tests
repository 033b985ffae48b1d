// Test data that several modules' tests share.
import json
import time
import ./bags { Bag, Label }
import ./bookings { Bookings, BookingsFile }
import ./flights { Flight }
import ./measures { Weight }
import ./parties { Fare, Party, Traveler }

pub const bookings_json: [u8] = embed "../sample/bookings.json"

pub fn sample_bookings() -> Bookings { Bookings(json.decode<BookingsFile>(bookings_json)) }

pub fn traveler(fare: Fare) -> Traveler { Traveler { given_name: "Sam", surname: "Lee", fare } }

// A bag of an ordinary size.
pub fn bag(label: Label, weight: Weight) -> Bag {
  Bag { label, kind: :bag, weight, length: 70, width: 45, height: 28 }
}

// A stroller that would be oversize as a bag.
pub fn stroller(label: Label, weight: Weight) -> Bag {
  Bag { label, kind: :stroller, weight, length: 95, width: 50, height: 30 }
}

// A party on one flight with this limit for a bag.
pub fn party_of(fares: [Fare], max_kg: Weight) -> Party {
  Party {
    references: ["AAAAAA"],
    date: time.Date { year: 2027, month: 3, day: 1 },
    route: [Flight { number: "KA1", from: "MAN", to: "ORD", max_kg, max_cm: 203 }],
    travelers: fares.map(fare => traveler(fare)),
  }
}
