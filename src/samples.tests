// Test data that several modules' tests share.
import json
import random
import time
import ./bags { Bag, Label }
import ./bookings { Bookings, BookingsFile }
import ./flights { Flight }
import ./measures { Kg, Weight }
import ./parties { Fare, Party, Traveler }

pub const bookings_json: [u8] = embed "../sample/bookings.json"

pub fn sample_bookings() -> Bookings { Bookings(json.decode<BookingsFile>(bookings_json)) }

pub fn traveler(fare: Fare) -> Traveler { Traveler { given_name: "Sam", surname: "Lee", fare } }

// A bag of an ordinary size.
pub fn bag(label: Label, weight: Weight) -> Bag {
  Bag { label, kind: :bag, weight, length: 70, width: 45, height: 28 }
}

// A stroller that would be oversize as a bag.
pub fn stroller(label: Label, weight: Weight) -> Bag {
  Bag { label, kind: :stroller, weight, length: 95, width: 50, height: 30 }
}

// A party on one flight with this limit for a bag.
pub fn party_of(fares: [Fare], max_kg: Weight) -> Party {
  Party {
    references: ["AAAAAA"],
    date: time.Date { year: 2027, month: 3, day: 1 },
    route: [Flight { number: "KA1", from: "MAN", to: "ORD", max_kg, max_cm: 203 }],
    travelers: fares.map(fare => traveler(fare)),
  }
}

// Up to the most travelers, on one to three flights whose limits are any number of tenths.
pub fn any_party(edit rng: random.Rng) -> Party {
  var party = party_of([Fare.all[rng.below(4)]], 32)
  for _ in 0..rng.below(12) {
    party.travelers.push(Traveler { ..traveler(Fare.all[rng.below(5)]), child: rng.below(3) == 0 })
  }

  flight = party.route[0]
  party.route =
    List.filled_by(1 + rng.below(3), _ => Flight { ..flight, max_kg: any_limit(edit rng) })
  party
}

fn any_limit(edit rng: random.Rng) -> Weight {
  if rng.below(3) == 0 { near_a_step(edit rng) } else { Kg.units(200 + rng.below(260)) }
}

fn near_a_step(edit rng: random.Rng) -> Weight {
  Kg.units([99, 229, 319][rng.below(3)] + rng.below(3))
}

// Bags and strollers of at most `heaviest`, which are often within a tenth of a step or a limit.
pub fn any_bags(edit rng: random.Rng, count: Size, heaviest: Weight) -> List<Bag> {
  List.filled_by(count, index => {
    weight: Weight = if rng.below(2) == 0 {
      near_a_step(edit rng)
    } else {
      Kg.units(1 + rng.below(heaviest.units))
    }

    Bag {
      ..bag("b{index}", min(weight, heaviest)),
      kind: if rng.below(6) == 0 { :stroller } else { :bag },
      length: 85 + rng.below(2),
    }
  })
}

pub fn lowest_limit(party: Party) -> Weight {
  party.route.map(flight => flight.max_kg).min() else panic("a route has a flight")
}
