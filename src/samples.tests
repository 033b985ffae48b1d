// Test data that several modules' tests share.
import json
import random
import time
import ./bags { Bag, Label }
import ./bookings { Bookings, BookingsFile }
import ./flights { Flight }
import ./measures { Kg, Weight }
import ./parties { Fare, Party, Traveler }

pub const bookings_json: [u8] = embed "../sample/bookings.json"

pub fn sample_bookings() -> Bookings { Bookings(json.decode<BookingsFile>(bookings_json)) }

pub fn traveler(fare: Fare) -> Traveler { Traveler { given_name: "Sam", surname: "Lee", fare } }

// A bag of an ordinary size.
pub fn bag(label: Label, weight: Weight) -> Bag {
  Bag { label, kind: :bag, weight, length: 70, width: 45, height: 28 }
}

// A stroller that would be oversize as a bag.
pub fn stroller(label: Label, weight: Weight) -> Bag {
  Bag { label, kind: :stroller, weight, length: 95, width: 50, height: 30 }
}

// A party on one flight with this limit for a bag.
pub fn party_with(travelers: [Traveler], max_kg: Weight) -> Party {
  Party {
    references: ["AAAAAA"],
    date: time.Date { year: 2027, month: 3, day: 1 },
    route: [Flight { number: "KA1", from: "MAN", to: "ORD", max_kg, max_cm: 203 }],
    travelers,
  }
}

pub fn party_of(fares: [Fare], max_kg: Weight) -> Party {
  party_with(fares.map(fare => traveler(fare)), max_kg)
}

// ## Drawn at random

// One to `most` travelers, of whom the first is an adult. Any of the others may be an infant.
pub fn any_travelers(
  edit rng: random.Rng,
  most: Size,
  with_children: Bool = true,
) -> List<Traveler> {
  var travelers: List<Traveler> = [traveler(Fare.all[rng.below(4)])]
  for _ in 0..rng.below(most) {
    fare = Fare.all[rng.below(5)]
    travelers.push(Traveler { ..traveler(fare), child: with_children and rng.below(3) == 0 })
  }

  travelers
}

// Up to the most travelers, on one to three flights whose limits are any number of tenths.
pub fn any_party(edit rng: random.Rng) -> Party {
  var party = party_with(any_travelers(edit rng, 12), 32)
  flight = party.route[0]
  party.route =
    List.filled_by(1 + rng.below(3), _ => Flight { ..flight, max_kg: any_limit(edit rng) })
  party
}

fn any_limit(edit rng: random.Rng) -> Weight {
  if rng.below(3) == 0 { near_a_step(edit rng) } else { Kg.units(200 + rng.below(260)) }
}

fn near_a_step(edit rng: random.Rng) -> Weight {
  Kg.units([99, 229, 319][rng.below(3)] + rng.below(3))
}

// Each bag is just within the standard size, or just over it. One in `per_stroller` is a stroller,
// if that's given.
pub fn any_bags(
  edit rng: random.Rng,
  count: Size,
  per_stroller: Size?,
  draw_weight: fn(edit random.Rng) -> Weight,
) -> List<Bag> {
  List.filled_by(count, index => Bag {
    ..bag("b{index}", draw_weight(edit rng)),
    kind: if per_stroller is some(odds) and rng.below(odds) == 0 { :stroller } else { :bag },
    length: 85 + rng.below(2),
  })
}

// Bags and strollers of at most `heaviest`, which are often within a tenth of a step or a limit.
pub fn bags_in_tenths(edit rng: random.Rng, count: Size, heaviest: Weight) -> List<Bag> {
  any_bags(edit rng, count, per_stroller: 6, draw_weight: source => {
    if source.below(2) == 0 {
      min(near_a_step(edit source), heaviest)
    } else {
      Kg.units(1 + source.below(heaviest.units))
    }
  })
}

pub fn lowest_limit(party: Party) -> Weight {
  party.route.map(flight => flight.max_kg).min() else panic("a route has a flight")
}
