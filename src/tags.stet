// Bag tags. They can only be made from a quote.
import server/store
import ./bags { Bag, Kind }
import ./flights { Airport, Flight, Route }
import ./quotes { Quote }

pub data Tag { number: Int, bag: Bag, traveler_name: Text }

// What a party agreed to pay, in dollars, and the tags that it was given.
pub type CheckIn { pub readonly route: Route, pub readonly fee: Int, pub readonly tags: List<Tag> }
  // A bag above any flight's absolute limit never has a tag.
  claim every tag in @tags {
    every flight in @route {
      tag.bag.weight <= flight.max_kg
        and tag.bag.length + tag.bag.width + tag.bag.height <= flight.max_cm
    }
  }

pub CheckIn is store.Row

pub fn CheckIn.new(quote: Quote, first_number: Int) -> CheckIn {
  // The party pays what it was quoted, and each bag gets one tag for the party's route.
  claim result.fee == quote.fee and result.route == quote.party.route
  claim result.tags.size == quote.bags.size
  claim every i, tag in result.tags { tag.bag == quote.bags[i] and tag.number == first_number + i }

  tags = List.filled_by(quote.bags.size, i => Tag {
    number: first_number + i,
    bag: quote.bags[i],
    traveler_name: quote.party.travelers[quote.place_of(i).traveler].full_name(),
  })

  CheckIn { route: quote.party.route, fee: quote.fee, tags }
}

pub type Reason = aircraft_door | airport_change | customs | destination
pub data Collection { airport: Airport, reason: Reason }

// Lists where something has to be collected, in order. At any other stop, the airline transfers it.
pub fn collections(route: [Flight], kind: Kind) -> List<Collection> {
  var stops = List<Collection>()
  for index, flight in route {
    if reason_to_collect(flight, route.get(index + 1), kind) is some(reason) {
      stops.push(Collection { airport: flight.to, reason })
    }
  }

  stops
}

fn reason_to_collect(arrival: Flight, onward: Flight?, kind: Kind) -> Reason? {
  if kind is :stroller { return :aircraft_door }
  next = onward else return :destination
  if next.from != arrival.to { :airport_change } else if arrival.customs { :customs } else { none }
}
