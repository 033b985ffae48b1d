// Bag tags. They can only be made from a quote.
import server/store
import ./bags { Bag, Kind }
import ./flights { Airport, Flight, FlightNumber, Route }
import ./parties { Traveler }
import ./quotes { Quote }

pub const number_digits = 10

pub data Tag { number: Int, bag: Bag, traveler_name: Text }

pub spec fn Tag.is_for_one_of(self, travelers: [Traveler]) -> Bool {
  any traveler in travelers { traveler.full_name() == @traveler_name }
}

// What a party agreed to pay, in dollars, and the tags that it was given.
pub type CheckIn { pub readonly route: Route, pub readonly fee: Int, pub readonly tags: List<Tag> }
  // A bag above any flight's absolute limit never has a tag.
  claim every tag in @tags {
    every flight in @route {
      tag.bag.weight <= flight.max_kg
        and tag.bag.length + tag.bag.width + tag.bag.height <= flight.max_cm
    }
  }

pub CheckIn is store.Row

pub fn CheckIn.new(quote: Quote, first_number: Int) -> CheckIn {
  // The party pays what it was quoted, and each bag gets one tag for the party's route.
  claim result.fee == quote.fee and result.route == quote.party.route
  claim result.tags.size == quote.bags.size
  claim every i, tag in result.tags { tag.bag == quote.bags[i] and tag.number == first_number + i }
  claim every i, tag in result.tags {
    tag.traveler_name == quote.party.travelers[quote.place_of(i).traveler].full_name()
  }

  tags = List.filled_by(quote.bags.size, i => new_tag(quote, i, first_number + i))
  CheckIn { route: quote.party.route, fee: quote.fee, tags }
}

fn new_tag(quote: Quote, index: Size, number: Int) -> Tag {
  traveler = quote.party.travelers[quote.place_of(index).traveler]
  Tag { number, bag: quote.bags[index], traveler_name: traveler.full_name() }
}

// The check-in that takes this one's place: the tags that can be kept, and then the new ones.
pub fn CheckIn.amended(self, quote: Quote, first_number: Int) -> CheckIn {
  claim result.fee == quote.fee and result.route == quote.party.route

  // Whether it's kept or new, no tag is for someone who isn't in the party.
  claim every tag in result.tags { tag.is_for_one_of(quote.party.travelers) }

  // A tag is kept exactly when it still fits. Any other has a new number, and the last is highest.
  claim every tag in @tags {
    if still_fits(tag, @route, quote) { result.tags.has(tag) }
  }

  claim every tag in result.tags {
    (@tags.has(tag) and still_fits(tag, @route, quote))
      or first_number <= tag.number <= result.tags[result.tags.size - 1].number
  }

  // Each of the quote's bags has exactly one tag, and nothing else has any.
  claim every bag in quote.bags {
    any tag in result.tags { tag.bag == bag }
  }

  claim every tag in result.tags { quote.bags.has(tag.bag) }
  claim if bags.has_distinct_labels(quote.bags) and are_for_distinct_bags(@tags) {
    are_for_distinct_bags(result.tags)
  }

  claim if are_in_order(@tags) and every tag in @tags { tag.number < first_number } {
    are_in_order(result.tags)
  }

  kept = @tags.filter(tag => @can_keep(tag, quote))
  var issued = List<Tag>()
  for index, bag in quote.bags {
    invariant every i, tag in issued {
      tag.number == first_number + i
        and quote.bags[..index].has(tag.bag)
        and not kept.any(other => other.bag == tag.bag)
    }

    // Every bag so far has a tag.
    invariant every done in quote.bags[..index] {
      kept.any(tag => tag.bag == done) or issued.any(tag => tag.bag == done)
    }

    invariant if bags.has_distinct_labels(quote.bags) { are_for_distinct_bags(issued) }

    if not kept.any(tag => tag.bag == bag) {
      issued.push(new_tag(quote, index, first_number + issued.size))
    }
  }

  CheckIn { route: quote.party.route, fee: quote.fee, tags: kept + issued }
}

spec fn are_for_distinct_bags(tags: [Tag]) -> Bool { tags.all_distinct(tag => tag.bag) }

spec fn are_in_order(tags: [Tag]) -> Bool {
  every i in 0..tags.size {
    every j in 0..i { tags[j].number < tags[i].number }
  }
}

// A tag that was issued for `route` says nothing untrue of the quote's bags, flights or party.
pub spec fn still_fits(tag: Tag, route: Route, quote: Quote) -> Bool {
  (any bag in quote.bags { bag == tag.bag })
    and reads_alike(quote.party.route, route, tag.bag.kind)
    and tag.is_for_one_of(quote.party.travelers)
}

spec fn reads_alike(route: Route, other: Route, kind: Kind) -> Bool {
  route.size == other.size
    and (every i, flight in other {
      route[i].number == flight.number and route[i].from == flight.from and route[i].to == flight.to
    })
    and collections(route, kind) == collections(other, kind)
}

fn CheckIn.can_keep(self, tag: Tag, quote: Quote) -> Bool {
  claim result == still_fits(tag, @route, quote)

  quote.bags.has(tag.bag)
    and @reads_same_on(quote.party.route, tag.bag.kind)
    and quote.party.has_traveler(tag.traveler_name)
}

// Whether a tag's route and collection points would be the same on these flights.
fn CheckIn.reads_same_on(self, route: Route, kind: Kind) -> Bool {
  flights.has_same_legs(route, @route) and collections(route, kind) == collections(@route, kind)
}

// Every tag would read the same on this route, and its bag is within the route's limits.
pub spec fn all_suit(check_in: CheckIn, route: Route) -> Bool {
  every tag in check_in.tags {
    reads_alike(route, check_in.route, tag.bag.kind) and quotes.can_fly(tag.bag, route)
  }
}

pub fn CheckIn.suits(self, route: Route) -> Bool {
  claim result == all_suit(self, route)

  @tags.all(tag => {
    @reads_same_on(route, tag.bag.kind) and route.all(flight => flight.allows(tag.bag))
  })
}

pub type Reason = aircraft_door | airport_change | customs | destination

// `flight` says which landing is meant, if the route has more than one at this airport.
pub data Collection { airport: Airport, reason: Reason, flight: FlightNumber? }

// The airline can only transfer a bag to a next flight that leaves from where this one lands, with
// no customs in between.
spec fn is_transferred(route: [Flight], leg: Int) -> Bool {
  0 <= leg < route.size - 1 and route[leg + 1].from == route[leg].to and not route[leg].customs
}

// The positions of the flights after which something is handed back.
spec fn legs_to_collect(route: [Flight], kind: Kind) -> [Int] {
  range_list(0, route.size).filter(leg => kind is :stroller or not is_transferred(route, leg))
}

// The stop has this landing's airport, and its flight too unless no other lands there.
spec fn identifies(stop: Collection, route: [Flight], leg: Int) -> Bool {
  0 <= leg < route.size and stop.airport == route[leg].to and match stop.flight {
    some(number) => number == route[leg].number
    none => every other, flight in route { other == leg or flight.to != stop.airport }
  }
}

spec fn describes(stop: Collection, route: [Flight], leg: Int, kind: Kind) -> Bool {
  identifies(stop, route, leg) and match stop.reason {
    :aircraft_door => kind is :stroller
    :destination => kind is :bag and leg == route.size - 1
    :airport_change =>
      kind is :bag and route.get(leg + 1) is some(next) and next.from != stop.airport
    :customs => kind is :bag and route.get(leg + 1)?.from == stop.airport and route[leg].customs
  }
}

// Lists where something has to be collected, in order. At any other stop, the airline transfers it.
pub fn collections(route: [Flight], kind: Kind) -> List<Collection> {
  spec legs = legs_to_collect(route, kind)
  claim result.size == legs.size
    and every i, stop in result { describes(stop, route, legs[i], kind) }

  // Nothing is stranded: it's collected at the journey's end, and wherever the next flight leaves
  // from another airport. The claim above only implies this while `is_transferred` and `describes`
  // are right. This one uses neither, so it catches a mistake that they share with the code.
  claim if route.last() is some(last) { result.last()?.airport == last.to }
  claim every leg in 1..route.size {
    route[leg].from == route[leg - 1].to or result.any(stop => stop.airport == route[leg - 1].to)
  }

  var stops = List<Collection>()
  for index, flight in route {
    spec done =
      range_list(0, index).filter(leg => kind is :stroller or not is_transferred(route, leg))

    invariant stops.size == done.size
      and every i, stop in stops { describes(stop, route, done[i], kind) }

    if reason_to_collect(flight, route.get(index + 1), kind) is some(reason) {
      is_repeated = route[..index].any(other => other.to == flight.to)
        or route[index + 1..].any(other => other.to == flight.to)
      number: FlightNumber? = if is_repeated { flight.number } else { none }
      stops.push(Collection { airport: flight.to, reason, flight: number })
    }
  }

  stops
}

fn reason_to_collect(arrival: Flight, onward: Flight?, kind: Kind) -> Reason? {
  if kind is :stroller { return :aircraft_door }
  next = onward else return :destination
  if next.from != arrival.to { :airport_change } else if arrival.customs { :customs } else { none }
}
