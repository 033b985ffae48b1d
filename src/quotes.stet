// What a party would pay for its bags, and whose allowance each one would use.
import ./bags { Bag }
import ./flights { Flight }
import ./parties { Party }
import ./sharing { fees, is_sharing }
import ./tariff { Charges, Place }

pub type Quote {
  pub readonly party: Party,
  pub readonly bags: List<Bag>,
  pub readonly fee: Int,  // In dollars.
  places: List<Place>,    // All that the party could use.
  chosen: List<Size>,     // The position in `places` of each bag's place.
}
  claim every bag in @bags { can_fly(bag, @party.route) }

  // Each bag uses one of the party's allowances, which no other bag does.
  claim tariff.lists_allowances(@places, @party.travelers, @bags.size)
  claim is_sharing(@bags, @places, @chosen) and @fee == fees(@bags, @places, @chosen, @bags.size)

  // No way of sharing them out costs less, whatever order the bags come in.
  claim sharing.is_lowest(@fee, @bags, @places)

pub spec fn can_fly(bag: Bag, route: [Flight]) -> Bool {
  every flight in route {
    bag.weight <= flight.max_kg and bag.length + bag.width + bag.height <= flight.max_cm
  }
}

// Returns none if a bag is above a flight's absolute limit.
pub fn Quote.new(party: Party, bags: [Bag]) -> Quote? {
  claim (result is not none) == every bag in bags { can_fly(bag, party.route) }
  claim if result is some(quote) { quote.party == party and quote.bags == bags }
  claim if result is some(quote) { quote.places == tariff.places(party.travelers, bags.size) }

  if not bags.all(bag => party.route.all(flight => flight.allows(bag))) { return none }

  places = tariff.places(party.travelers, bags.size)
  chosen = sharing.cheapest(bags, places)
  Quote { party, bags, fee: sharing.total_fee(bags, places, chosen), places, chosen }
}

pub proof fn order_does_not_change_the_fee(party: Party, bags: [Bag], reordered: [Bag]) {
  require is_permutation(bags, reordered)
  claim if Quote.new(party, bags) returns first {
    if Quote.new(party, reordered) returns second { first?.fee == second?.fee }
  }
}

// The place of the bag at this position in `bags`.
pub fn Quote.place_of(self, index: Size) -> Place {
  require index < @bags.size

  @places[@chosen[index]]
}

// One line of a quote.
pub data Assignment { bag: Bag, place: Place, charges: Charges }

pub fn Quote.assignments(self) -> List<Assignment> {
  claim result.size == @bags.size
  claim every i, line in result {
    line.bag == @bags[i]
      and line.place == @place_of(i)
      and line.charges == line.place.charges(line.bag)
  }

  // The party pays for nothing that isn't on a line, and no line uses an allowance that it lacks.
  claim @fee == total_charges(result)
  claim every place: Place {
    result.map(line => line.place).count_of(place)
      <= tariff.entitlement(@party.travelers, @bags.size, place)
  } by {
    sharing.used_at_most_as_listed(result.map(line => line.place), @places, @chosen, place)
  }

  var lines = List<Assignment>()
  for index, bag in @bags {
    invariant total_charges(lines) == fees(@bags, @places, @chosen, index)

    place = @place_of(index)
    lines.push(Assignment { bag, place, charges: place.charges(bag) })
  }

  lines
}

pub spec fn total_charges(lines: [Assignment]) -> Int {
  lines.sum(line => line.charges.extra + line.charges.overweight + line.charges.oversize)
}
