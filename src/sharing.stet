// Shares a party's places out among its bags for the lowest fee.
//
// A library proposes the sharing, and `is_cheapest` checks it against a rent for each place. If
// every bag is in the place where its fee plus the rent is lowest, and no empty place has a rent,
// then no other sharing can cost less.
import graph
import ./bags { Bag }
import ./tariff { Place }

// This is more than any sharing costs, so the solver never chooses a pair that's given it.
const prohibitive_cost = 1_000_000_000

// Each bag has a place of its own, which accepts it.
pub spec fn is_sharing(bags: [Bag], places: [Place], chosen: [Size]) -> Bool {
  chosen.size == bags.size
    and (every i, at in chosen { at < places.size and places[at].accepts(bags[i]) })
    and is_distinct(chosen)
}

pub spec fn is_distinct(chosen: [Size]) -> Bool {
  every i in 0..chosen.size {
    every j in 0..i { chosen[j] != chosen[i] }
  }
}

// What the first `count` bags pay.
pub spec fn fees(bags: [Bag], places: [Place], chosen: [Size], count: Int) -> Int {
  if count <= 0 or count > min(bags.size, chosen.size) { return 0 }
  place = places.get(chosen[count - 1]) else return 0
  fees(bags, places, chosen, count - 1) + fee(bags[count - 1], place)
}

// No sharing of these bags costs less than `total`, in this order or any other.
pub spec fn is_lowest(total: Int, bags: [Bag], places: [Place]) -> Bool {
  every reordered: [Bag] {
    every other: [Size] {
      if is_permutation(bags, reordered) and is_sharing(reordered, places, other) {
        total <= fees(reordered, places, other, reordered.size)
      }
    }
  }
}

// Returns the position of each bag's place. There have to be enough places that accept the bags.
pub fn cheapest(bags: [Bag], places: [Place]) -> List<Size> {
  claim is_sharing(bags, places, result)
  claim is_lowest(fees(bags, places, result, bags.size), bags, places)

  chosen = propose(bags, places)
  rents = find_rents(bags, places, chosen)
  if not is_cheapest(bags, places, chosen, rents) { panic("the sharing isn't the cheapest") }
  proof none_is_cheaper(bags, places, chosen, rents)
  chosen
}

pub fn total_fee(bags: [Bag], places: [Place], chosen: [Size]) -> Int {
  claim result == fees(bags, places, chosen, bags.size)

  var total = 0
  for index, bag in bags { total += fee(bag, places[chosen[index]]) }

  total
}

fn fee(bag: Bag, place: Place) -> Int { place.charges(bag).total() }

fn propose(bags: [Bag], places: [Place]) -> List<Size> {
  var costs = List<u32>()
  for bag in bags {
    for place in places {
      costs.push(u32(if place.accepts(bag) { fee(bag, place) } else { prohibitive_cost }))
    }
  }

  columns = graph.min_cost_assignment(bags.size, places.size, costs)
  columns.map(column => Size(column else panic("there are as many places as bags")))
}

// Raises the rent of any place that a bag would prefer to its own. A rise passes along a chain of
// at most all the bags, so that many rounds settle the rents of a cheapest sharing.
fn find_rents(bags: [Bag], places: [Place], chosen: [Size]) -> List<Size> {
  var rents = List.filled(places.size, Size(0))
  for _ in 0..bags.size {
    var has_risen = false
    for index, bag in bags {
      paid = fee(bag, places[chosen[index]]) + rents[chosen[index]]
      for at, place in places {
        if place.accepts(bag) and fee(bag, place) + rents[at] < paid {
          rents[at] = paid - fee(bag, place)
          has_risen = true
        }
      }
    }

    if not has_risen { break }
  }

  rents
}

fn is_cheapest(bags: [Bag], places: [Place], chosen: [Size], rents: [Size]) -> Bool {
  claim if result { is_settled(bags, places, chosen, rents) }

  if chosen.size != bags.size or rents.size != places.size { return false }

  var rent_paid = 0
  for index, at in chosen {
    if at >= places.size or chosen[..index].has(at) { return false }
    if not is_best_place(bags[index], places, at, rents) { return false }
    rent_paid += rents[at]
  }

  rent_paid == rents.sum()
}

fn is_best_place(bag: Bag, places: [Place], at: Size, rents: [Size]) -> Bool {
  require rents.size == places.size
  claim if result { is_best(bag, places, at, rents) }

  if not places[at].accepts(bag) { return false }

  paid = fee(bag, places[at]) + rents[at]
  for other, place in places {
    if place.accepts(bag) and fee(bag, place) + rents[other] < paid { return false }
  }

  true
}

// Bags that have different positions can't use a place more often than it's listed.
pub proof fn used_at_most_as_listed(used: [Place], places: [Place], chosen: [Size], place: Place) {
  require is_distinct(chosen), used.size <= chosen.size
  require every i, each in used { each != place or places.get(chosen[i]) == place }
  claim used.count_of(place) <= places.count_of(place)

  if used.last() is some(last) {
    // The other bags make do with a list in which the last one's place is someone else's.
    taken = Place { ..place, traveler: if place.traveler == 0 { 1 } else { 0 } }
    rest = if last == place { places.with_item_at(chosen[used.size - 1], taken) } else { places }
    used_at_most_as_listed(used[..used.size - 1], rest, chosen, place)
  }
}

// ## Why the check is enough

spec fn is_best(bag: Bag, places: [Place], at: Int, rents: [Size]) -> Bool {
  0 <= at < places.size
    and rents.size == places.size
    and places[at].accepts(bag)
    and every other, place in places {
      if place.accepts(bag) {
        fee(bag, places[at]) + rents[at] <= fee(bag, place) + rents[other]
      }
    }
}

// The rent of the first `count` bags' places.
spec fn rent_of(chosen: [Size], rents: [Size], count: Int) -> Int {
  if count <= 0 or count > chosen.size { return 0 }
  rent_of(chosen, rents, count - 1) + (rents.get(chosen[count - 1]) else 0)
}

spec fn is_settled(bags: [Bag], places: [Place], chosen: [Size], rents: [Size]) -> Bool {
  is_sharing(bags, places, chosen)
    and rents.size == places.size
    and (every i, bag in bags { is_best(bag, places, chosen[i], rents) })
    and rent_of(chosen, rents, chosen.size) == rents.sum()
}

// The least that a bag could pay in fee and rent together, in one of the first `count` places.
spec fn least_paid(bag: Bag, places: [Place], rents: [Size], count: Int) -> Int? {
  claim if count <= places.size == rents.size {
    every at in 0..count {
      if places[at].accepts(bag) {
        result is some(least) and least <= fee(bag, places[at]) + rents[at]
      }
    }
  }

  claim if result is some(least) {
    count <= places.size == rents.size and any at in 0..count {
      places[at].accepts(bag) and least == fee(bag, places[at]) + rents[at]
    }
  }

  if count <= 0 or count > places.size or places.size != rents.size { return none }
  earlier = least_paid(bag, places, rents, count - 1)
  if not places[count - 1].accepts(bag) { return earlier }
  paid = fee(bag, places[count - 1]) + rents[count - 1]
  min(paid, earlier else paid)
}

// This doesn't depend on any sharing, or on the order of the bags.
spec fn floor_of(bags: [Bag], places: [Place], rents: [Size]) -> Int {
  bags.sum(bag => least_paid(bag, places, rents, places.size) else 0)
}

// In fees and rent together, every sharing pays at least the floor, and a settled one pays just
// that.
proof fn pays_the_floor(bags: [Bag], places: [Place], chosen: [Size], rents: [Size], count: Int) {
  require is_sharing(bags, places, chosen), rents.size == places.size, 0 <= count <= bags.size

  spec paid = fees(bags, places, chosen, count) + rent_of(chosen, rents, count)
  claim paid >= floor_of(bags[..count], places, rents)
  claim if is_settled(bags, places, chosen, rents) {
    paid == floor_of(bags[..count], places, rents)
  }

  if count > 0 { pays_the_floor(bags, places, chosen, rents, count - 1) }
}

// No place is used twice, so a sharing pays at most all the rents.
proof fn rent_is_paid_once(chosen: [Size], rents: [Size], count: Int) {
  require is_distinct(chosen), 0 <= count <= chosen.size, every at in chosen { at < rents.size }
  claim rent_of(chosen, rents, count) <= rents.sum()

  if count > 0 {
    last = chosen[count - 1]
    rest = rents.with_item_at(last, 0)
    rent_is_paid_once(chosen, rest, count - 1)
  }
}

proof fn none_is_cheaper(bags: [Bag], places: [Place], chosen: [Size], rents: [Size]) {
  require is_settled(bags, places, chosen, rents)
  claim every reordered: [Bag] {
    every other: [Size] {
      if is_permutation(bags, reordered) and is_sharing(reordered, places, other) {
        fees(bags, places, chosen, bags.size) <= fees(reordered, places, other, reordered.size)
      }
    }
  } by {
    pays_the_floor(bags, places, chosen, rents, bags.size)
    pays_the_floor(reordered, places, other, rents, reordered.size)
    rent_is_paid_once(other, rents, other.size)

    // Both orders have the same floor. The settled sharing pays it with all the rents, and the
    // other pays at least as much with no more rent, so its fees can't be lower.
    permutation_sum(bags, reordered, bag => least_paid(bag, places, rents, places.size) else 0)
  }
}
