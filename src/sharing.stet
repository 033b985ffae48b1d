// Shares a party's places out among its bags for the lowest fee.
//
// A library proposes the sharing, and `is_cheapest` checks it against a rent for each place. If
// every bag is in the place where its fee plus the rent is lowest, and no empty place has a rent,
// then no other sharing can cost less.
import graph
import ./bags { Bag }
import ./tariff { Place }

// This is more than any sharing costs, so the solver never chooses a pair that's given it.
const prohibitive_cost = 1_000_000_000

// Returns the position of each bag's place. There have to be enough places that accept the bags.
pub fn cheapest(bags: [Bag], places: [Place]) -> List<Size> {
  chosen = propose(bags, places)
  rents = find_rents(bags, places, chosen)
  if not is_cheapest(bags, places, chosen, rents) { panic("the sharing isn't the cheapest") }
  chosen
}

pub fn total_fee(bags: [Bag], places: [Place], chosen: [Size]) -> Int {
  var total = 0
  for index, bag in bags { total += fee(bag, places[chosen[index]]) }

  total
}

fn fee(bag: Bag, place: Place) -> Int { place.charges(bag).total() }

fn propose(bags: [Bag], places: [Place]) -> List<Size> {
  var costs = List<u32>()
  for bag in bags {
    for place in places {
      costs.push(u32(if place.accepts(bag) { fee(bag, place) } else { prohibitive_cost }))
    }
  }

  columns = graph.min_cost_assignment(bags.size, places.size, costs)
  columns.map(column => Size(column else panic("there are as many places as bags")))
}

// Raises the rent of any place that a bag would prefer to its own. A rise passes along a chain of
// at most all the bags, so that many rounds settle the rents of a cheapest sharing.
fn find_rents(bags: [Bag], places: [Place], chosen: [Size]) -> List<Size> {
  var rents = List.filled(places.size, Size(0))
  for _ in 0..bags.size {
    var has_risen = false
    for index, bag in bags {
      paid = fee(bag, places[chosen[index]]) + rents[chosen[index]]
      for at, place in places {
        if place.accepts(bag) and fee(bag, place) + rents[at] < paid {
          rents[at] = paid - fee(bag, place)
          has_risen = true
        }
      }
    }

    if not has_risen { break }
  }

  rents
}

fn is_cheapest(bags: [Bag], places: [Place], chosen: [Size], rents: [Size]) -> Bool {
  if chosen.size != bags.size or rents.size != places.size { return false }

  var rent_paid = 0
  for index, at in chosen {
    if at >= places.size or chosen[..index].has(at) { return false }
    if not is_best_place(bags[index], places, at, rents) { return false }
    rent_paid += rents[at]
  }

  rent_paid == rents.sum()
}

fn is_best_place(bag: Bag, places: [Place], at: Size, rents: [Size]) -> Bool {
  if not places[at].accepts(bag) { return false }

  paid = fee(bag, places[at]) + rents[at]
  for other, place in places {
    if place.accepts(bag) and fee(bag, place) + rents[other] < paid { return false }
  }

  true
}
