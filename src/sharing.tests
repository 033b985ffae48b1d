import random
import ./measures { Kg, Weight }
import ./parties { Traveler }
import ./samples { any_bags, any_travelers, bag, stroller, traveler }
import ./tariff

fn lowest_fee(travelers: [Traveler], bags: [Bag]) -> Int {
  places = tariff.places(travelers, bags.size)
  total_fee(bags, places, cheapest(bags, places))
}

test "the heavy bag goes to the traveler whose fare covers it" {
  travelers = [traveler(:standard), traveler(:business)]
  expect lowest_fee(travelers, [bag("a", 20), bag("b", 20), bag("c", 31)]) == 0
}

test "extra bags are spread among the travelers" {
  travelers = [traveler(:basic), traveler(:basic)]
  expect lowest_fee(travelers, [bag("a", 20), bag("b", 20), bag("c", 20)]) == 40 + 40 + 70
}

test "the free place goes to the stroller that would cost most" {
  travelers = [traveler(:standard), traveler(:infant)]
  small = Bag { ..stroller("small", 12), length: 50 }
  expect lowest_fee(travelers, [small, stroller("large", 12)]) == 0
}

test "no bags cost nothing" { expect lowest_fee([traveler(:basic)], []) == 0 }

test "the check refuses a dearer sharing, a shared place, and a rent on an empty place" {
  places = tariff.places([traveler(:standard), traveler(:infant)], 2)
  bags = [bag("a", 20), bag("b", 20)]

  // The places are one included bag, two extras, a stroller and an infant's bag.
  expect is_cheapest(bags, places, [0, 1], [40, 0, 0, 0, 0])
  expect not is_cheapest(bags, places, [0, 2], find_rents(bags, places, [0, 2]))
  expect not is_cheapest(bags, places, [0, 0], [0, 0, 0, 0, 0])
  expect not is_cheapest(bags, places, [0, 2], [70, 30, 0, 0, 25])
  expect not is_cheapest(bags, places, [0, 3], [0, 0, 0, 0, 0])
}

// ## A model
// It's written from README.md's tariff, and tries each bag with each traveler in each way.

data Used { strollers: Int = 0, included: Int = 0, extras: Int = 0 }

fn model_surcharge(item: Bag, allowed: Kg) -> Int {
  var dollars = if item.length + item.width + item.height > 158 { 80 } else { 0 }
  if item.weight > 10 and allowed == 10 { dollars += 45 }
  if item.weight > 23 and allowed <= 23 { dollars += 45 }
  if item.weight > 32 { dollars += 45 }
  dollars
}

// Returns each way for a traveler to take one more bag: its fee, and what they've then used.
fn model_options(person: Traveler, used: Used, item: Bag) -> List<(Int, Used)> {
  var options = List<(Int, Used)>()
  is_infant = person.fare is :infant
  if item.kind is :stroller and (person.child or is_infant) and used.strollers == 0 {
    options.push((0, Used { ..used, strollers: 1 }))
  }

  free_bags = match person.fare {
    :basic => 0
    :standard | :infant => 1
    :plus | :business => 2
  }

  allowed: Kg = if is_infant { 10 } else if person.fare is :business { 32 } else { 23 }
  if used.included < free_bags {
    options.push((model_surcharge(item, allowed), Used { ..used, included: used.included + 1 }))
  }

  if not is_infant {
    price = if used.extras == 0 { 40 } else if used.extras == 1 { 70 } else { 110 }
    options.push((price + model_surcharge(item, 23), Used { ..used, extras: used.extras + 1 }))
  }

  options
}

fn model_fee(travelers: [Traveler], used: [Used], bags: [Bag]) -> Int {
  item = bags.first() else return 0
  var fees = List<Int>()
  for index, person in travelers {
    for (price, now_used) in model_options(person, used[index], item) {
      var next = copy used
      next[index] = now_used
      fees.push(price + model_fee(travelers, next, bags[1..]))
    }
  }

  fees.min() else panic("an adult can take any bag")
}

const edge_weights: List<Weight> = [4, 10, 10.1, 23, 23.1, 32, 32.1]

// Up to `most` bags and strollers, nearly all at a weight step or a tenth over it.
fn bags_at_edges(edit rng: random.Rng, most: Size) -> List<Bag> {
  count = rng.below(most + 1)
  any_bags(edit rng, count, per_stroller: 4, draw_weight: source => {
    edge_weights[source.below(edge_weights.size)]
  })
}

test "the fee is the lowest that the model finds" (seed: u64) {
  var rng = random.new(seed)
  travelers = any_travelers(edit rng, 3)
  items = bags_at_edges(edit rng, 6)
  expect lowest_fee(travelers, items) == model_fee(travelers, travelers.map(_ => Used {}), items)
}

test "a large party's fee is the same in any order" (seed: u64) {
  var rng = random.new(seed)
  travelers = any_travelers(edit rng, 12)
  var items = bags_at_edges(edit rng, 24)
  first_fee = lowest_fee(travelers, items)
  rng.shuffle(edit items)
  expect lowest_fee(travelers, items) == first_fee
}
