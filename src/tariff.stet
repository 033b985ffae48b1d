// The invented tariff. Each traveler has some places, and each place takes one bag.
import ./bags { Bag }
import ./measures { Weight }
import ./parties { Fare, Traveler }

pub type Dollars = Int where 0 <= it <= 1000  // The fee for one bag.

// A bag pays `overweight_fee` for each of these that it's over, starting at its place's allowance.
pub const weight_steps: List<Weight> = [10, 23, 32]
const overweight_fee = 45

const standard_cm = 158
const oversize_fee = 80

const extra_bag_kg: Weight = 23

table extra_bag_fee(earlier_extras: Size) -> Dollars {
  0    => 40
  1    => 70
  else => 110
}

// The weight of each bag that a fare includes.
fn included_bags(fare: Fare) -> List<Weight> {
  match fare {
    :basic => []
    :standard => [23]
    :plus => [23, 23]
    :business => [32, 32]
    :infant => [10]
  }
}

pub type Allowance = included(up_to: Weight) | extra(earlier_extras: Size) | stroller

// `traveler` is a position in the party's list.
pub data Place { traveler: Size, allowance: Allowance }

// Lists every place that a party with this many bags could use.
pub fn places(travelers: [Traveler], bag_count: Size) -> List<Place> {
  var all = List<Place>()
  for index, traveler in travelers {
    for allowance in allowances(traveler, bag_count) {
      all.push(Place { traveler: index, allowance })
    }
  }

  all
}

fn allowances(traveler: Traveler, bag_count: Size) -> List<Allowance> {
  var all = List<Allowance>()
  if traveler.child or traveler.fare is :infant { all.push(:stroller) }
  for weight in included_bags(traveler.fare) { all.push(:included(weight)) }

  if traveler.fare is not :infant {
    for earlier_extras in 0..bag_count { all.push(:extra(earlier_extras)) }
  }

  all
}

pub data Charges { extra: Dollars = 0, overweight: Dollars = 0, oversize: Dollars = 0 }

pub fn Charges.total(self) -> Int { @extra + @overweight + @oversize }

// Only a stroller can go in a stroller's place. Anywhere else, it counts as a bag.
pub fn Place.accepts(self, bag: Bag) -> Bool {
  @allowance is not :stroller or bag.kind is :stroller
}

// What a bag pays in a place that accepts it.
pub fn Place.charges(self, bag: Bag) -> Charges {
  oversize: Dollars = if bag.total_cm() > standard_cm { oversize_fee } else { 0 }
  match @allowance {
    :stroller => Charges {}
    :included(up_to) => Charges { overweight: overweight_charge(bag.weight, up_to), oversize }
    :extra(earlier_extras) => Charges {
      extra: extra_bag_fee(earlier_extras),
      overweight: overweight_charge(bag.weight, extra_bag_kg),
      oversize,
    }
  }
}

fn overweight_charge(weight: Weight, allowed: Weight) -> Dollars {
  overweight_fee * weight_steps.count(step => allowed <= step < weight)
}
