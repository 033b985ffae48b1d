// The invented tariff. Each traveler has some places, and each place takes one bag.
import ./bags { Bag }
import ./measures { Weight }
import ./parties { Fare, Traveler }

pub type Dollars = Int where 0 <= it <= 1000  // The fee for one bag.

// A bag pays `overweight_fee` for each of these that it's over, starting at its place's allowance.
pub const weight_steps: List<Weight> = [10, 23, 32]
const overweight_fee = 45

const standard_cm = 158
const oversize_fee = 80

const extra_bag_kg: Weight = 23

table extra_bag_fee(earlier_extras: Size) -> Dollars {
  0    => 40
  1    => 70
  else => 110
}

// The weight of each bag that a fare includes.
fn included_bags(fare: Fare) -> List<Weight> {
  match fare {
    :basic => []
    :standard => [23]
    :plus => [23, 23]
    :business => [32, 32]
    :infant => [10]
  }
}

pub type Allowance = included(up_to: Weight) | extra(earlier_extras: Size) | stroller

// `traveler` is a position in the party's list.
pub data Place { traveler: Size, allowance: Allowance }

// How many such places a party has, as README.md tells it. Nobody needs more extras than there are
// bags. Claims judge the code by this, so it mustn't share the code's tables or constants.
pub spec fn entitlement(travelers: [Traveler], bag_count: Int, place: Place) -> Int {
  traveler = travelers.get(place.traveler) else return 0
  own_entitlement(traveler, bag_count, place.allowance)
}

spec fn own_entitlement(traveler: Traveler, bag_count: Int, allowance: Allowance) -> Int {
  match allowance {
    :stroller => Int(traveler.child or traveler.fare is :infant)
    :extra(earlier_extras) => Int(traveler.fare is not :infant and earlier_extras < bag_count)
    :included(up_to) => match traveler.fare {
      :standard if up_to == 23 => 1
      :plus if up_to == 23 => 2
      :business if up_to == 32 => 2
      :infant if up_to == 10 => 1
      else => 0
    }
  }
}

// The list has each of the party's allowances as often as it's owed, and nothing else.
pub spec fn lists_allowances(listed: [Place], travelers: [Traveler], bag_count: Int) -> Bool {
  every place: Place {
    listed.count_of(place) == entitlement(travelers, bag_count, place)
  }
}

// Lists every place that a party with this many bags could use.
pub fn places(travelers: [Traveler], bag_count: Size) -> List<Place> {
  claim lists_allowances(result, travelers, bag_count)

  var all = List<Place>()
  for index, traveler in travelers {
    own = allowances(traveler, bag_count)
    for at, allowance in own {
      invariant every place: Place {
        all.count_of(place)
          == if place.traveler < index {
            entitlement(travelers, bag_count, place)
          } else if place.traveler == index {
            own[..at].count_of(place.allowance)
          } else {
            0
          }
      }

      all.push(Place { traveler: index, allowance })
    }
  }

  all
}

fn allowances(traveler: Traveler, bag_count: Size) -> List<Allowance> {
  claim every allowance: Allowance {
    result.count_of(allowance) == own_entitlement(traveler, bag_count, allowance)
  }

  var all = List<Allowance>()
  if traveler.child or traveler.fare is :infant { all.push(:stroller) }
  for weight in included_bags(traveler.fare) { all.push(:included(weight)) }

  if traveler.fare is not :infant {
    for earlier_extras in 0..bag_count { all.push(:extra(earlier_extras)) }
  }

  all
}

pub data Charges { extra: Dollars = 0, overweight: Dollars = 0, oversize: Dollars = 0 }

pub fn Charges.total(self) -> Int { @extra + @overweight + @oversize }

// Only a stroller can go in a stroller's place. Anywhere else, it counts as a bag.
pub fn Place.accepts(self, bag: Bag) -> Bool {
  claim result == if bag.kind is :bag { @allowance is :included(_) | :extra(_) } else { true }

  @allowance is not :stroller or bag.kind is :stroller
}

// What a bag pays in a place that accepts it.
pub fn Place.charges(self, bag: Bag) -> Charges {
  // These are README.md's prices, written out apart from the constants above.
  claim result.extra == match @allowance {
    :extra(0) => 40
    :extra(1) => 70
    :extra(_) => 110
    :included(_) | :stroller => 0
  }

  claim result.overweight
    == 45 * match @allowance {
      :included(up_to) => steps_over(bag.weight, up_to)
      :extra(_) => steps_over(bag.weight, 23)
      :stroller => 0
    }

  claim result.oversize
    == if @allowance is not :stroller and bag.length + bag.width + bag.height > 158 {
      80
    } else {
      0
    }

  oversize: Dollars = if bag.total_cm() > standard_cm { oversize_fee } else { 0 }
  match @allowance {
    :stroller => Charges {}
    :included(up_to) => Charges { overweight: overweight_charge(bag.weight, up_to), oversize }
    :extra(earlier_extras) => Charges {
      extra: extra_bag_fee(earlier_extras),
      overweight: overweight_charge(bag.weight, extra_bag_kg),
      oversize,
    }
  }
}

spec fn steps_over(weight: Weight, allowed: Weight) -> Int {
  Int(allowed <= 10 < weight) + Int(allowed <= 23 < weight) + Int(allowed <= 32 < weight)
}

fn overweight_charge(weight: Weight, allowed: Weight) -> Dollars {
  overweight_fee * weight_steps.count(step => allowed <= step < weight)
}
