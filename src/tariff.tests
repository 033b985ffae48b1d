import ./samples { bag, stroller, traveler }

fn fee(allowance: Allowance, weight: Weight) -> Int {
  Place { traveler: 0, allowance }.charges(bag("a", weight)).total()
}

test fee {
  :included(10), 10   => 0
  :included(10), 10.1 => 45
  :included(10), 23.1 => 90
  :included(10), 32.1 => 135
  :included(23), 23   => 0
  :included(23), 23.1 => 45
  :included(23), 32   => 45
  :included(23), 32.1 => 90
  :included(32), 32   => 0
  :included(32), 45   => 45
  :extra(0), 23       => 40
  :extra(0), 23.1     => 85
  :extra(1), 5        => 70
  :extra(2), 5        => 110
  :extra(9), 5        => 110
}

test "a bag is oversize above 158 cm" {
  place = Place { traveler: 0, allowance: :included(23) }
  expect place.charges(Bag { ..bag("a", 5), length: 85 }) == Charges {}
  expect place.charges(Bag { ..bag("a", 5), length: 86 }) == Charges { oversize: 80 }
}

test "a stroller's place takes any stroller for nothing, and no bag" {
  place = Place { traveler: 0, allowance: :stroller }
  expect place.accepts(stroller("s", 25)) and place.charges(stroller("s", 25)).total() == 0
  expect not place.accepts(bag("a", 1))
}

test "each fare has its own allowances, and infants can't buy extra bags" {
  expect allowances(traveler(:basic), 2) == [:extra(0), :extra(1)]
  expect allowances(traveler(:standard), 1) == [:included(23), :extra(0)]
  expect allowances(traveler(:plus), 0) == [:included(23), :included(23)]
  expect allowances(traveler(:business), 0) == [:included(32), :included(32)]
  expect allowances(traveler(:infant), 5) == [:stroller, :included(10)]
  expect allowances(Traveler { ..traveler(:basic), child: true }, 1) == [:stroller, :extra(0)]
}
