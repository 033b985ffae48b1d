import ./samples { bag }

expect parse("BAG red 22.5 70x45x28") == :weigh(bag("red", 22.5))
expect parse("  BAG   red 22 70x45x28 ") == :weigh(bag("red", 22))
expect parse("BAG red 1e1 70x45x28") == :weigh(bag("red", 10))

test "a weight is never rounded, and has to be more than nothing" {
  weight = each("23.04", "0", "0.0", "-5", "10000", "NaN", "23,5", "99999999999999999999")
  expect parse("BAG red {weight} 70x45x28") == :misread("red")
}

test "a size is three whole numbers" {
  size = each("70x45", "70x45x28x1", "70x45x0", "70x45x-1", "70x45x2.5", "xx", "10000x1x1")
  expect parse("BAG red 20 {size}") == :misread("red")
}

test "a label can't be mistaken for another field" {
  label = each("a=b", "Red", "é", "abcdefghijklmnopqrstu")
  expect parse("BAG {label} 20 70x45x28") == :misread(none)
}
