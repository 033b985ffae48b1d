import ./samples { party_of }

fn group(reference: Reference, size: Size) -> Party {
  Party { ..party_of(List.filled(size, Fare.basic), 32), references: [reference] }
}

test "a party can grow to twelve" {
  var party = group("AAAAAA", 6)
  expect party.join(group("BBBBBB", 7)) fails :party_too_large
  party.join(group("BBBBBB", 6))
  expect party.travelers.size == 12
}
