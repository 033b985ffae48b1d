import ./samples { bag, party_of, sample_bookings }

fn stops(reference: Str, surname: Str, kind: Kind) -> Text {
  party = sample_bookings().find(reference, surname) else panic("that's a sample booking")
  collections(party.route, kind).map(stop => "{stop.airport} {stop.reason.name}").join(", ")
}

test stops {
  "K7QX2M", "Rivera", :bag      => "ORD customs, ASE destination"
  "K7QX2M", "Rivera", :stroller => "ORD aircraft_door, ASE aircraft_door"
  "B5ZN4T", "Müller", :bag      => "LHR airport_change, SIN destination"
}

test "each tag names the traveler whose allowance the bag uses" {
  var party = party_of([:standard, :infant], 32)
  party.travelers[1].given_name = "Baby"
  quote = Quote(party, [bag("small", 9), bag("large", 20)]) else panic("both can fly")
  expect CheckIn(quote, 7).tags.map(tag => "{tag.number} {tag.bag.label} {tag.traveler_name}")
    == ["7 small Baby Lee", "8 large Sam Lee"]
}
