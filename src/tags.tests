import ./parties { Party }
import ./samples { bag, party_of, sample_bookings, stroller }

fn stops(reference: Str, surname: Str, kind: Kind) -> Text {
  party = sample_bookings().find(reference, surname) else panic("that's a sample booking")
  collections(party.route, kind).map(stop => "{stop.airport} {stop.reason.name}").join(", ")
}

test stops {
  "K7QX2M", "Rivera", :bag      => "ORD customs, ASE destination"
  "K7QX2M", "Rivera", :stroller => "ORD aircraft_door, ASE aircraft_door"
  "B5ZN4T", "Müller", :bag      => "LHR airport_change, SIN destination"
}

test "each tag names the traveler whose allowance the bag uses" {
  var party = party_of([:standard, :infant], 32)
  party.travelers[1].given_name = "Baby"
  quote = Quote(party, [bag("small", 9), bag("large", 20)]) else panic("both can fly")
  expect CheckIn(quote, 7).tags.map(tag => "{tag.number} {tag.bag.label} {tag.traveler_name}")
    == ["7 small Baby Lee", "8 large Sam Lee"]
}

// ## Amending

// Tom has tag 1 for bag a and tag 2 for stroller s. Lists his tags after this change.
fn tags_after(change: fn(edit Party, edit List<Bag>)) -> Text {
  var party = sample_bookings().find("P3LD9W", "de Groot") else panic("that's a sample booking")
  var items: List<Bag> = [bag("a", 20), stroller("s", 8)]
  check_in = CheckIn(Quote(party, items) else panic("both can fly"), 1)

  change(edit party, edit items)
  amended = check_in.amended(Quote(party, items) else panic("they can all fly"), 7)
  amended.tags.map(tag => "{tag.number}{tag.bag.label}").join(" ")
}

test "any change to a bag voids its tag" {
  expect tags_after((_, items) => { items[0].weight = 20.1 }) == "2s 7a"
  expect tags_after((_, items) => { items[0].kind = :stroller }) == "2s 7a"
  expect tags_after((_, items) => { items[0].height = 27 }) == "2s 7a"
  expect tags_after((_, items) => { items[0] = Bag { ..items[0], length: 45, width: 70 } })
    == "2s 7a"
  expect tags_after((_, items) => { items[0].label = "b" }) == "2s 7b"
  expect tags_after((_, items) => items.clear()) == ""
}

test "kept tags stay in number order, and new ones follow in the quote's" {
  expect tags_after((_, items) => { items = [bag("z", 5), items[1], bag("b", 5), items[0]] })
    == "1a 2s 7z 8b"
}

test "a change of flights only voids the tags that would read differently" {
  expect tags_after((party, _) => { party.route[1].max_kg = 20 }) == "1a 2s"
  expect tags_after((party, _) => { party.route[1].customs = true }) == "1a 2s"
  expect tags_after((party, _) => { party.route[0].customs = false }) == "2s 7a"
  expect tags_after((party, _) => { party.route[1].number = "KA90" }) == "7a 8s"
  expect tags_after((party, _) => { party.route[0].from = "LPL" }) == "7a 8s"
}

test "a tag is kept while anyone in the party has its name" {
  expect tags_after((party, _) => party.travelers.insert(0, samples.traveler(:business))) == "1a 2s"
  expect tags_after((party, _) => { party.travelers[0].given_name = "Thomas" }) == "7a 8s"
}
