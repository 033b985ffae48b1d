// These read a reply's text as a kiosk would.
import random
import ./fields { field, int_field }
import ./flights { Airport }
import ./quotes { Quote }
import ./samples { any_party, bag, bags_in_tenths, lowest_limit, party_of, stroller }

test "a quote's lines add up to its fee, and give each traveler only what their fare does" (
  seed: u64,
) {
  var rng = random.new(seed)
  party = any_party(edit rng)
  count = 1 + rng.below(24)
  bags = bags_in_tenths(edit rng, count, lowest_limit(party))
  quote = Quote(party, bags) else panic("they can all fly")

  reply = quoted(Offer { number: 1, quote }, none)
  lines = reply.lines()
  expect lines.size == count + 1
  assigned = lines[..count]
  for i, item in bags {
    expect assigned[i].starts_with("ASSIGN {item.label} kg={item.weight} ")
  }

  expect int_field(lines[count], "fee") == assigned.sum(
    line => int_field(line, "extra") + int_field(line, "overweight") + int_field(line, "oversize")
  )
  expect assigned.all(line => 1 <= int_field(line, "traveler") <= party.travelers.size)

  for index, traveler in party.travelers {
    own = assigned.filter(line => int_field(line, "traveler") == index + 1)
    is_infant = traveler.fare is :infant
    included = match traveler.fare {
      :basic => 0
      :standard | :infant => 1
      :plus | :business => 2
    }

    expect own.count(line => field(line, "allowance") == "included") <= included
    expect own.count(line => field(line, "allowance") == "stroller")
      <= Int(traveler.child or is_infant)

    // Nobody pays for a second extra bag without having a first.
    extras =
      own.filter(line => field(line, "allowance") == "extra").map(line => int_field(line, "extra"))
    expect extras.sorted() == List.filled_by(extras.size, i => [40, 70, 110][min(i, 2)])
    if is_infant { expect extras.is_empty() }
  }
}

// ## Tags

// With so few airports, a route often changes airport, and often comes back to one.
type Stop = aaa | bbb | ccc
data Leg { from: Stop, to: Stop, customs: Bool }
type Legs = List<Leg> where 1 <= it.size <= 8

fn code(stop: Stop) -> Airport { stop.name.upper_ascii() }

// The reply to ACCEPT, for a bag and a stroller.
fn tags_for(legs: Legs) -> Text {
  var party = party_of([:plus], 32)
  flight = party.route[0]
  party.route = List.filled_by(legs.size, i => Flight {
    ..flight,
    number: "KA{i}",
    from: code(legs[i].from),
    to: code(legs[i].to),
    customs: legs[i].customs,
  })

  quote = Quote(party, [bag("a", 20), stroller("s", 8)]) else panic("both can fly")
  accepted(CheckIn(quote, 1))
}

// Reads from a tag alone after which of its legs it's collected, and why. Each collection point has
// to fit just one leg. It may name the flight, but only where the airport wouldn't do.
fn landings(line: Str) -> List<Text> {
  route = field(line, "route")
  legs = route.split(',').list()
  field(line, "collect").split(',').list().map(point => {
    parts = point.split(':').list()
    var fitting = legs.filter(leg => leg.ends_with("-{parts[0]}"))
    if parts.size > 2 {
      expect parts.size == 3 and fitting.size > 1
      fitting.retain(leg => leg.starts_with("{parts[2]}:"))
    }

    expect fitting.size == 1
    "{legs.find(fitting[0]) else panic("it's one of the legs")} {parts[1]}"
  })
}

test "someone who follows a tag is there whenever the airline hands the bag back" (legs: Legs) {
  reply = tags_for(legs)
  [bag_line, stroller_line, _] = reply.lines() else panic("there are two tags")

  // This follows the bag from its first landing, and sees whether it can go on by itself.
  var handed_back = List<Text>()
  for i, next in legs[1..] {
    if next.from != legs[i].to {
      handed_back.push("{i} airport_change")
    } else if legs[i].customs {
      handed_back.push("{i} customs")
    }
  }

  expect landings(bag_line) == handed_back + ["{legs.size - 1} destination"]
  expect landings(stroller_line) == List.filled_by(legs.size, i => "{i} aircraft_door")

  route = List.filled_by(legs.size, i => "KA{i}:{code(legs[i].from)}-{code(legs[i].to)}").join(",")
  expect field(bag_line, "route") == route and field(stroller_line, "route") == route
}

test "a tag says which of two landings at an airport has customs" {
  tags_by_landing = [0, 2].map(landing => {
    var legs: List<Leg> = [
      Leg { from: :aaa, to: :bbb, customs: false },
      Leg { from: :bbb, to: :ccc, customs: false },
      Leg { from: :ccc, to: :bbb, customs: false },
      Leg { from: :bbb, to: :aaa, customs: false },
    ]
    legs[landing].customs = true
    tags_for(legs)
  })

  expect tags_by_landing[0] != tags_by_landing[1]
}
