// These read a reply's text as a kiosk would.
import random
import ./quotes { Quote }
import ./samples { any_bags, any_party, lowest_limit }

fn field(line: Str, name: Str) -> Text {
  line.words().list().filter_map(word => word.strip_prefix("{name}=")).first()
    else panic("no such field")
}

fn number(line: Str, name: Str) -> Int { field(line, name).to_int() else panic("not a number") }

test "a quote's lines add up to its fee, and give each traveler only what their fare does" (
  seed: u64,
) {
  var rng = random.new(seed)
  party = any_party(edit rng)
  count = 1 + rng.below(24)
  bags = any_bags(edit rng, count, lowest_limit(party))
  quote = Quote(party, bags) else panic("they can all fly")

  reply = quoted(Offer { number: 1, quote }, none)
  lines = reply.lines()
  expect lines.size == count + 1
  assigned = lines[..count]
  for i, bag in bags {
    expect assigned[i].starts_with("ASSIGN {bag.label} kg={bag.weight} ")
  }

  expect number(lines[count], "fee") == assigned.sum(
    line => number(line, "extra") + number(line, "overweight") + number(line, "oversize")
  )
  expect assigned.all(line => 1 <= number(line, "traveler") <= party.travelers.size)

  for index, traveler in party.travelers {
    own = assigned.filter(line => number(line, "traveler") == index + 1)
    is_infant = traveler.fare is :infant
    included = match traveler.fare {
      :basic => 0
      :standard | :infant => 1
      :plus | :business => 2
    }

    expect own.count(line => field(line, "allowance") == "included") <= included
    expect own.count(line => field(line, "allowance") == "stroller")
      <= Int(traveler.child or is_infant)

    // Nobody pays for a second extra bag without having a first.
    extras =
      own.filter(line => field(line, "allowance") == "extra").map(line => number(line, "extra"))
    expect extras.sorted() == List.filled_by(extras.size, i => [40, 70, 110][min(i, 2)])
    if is_infant { expect extras.is_empty() }
  }
}
