// Suggests weight to shift between bags, to lower the fee or to bring a bag under a flight's limit.
//
// A bag's fee only changes at the tariff's weight steps. So a way of repacking comes down to a cap
// for each bag, which is a step or the flights' limit, and there are few enough to try them all.
import ./bags { Bag, Label }
import ./measures { Kg, Weight }
import ./parties { Party }
import ./quotes { Quote }
import ./sharing
import ./tariff { Place }

pub data Shift { from: Label, to: Label, weight: Weight }

// `fee` is what the party would be quoted after making all the shifts.
pub data Plan { shifts: List<Shift>, fee: Int }

// Finds the lowest fee that shifting can reach, and reaches it by moving the least weight. Returns
// none if that's no better than leaving the bags alone, or if some bag still couldn't fly.
pub fn suggest(party: Party, bags: [Bag]) -> Plan? {
  // Nothing can be packed in a stroller. Ties go by label, so the order of weighing doesn't matter.
  strollers = bags.filter(bag => bag.kind is :stroller)
  var packed = bags.filter(bag => bag.kind is :bag).sorted_by(bag => (bag.weight, bag.label[..]))

  places = tariff.places(party.travelers, bags.size)
  caps = try cap_choices(cap_levels(party), packed.size)
    .filter(choice => choice.sum() >= packed.sum(bag => bag.weight))
    .min_by(choice => (capped_fee(packed, choice, strollers, places), excess(packed, choice)))

  shifts = shift_excess(edit packed, caps)
  if shifts.is_empty() { return none }

  quote = try Quote(party, packed + strollers)
  Plan { shifts, fee: quote.fee }
}

fn cap_levels(party: Party) -> List<Weight> {
  limit = party.route.map(flight => flight.max_kg).min() else panic("a route has a flight")
  tariff.weight_steps.filter(step => step < limit) + [limit]
}

// Lists each way to give `count` bags a cap, lowest caps first. The lightest bags may as well get
// the lowest caps, since weight costs the same in any bag and that moves the least.
fn cap_choices(levels: [Weight], count: Size) -> List<List<Weight>> {
  claim terminates

  if levels.size == 1 { return [List.filled(count, levels[0])] }

  var choices = List<List<Weight>>()
  for lowest in 0..=count {
    // allow(deep-input): there is one level for each of the tariff's steps, and one for the limit.
    for rest in cap_choices(levels[1..], count - lowest) {
      choices.push(List.filled(lowest, levels[0]) + rest)
    }
  }

  choices
}

// The lowest fee if every bag were filled to its cap.
fn capped_fee(packed: [Bag], caps: [Weight], strollers: [Bag], places: [Place]) -> Int {
  all = List.filled_by(packed.size, i => Bag { ..packed[i], weight: caps[i] }) + strollers
  sharing.total_fee(all, places, sharing.cheapest(all, places))
}

// How much weight would have to move.
fn excess(packed: [Bag], caps: [Weight]) -> Kg {
  var total: Kg = 0
  for index, bag in packed {
    if bag.weight > caps[index] { total += bag.weight - caps[index] }
  }

  total
}

// Brings each bag down to its cap. Filling the roomiest bag first keeps the shifts few.
fn shift_excess(edit packed: List<Bag>, caps: [Weight]) -> List<Shift> {
  var shifts = List<Shift>()
  for from in reverse 0..packed.size {
    while packed[from].weight > caps[from] {
      room = List.filled_by(packed.size, i => caps[i] - packed[i].weight)
      to = room.find_max_by(kg => kg) else panic("there's a bag")
      weight: Weight = min(packed[from].weight - caps[from], room[to])
      packed[from].weight -= weight
      packed[to].weight += weight
      shifts.push(Shift { from: packed[from].label, to: packed[to].label, weight })
    }
  }

  shifts
}
