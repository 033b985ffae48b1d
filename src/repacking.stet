// Suggests weight to shift between bags, to lower the fee or to bring a bag under a flight's limit.
//
// A bag's fee only changes at the tariff's weight steps. So a way of repacking comes down to a cap
// for each bag, which is a step or the flights' limit, and there are few enough to try them all.
import ./bags { Bag, has_distinct_labels, Label }
import ./measures { Kg, Weight }
import ./parties { Party }
import ./quotes { can_fly, Quote }
import ./sharing
import ./tariff { Place }

pub data Shift { from: Label, to: Label, weight: Weight }

// `fee` is what the party would be quoted after making all the shifts.
pub data Plan { shifts: List<Shift>, fee: Int }

// The tenths of a kilogram that a bag holds once the shifts are made.
pub spec fn tenths_after(bag: Bag, shifts: [Shift]) -> Int {
  bag.weight.units
    + shifts.sum(shift => if shift.to == bag.label { shift.weight.units } else { 0 })
    - shifts.sum(shift => if shift.from == bag.label { shift.weight.units } else { 0 })
}

// The bag as it would then be reweighed, if a scale can read that.
pub spec fn shifted(bag: Bag, shifts: [Shift]) -> Bag {
  tenths = tenths_after(bag, shifts)
  if 1 <= tenths <= 99_999 { Bag { ..bag, weight: Kg.units(tenths) } } else { bag }
}

pub spec fn is_packable(label: Label, bags: [Bag]) -> Bool {
  any bag in bags { bag.label == label and bag.kind is :bag }
}

// No bag both gives and takes, so the shifts can be made in any order.
pub spec fn is_one_way(shifts: [Shift]) -> Bool {
  every a in shifts {
    every b in shifts { a.from != b.to }
  }
}

// Finds the lowest fee that shifting can reach, and reaches it by moving the least weight. Returns
// none if that's no better than leaving the bags alone, or if some bag still couldn't fly.
pub fn suggest(party: Party, bags: [Bag]) -> Plan? {
  proved require has_distinct_labels(bags)

  // The advice can be followed: it only names the party's own bags, and doesn't empty any.
  claim if result is some(plan) {
    is_one_way(plan.shifts)
      and (every shift in plan.shifts {
        is_packable(shift.from, bags) and is_packable(shift.to, bags)
      })
      and every bag in bags {
        shifted(bag, plan.shifts).weight.units == tenths_after(bag, plan.shifts)
      }
  }

  // Then every bag can fly, and the party is quoted the plan's fee, in whatever order it reweighs.
  claim if result is some(plan) {
    every bag in bags { can_fly(shifted(bag, plan.shifts), party.route) }
  }

  claim if result is some(plan) {
    every reweighed: [Bag] {
      if is_permutation(reweighed, bags.map(bag => shifted(bag, plan.shifts))) {
        if Quote.new(party, reweighed) returns next { next?.fee == plan.fee }
      }
    }
  }

  // Nothing can be packed in a stroller. Ties go by label, so the order of weighing doesn't matter.
  strollers = bags.filter(bag => bag.kind is :stroller)
  var packed = bags.filter(bag => bag.kind is :bag).sorted_by(bag => (bag.weight, bag.label[..]))

  places = tariff.places(party.travelers, bags.size)
  caps = try cap_choices(cap_levels(party), packed.size)
    .filter(choice => choice.sum() >= packed.sum(bag => bag.weight))
    .min_by(choice => (capped_fee(packed, choice, strollers, places), excess(packed, choice)))

  spec before = packed
  proof splits_the_bags(bags, before, strollers)
  shifts = shift_excess(edit packed, caps)
  if shifts.is_empty() { return none }

  proof strollers_are_left_alone(before, strollers, caps, shifts, packed)
  proof permutation_map(before + strollers, bags, bag => shifted(bag, shifts))
  repacked = packed + strollers
  quote = try Quote(party, repacked)
  prove every reweighed: [Bag] {
    if is_permutation(reweighed, bags.map(bag => shifted(bag, shifts))) {
      if Quote.new(party, reweighed) returns next { next?.fee == quote.fee }
    }
  } by {
    quotes.order_does_not_change_the_fee(party, repacked, reweighed)
  }

  Plan { shifts, fee: quote.fee }
}

fn cap_levels(party: Party) -> List<Weight> {
  limit = party.route.map(flight => flight.max_kg).min() else panic("a route has a flight")
  tariff.weight_steps.filter(step => step < limit) + [limit]
}

// Lists each way to give `count` bags a cap, lowest caps first. The lightest bags may as well get
// the lowest caps, since weight costs the same in any bag and that moves the least.
fn cap_choices(levels: [Weight], count: Size) -> List<List<Weight>> {
  claim terminates

  if levels.size == 1 { return [List.filled(count, levels[0])] }

  var choices = List<List<Weight>>()
  for lowest in 0..=count {
    // allow(deep-input): there is one level for each of the tariff's steps, and one for the limit.
    for rest in cap_choices(levels[1..], count - lowest) {
      choices.push(List.filled(lowest, levels[0]) + rest)
    }
  }

  choices
}

// The lowest fee if every bag were filled to its cap.
fn capped_fee(packed: [Bag], caps: [Weight], strollers: [Bag], places: [Place]) -> Int {
  all = List.filled_by(packed.size, i => Bag { ..packed[i], weight: caps[i] }) + strollers
  sharing.total_fee(all, places, sharing.cheapest(all, places))
}

// How much weight would have to move.
fn excess(packed: [Bag], caps: [Weight]) -> Kg {
  var total: Kg = 0
  for index, bag in packed {
    if bag.weight > caps[index] { total += bag.weight - caps[index] }
  }

  total
}

// Brings each bag down to its cap. Filling the roomiest bag first keeps the shifts few.
fn shift_excess(edit packed: List<Bag>, caps: [Weight]) -> List<Shift> {
  require caps.size == packed.size
  proved require has_distinct_labels(packed)
  claim is_shifting(old packed, caps, result, packed)
  claim every i, bag in packed { bag.weight <= caps[i] }
  claim is_one_way(result)
  claim terminates

  var shifts = List<Shift>()
  for from in reverse 0..packed.size {
    invariant is_shifting(old packed, caps, shifts, packed)
    invariant every i in from..packed.size { packed[i].weight <= caps[i] }

    while packed[from].weight > caps[from] {
      invariant is_shifting(old packed, caps, shifts, packed)
      invariant every i in from + 1..packed.size { packed[i].weight <= caps[i] }
      decreases packed[from].weight.units

      room = List.filled_by(packed.size, i => caps[i] - packed[i].weight)
      to = room.find_max_by(kg => kg) else panic("there's a bag")
      weight: Weight = min(packed[from].weight - caps[from], room[to])
      packed[from].weight -= weight
      packed[to].weight += weight
      shifts.push(Shift { from: packed[from].label, to: packed[to].label, weight })
    }
  }

  shifts
}

// ## Why the advice holds

// The shifts take `before` to `after`, and each bag only moves toward its cap.
spec fn is_shifting(before: [Bag], caps: [Weight], shifts: [Shift], after: [Bag]) -> Bool {
  before.size == caps.size == after.size
    and (every i, bag in before {
      after[i] == Bag { ..bag, weight: after[i].weight }
        and after[i].weight.units == tenths_after(bag, shifts)
        and min(bag.weight, caps[i]) <= after[i].weight <= max(bag.weight, caps[i])
    })
    and every shift in shifts {
      (any i, bag in before { bag.label == shift.from and bag.weight > caps[i] })
        and any i, bag in before { bag.label == shift.to and bag.weight < caps[i] }
    }
}

proof fn splits_the_bags(bags: [Bag], packed: [Bag], strollers: [Bag]) {
  require has_distinct_labels(bags)
  require is_permutation(packed, bags.filter(bag => bag.kind is :bag))
  require strollers == bags.filter(bag => bag.kind is :stroller)
  claim is_permutation(packed + strollers, bags)
  claim has_distinct_labels(packed + strollers) and has_distinct_labels(packed)
  claim every bag in packed { is_packable(bag.label, bags) }

  permutation_distinct(packed + strollers, bags, bag => bag.label)
}

proof fn strollers_are_left_alone(
  before: [Bag],
  strollers: [Bag],
  caps: [Weight],
  shifts: [Shift],
  after: [Bag],
) {
  require has_distinct_labels(before + strollers), is_shifting(before, caps, shifts, after)
  claim after + strollers == (before + strollers).map(bag => shifted(bag, shifts))
  claim every bag in before + strollers {
    shifted(bag, shifts).weight.units == tenths_after(bag, shifts)
  }

  prove every stroller in strollers {
    every bag in before { bag.label != stroller.label }
  }
}
