import random
import ./parties { Fare }
import ./samples {
  any_bags, any_party, any_travelers, bag, bags_in_tenths, lowest_limit, party_of, party_with,
  stroller,
}

fn shift(from: Label, to: Label, weight: Weight) -> Shift { Shift { from, to, weight } }

test "a heavy bag's excess is spread over several others" {
  bags = [bag("a", 27), bag("b", 20.5), bag("c", 21)]
  expect suggest(party_of([:plus, :standard], 32), bags)
    == Plan { shifts: [shift("a", "b", 2.5), shift("a", "c", 1.5)], fee: 0 }
}

test "two overweight bags become one" {
  expect suggest(party_of([:plus], 32), [bag("a", 24), bag("b", 26)])
    == Plan { shifts: [shift("a", "b", 1)], fee: 45 }
}

test "a bag is lightened to fit an infant's allowance" {
  expect suggest(party_of([:standard, :infant], 32), [bag("a", 12), bag("b", 15)])
    == Plan { shifts: [shift("a", "b", 2)], fee: 0 }
}

test "a bag is brought under the limit, even if the other then pays" {
  expect suggest(party_of([:plus], 30), [bag("a", 34), bag("b", 22)])
    == Plan { shifts: [shift("a", "b", 4)], fee: 90 }
}

test "a single tenth is worth shifting, up to a limit that isn't whole" {
  expect suggest(party_of([:plus], 32), [bag("a", 23.1), bag("b", 22.9)])
    == Plan { shifts: [shift("a", "b", 0.1)], fee: 0 }
  expect suggest(party_of([:plus], 22.7), [bag("a", 22.8), bag("b", 22.6)])
    == Plan { shifts: [shift("a", "b", 0.1)], fee: 0 }
  expect suggest(party_of([:plus], 22.7), [bag("a", 22.8), bag("b", 22.7)]) is none
}

test "the largest party is advised when there's just enough room, and not otherwise" {
  party = party_of(List.filled(12, Fare.plus), 22.7)
  others = List.filled_by(23, i => bag("b{i}", 22.6))
  plan = suggest(party, others + [bag("heavy", 25)]) else panic("each bag has room for a tenth")
  expect plan.fee == 0 and plan.shifts.size == 23
  expect follow(plan, others + [bag("heavy", 25)]).all(each => each.weight == 22.7)
  expect suggest(party, others + [bag("heavy", 25.1)]) is none
}

test "any number of bags can be brought down to the same step" {
  count = each(1..=11)
  party = party_of(List.filled(count, Fare.infant) + [:standard], 32)
  small = List.filled_by(count, i => bag("b{i}", 10.1))
  expect advised_outcome(party, small + [bag("large", 20)]) == (0, Kg.units(count))

  over = List.filled_by(2 * count, i => bag("b{i}", 23.1))
  expect advised_outcome(party_of(List.filled(12, Fare.plus), 32), over + [bag("light", 20)])
    == (0, Kg.units(2 * count))
}

test "nothing is suggested when nothing helps" {
  party = party_of([:plus, :infant], 30)
  expect suggest(party, []) is none
  expect suggest(party, [bag("a", 23), bag("b", 5)]) is none
  expect suggest(party, [bag("a", 25), stroller("s", 5)]) is none
  expect suggest(party, [bag("a", 31), bag("b", 29.1)]) is none
  expect suggest(party, [bag("a", 25), bag("b", 5), stroller("s", 31)]) is none
  expect suggest(party, [Bag { ..bag("a", 25), length: 200 }, bag("b", 5)]) is none
}

// ## Random parties

fn kilos(whole: Int) -> Weight { Kg.units(10 * whole) }

// Up to three travelers, on a flight whose limit is whole kilograms.
fn small_party(edit rng: random.Rng) -> Party {
  travelers = any_travelers(edit rng, 3, with_children: false)
  party_with(travelers, kilos([9, 20, 23, 30, 32, 36][rng.below(6)]))
}

// Half the time, a stroller follows the `count` bags.
fn bags_in_kilos(edit rng: random.Rng, count: Size) -> List<Bag> {
  var all = any_bags(edit rng, count, per_stroller: none, draw_weight: source => {
    kilos(1 + source.below(36))
  })

  if rng.below(2) == 0 { all.push(stroller("s", kilos(1 + rng.below(12)))) }
  all
}

// Does as the plan says. This panics if a shift would empty a bag.
fn follow(plan: Plan, before: [Bag]) -> List<Bag> {
  var after = copy before
  for step in plan.shifts {
    for edit each in after {
      if each.kind is :bag and each.label == step.from { each.weight -= step.weight }
      if each.kind is :bag and each.label == step.to { each.weight += step.weight }
    }
  }

  after
}

test "following a plan loses nothing, gets its fee, and leaves nothing to suggest" (seed: u64) {
  var rng = random.new(seed)
  party = small_party(edit rng)
  count = rng.below(8)
  var before = bags_in_kilos(edit rng, count)
  plan = suggest(party, before) else return

  after = follow(plan, before)
  expect after.sum(each => each.weight) == before.sum(each => each.weight)
  expect Quote(party, after)?.fee == plan.fee
  if Quote(party, before) is some(quote) { expect plan.fee < quote.fee }
  expect suggest(party, after) is none

  rng.shuffle(edit before)
  expect suggest(party, before) == plan
}

test "no other way to pack three bags costs less, or the same for less work" (seed: u64) {
  var rng = random.new(seed)
  party = small_party(edit rng)
  before = bags_in_kilos(edit rng, 3)
  total = before[..3].sum(each => each.weight).units / 10

  var outcomes = List<(Int, Kg)>()
  for first in 1..=36 {
    for second in 1..=36 {
      if first + second >= total { break }
      var after = copy before, moved: Kg = 0
      for index, whole in [first, second, total - first - second] {
        after[index].weight = kilos(whole)
        if kilos(whole) > before[index].weight { moved += kilos(whole) - before[index].weight }
      }

      if Quote(party, after) is some(quote) { outcomes.push((quote.fee, moved)) }
    }
  }

  if suggest(party, before) is some(plan) {
    expect outcomes.min() == (plan.fee, plan.shifts.sum(step => step.weight))
  } else {
    expect outcomes.min() == Quote(party, before).map(quote => (quote.fee, Kg.units(0)))
  }
}

// ## Tenths of a kilogram, and up to 24 bags

// The fee after following the advice, and how much weight that moves. It's none if there's neither
// advice nor a quote.
fn advised_outcome(party: Party, before: [Bag]) -> (Int, Kg)? {
  fee_now = Quote(party, before)?.fee
  plan = suggest(party, before) else return (try fee_now, Kg.units(0))

  expect Quote(party, follow(plan, before))?.fee == plan.fee
  if fee_now is some(fee) { expect plan.fee < fee }
  (plan.fee, plan.shifts.sum(step => step.weight))
}

fn moved_between(before: [Bag], after: [Bag]) -> Kg {
  var moved: Kg = 0
  for index, each in after {
    if each.weight > before[index].weight { moved += each.weight - before[index].weight }
  }

  moved
}

test "no other way to pack two bags in tenths costs less, or the same for less work" (seed: u64) {
  var rng = random.new(seed)
  party = any_party(edit rng)
  party_size = 1 + rng.below(3)
  small = Party { ..party, travelers: copy party.travelers.first_items(party_size) }
  before = bags_in_tenths(edit rng, 2, 40).map(each => Bag { ..each, kind: :bag })
  total = before.sum(each => each.weight).units

  var outcomes = List<(Int, Kg)>()
  for first in 1..total {
    after = [
      Bag { ..before[0], weight: Kg.units(first) },
      Bag { ..before[1], weight: Kg.units(total - first) },
    ]
    if Quote(small, after) is some(quote) {
      outcomes.push((quote.fee, moved_between(before, after)))
    }
  }

  expect advised_outcome(small, before) == outcomes.min()
}

// There are too many ways to pack many bags to try them all. But the way back is one of them.
test "after any packing is jumbled, the advice is at least as good as going back" (seed: u64) {
  var rng = random.new(seed)
  party = any_party(edit rng)
  count = 2 + rng.below(23)
  tidy = bags_in_tenths(edit rng, count, lowest_limit(party))
  tidy_fee = Quote(party, tidy)?.fee else panic("they can all fly")

  var jumbled = copy tidy
  for _ in 0..1 + rng.below(count) {
    from = rng.below(count)
    to = rng.below(count)
    if jumbled[from].kind is :stroller or jumbled[to].kind is :stroller { continue }
    weight = Kg.units(rng.below(jumbled[from].weight.units))
    jumbled[from].weight -= weight
    jumbled[to].weight += weight
  }

  outcome = advised_outcome(party, jumbled) else panic("there's a way for every bag to fly")
  expect outcome <= (tidy_fee, moved_between(jumbled, tidy))
}
