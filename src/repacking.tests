import random
import ./parties { Fare }
import ./samples { bag, party_of, stroller }

fn shift(from: Label, to: Label, weight: Weight) -> Shift { Shift { from, to, weight } }

test "a heavy bag's excess is spread over several others" {
  bags = [bag("a", 27), bag("b", 20.5), bag("c", 21)]
  expect suggest(party_of([:plus, :standard], 32), bags)
    == Plan { shifts: [shift("a", "b", 2.5), shift("a", "c", 1.5)], fee: 0 }
}

test "two overweight bags become one" {
  expect suggest(party_of([:plus], 32), [bag("a", 24), bag("b", 26)])
    == Plan { shifts: [shift("a", "b", 1)], fee: 45 }
}

test "a bag is lightened to fit an infant's allowance" {
  expect suggest(party_of([:standard, :infant], 32), [bag("a", 12), bag("b", 15)])
    == Plan { shifts: [shift("a", "b", 2)], fee: 0 }
}

test "a bag is brought under the limit, even if the other then pays" {
  expect suggest(party_of([:plus], 30), [bag("a", 34), bag("b", 22)])
    == Plan { shifts: [shift("a", "b", 4)], fee: 90 }
}

test "nothing is suggested when nothing helps" {
  party = party_of([:plus, :infant], 30)
  expect suggest(party, []) is none
  expect suggest(party, [bag("a", 23), bag("b", 5)]) is none
  expect suggest(party, [bag("a", 25), stroller("s", 5)]) is none
  expect suggest(party, [bag("a", 31), bag("b", 29.1)]) is none
  expect suggest(party, [bag("a", 25), bag("b", 5), stroller("s", 31)]) is none
  expect suggest(party, [Bag { ..bag("a", 25), length: 200 }, bag("b", 5)]) is none
}

// ## Random parties

fn kilos(whole: Int) -> Weight { Kg.units(10 * whole) }

fn random_party(edit rng: random.Rng) -> Party {
  var fares: List<Fare> = [Fare.all[rng.below(4)]]
  for _ in 0..rng.below(3) { fares.push(Fare.all[rng.below(5)]) }

  party_of(fares, kilos([9, 20, 23, 30, 32, 36][rng.below(6)]))
}

fn random_bags(edit rng: random.Rng, count: Size) -> List<Bag> {
  var all = List<Bag>()
  for index in 0..count {
    all.push(Bag { ..bag("b{index}", kilos(1 + rng.below(36))), length: 85 + rng.below(2) })
  }

  if rng.below(2) == 0 { all.push(stroller("s", kilos(1 + rng.below(12)))) }
  all
}

// Does as the plan says. This panics if a shift would empty a bag.
fn follow(plan: Plan, before: [Bag]) -> List<Bag> {
  var after = copy before
  for step in plan.shifts {
    for edit each in after {
      if each.kind is :bag and each.label == step.from { each.weight -= step.weight }
      if each.kind is :bag and each.label == step.to { each.weight += step.weight }
    }
  }

  after
}

test "following a plan loses nothing, gets its fee, and leaves nothing to suggest" (seed: u64) {
  var rng = random.new(seed)
  party = random_party(edit rng)
  count = rng.below(8)
  var before = random_bags(edit rng, count)
  plan = suggest(party, before) else return

  after = follow(plan, before)
  expect after.sum(each => each.weight) == before.sum(each => each.weight)
  expect Quote(party, after)?.fee == plan.fee
  if Quote(party, before) is some(quote) { expect plan.fee < quote.fee }
  expect suggest(party, after) is none

  rng.shuffle(edit before)
  expect suggest(party, before) == plan
}

test "no other way to pack three bags costs less, or the same for less work" (seed: u64) {
  var rng = random.new(seed)
  party = random_party(edit rng)
  before = random_bags(edit rng, 3)
  total = before[..3].sum(each => each.weight).units / 10

  var outcomes = List<(Int, Kg)>()
  for first in 1..=36 {
    for second in 1..=36 {
      if first + second >= total { break }
      var after = copy before, moved: Kg = 0
      for index, whole in [first, second, total - first - second] {
        after[index].weight = kilos(whole)
        if kilos(whole) > before[index].weight { moved += kilos(whole) - before[index].weight }
      }

      if Quote(party, after) is some(quote) { outcomes.push((quote.fee, moved)) }
    }
  }

  if suggest(party, before) is some(plan) {
    expect outcomes.min() == (plan.fee, plan.shifts.sum(step => step.weight))
  } else {
    expect outcomes.min() == Quote(party, before).map(quote => (quote.fee, Kg.units(0)))
  }
}
