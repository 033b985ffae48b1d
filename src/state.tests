import ./bags { Label }
import ./samples { bag, party_of }

fn quote_for(reference: Str, day: Int) -> Quote {
  var party = party_of([:standard], 32)
  party.references = [reference]
  party.date = time.Date { year: 2027, month: 3, day }
  Quote(party, [bag("red", 20)]) else panic("the bag can fly")
}

test "a reference can be checked in once on each day" {
  var state = State {}
  _ = state.check_in(quote_for("AAAAAA", 1), none)
  expect state.check_in(quote_for("AAAAAA", 1), none) fails :checked_in
  _ = state.check_in(quote_for("AAAAAA", 2), none)
}

test "a check-in's bookings don't include others with the same bags, or from another day" {
  var state = State {}, party = party_of([:standard], 32)
  party.references = ["AAAAAA", "BBBBBB"]
  quote = Quote(party, [bag("red", 20)]) else panic("the bag can fly")
  together = state.check_in(quote, none)
  _ = state.check_in(quote_for("CCCCCC", 1), none)
  alone = state.check_in(quote_for("AAAAAA", 2), none)

  expect state.references_in(together) == ["AAAAAA", "BBBBBB"]
  expect state.references_in(alone) == ["AAAAAA"]
}

// A quote for AAAAAA and ZZZZZZ together, with a bag for each label.
fn pair_quote(labels: [Label]) -> Quote {
  party = Party { ..party_of([:standard], 32), references: ["AAAAAA", "ZZZZZZ"] }
  Quote(party, labels.map(label => bag(label, 20))) else panic("they can all fly")
}

fn State.amend_pair(edit self, labels: [Label]) {
  quote = pair_quote(labels)
  check_in = @find(quote.party) else panic("they're checked in")
  _ = @amend(Original { references: @references_in(check_in), check_in }, quote, none)
}

test "any live tag's number finds its bookings, and a voided one finds none" {
  var state = State {}
  _ = state.check_in(pair_quote(["red", "blue"]), none)
  _ = state.check_in(quote_for("CCCCCC", 1), none)
  state.amend_pair(["blue", "green"])

  for number in [2, 4] {
    expect state.references_with_tag(number) == ["AAAAAA", "ZZZZZZ"]
  }

  expect state.references_with_tag(3) == ["CCCCCC"]
  for number in [0, 1, 5] { expect state.references_with_tag(number).is_empty() }

  state.amend_pair([])
  for number in [2, 4] { expect state.references_with_tag(number).is_empty() }
}

// Returns whether the rules allow this edit, starting from a State in which the pair's tag 1 has
// been voided, and they have tag 2. They checked in with the receipt "first".
fn is_allowed<E>(make_edit: fn(edit State) fails E) -> Bool {
  var before = State {}
  _ = before.check_in(pair_quote(["red"]), "first")
  before.amend_pair(["blue"])

  var after = copy before, tx = saved_state.fake_tx("", Moment.epoch())
  make_edit(edit after)
  saved_state.run_rules(before, after, edit tx)
  tx.broken_rule is none
}

test "the rules refuse to lose a check-in or to use a number again" {
  next = quote_for("BBBBBB", 1)
  day = next.party.date
  expect is_allowed(state => { _ = state.check_in(next, none) })
  expect not is_allowed(state => state.check_ins.remove((day, "AAAAAA")))
  expect not is_allowed(state => state.check_ins.put((day, "BBBBBB"), CheckIn(next, 1)))
  expect not is_allowed(state => state.check_ins.put((day, "BBBBBB"), CheckIn(next, 2)))
  expect not is_allowed(state => state.check_ins.put((day, "BBBBBB"), CheckIn(next, 3)))
  expect not is_allowed(state => { state.tags_issued = 0 })
}

test "the rules allow an amendment, but not half of one, nor a voided tag's return" {
  expect is_allowed(state => state.amend_pair([]))
  expect is_allowed(state => state.amend_pair(["red", "blue"]))

  quote = pair_quote(["red"])
  day = quote.party.date
  expect not is_allowed(state => {
    state.tags_issued = 3
    state.check_ins.put((day, "AAAAAA"), CheckIn(quote, 3))
  })

  // Tag 1 was this bag's, and tag 2 is another's.
  number = each(1, 2)
  expect not is_allowed(state => {
    for reference in quote.party.references {
      state.check_ins.put((day, reference), CheckIn(quote, number))
    }
  })
}

test "the rules allow a new outcome, but not a change to one" {
  expect is_allowed(state => { _ = state.close_receipt(each("first", "second")) })
  expect not is_allowed(state => state.outcomes.put("first", :not_saved))
  expect not is_allowed(state => state.outcomes.put("first", :saved(40, Balance(0, 40))))
  expect not is_allowed(state => state.outcomes.remove("first"))
}
