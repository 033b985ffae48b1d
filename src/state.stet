// The saved check-ins, and the rules that every change to them has to follow.
import time
import server/saved_state
import server/store
import ./parties { Party }
import ./quotes { Quote }
import ./tags { CheckIn }

// Airlines use a reference again, so it only names a booking on one day.
type BookingKey = (time.Date, Text)

data CheckInIndexes { first_tag: store.Index<Int> }

// A check-in doesn't list its bookings, but they're the only ones that have its tags' numbers.
CheckInIndexes is store.Indexes<BookingKey, CheckIn> {
  fn add_keys(edit self, _booking: BookingKey, check_in: CheckIn) {
    if check_in.tags.first() is some(tag) { @first_tag.add(tag.number) }
  }
}

pub type State {
  // Each booking in a party has the whole party's check-in.
  check_ins: store.Table<BookingKey, CheckIn, store.InMemory, CheckInIndexes> = store.Table(),
  tags_issued: Int = 0,
}

pub State is store.Tables

pub const database = saved_state.Database<State>.new()

pub State is saved_state.Stored {
  // This runs after every change, and nothing is saved if a rule is broken.
  fn rules(before: State, after: State, edit tx: saved_state.Tx) {
    are_fixed = after.check_ins.all_old_rows(before.check_ins, _ => false)
    kept_are_fixed = tx.keeps_rule("a check-in is never replaced or removed", are_fixed)
    proved require kept_are_fixed

    are_fresh = after.check_ins.all_new_values(
      before.check_ins,
      check_in => check_in.tags.map(tag => tag.number),
      numbers => numbers.all(number => before.tags_issued < number <= after.tags_issued),
    )
    kept_are_fresh = tx.keeps_rule(
      "a tag's number is never used again",
      are_fresh and before.tags_issued <= after.tags_issued,
    )
    proved require kept_are_fresh
  }
}

// Finds the check-in that one of the party's bookings already has.
pub fn State.find(self, party: Party) -> CheckIn? {
  for reference in party.references {
    if @check_ins.get((party.date, reference)) is some(check_in) { return check_in }
  }

  none
}

// Whether this booking was one of those that checked in together.
pub spec fn State.was_in(self, check_in: CheckIn, date: time.Date, reference: Text) -> Bool {
  @check_ins.row((date, reference)) == check_in
}

// The references of the bookings that share this check-in's tags, in order.
pub fn State.references_in(self, check_in: CheckIn) -> List<Text> {
  claim check_in.tags.is_empty() or every key: BookingKey {
    if @was_in(check_in, key.0, key.1) { result.has(key.1) }
  }

  tag = check_in.tags.first() else return []
  @check_ins.all_with_key(it => it.first_tag, tag.number).keys().map(key => key.1)
}

// Issues the quote's tags, and records them and the fee under each of the party's bookings.
pub fn State.check_in(edit self, quote: Quote) -> CheckIn? {
  // It's refused exactly when a booking has been checked in already.
  claim (result is none) == any reference in quote.party.references {
    (old @check_ins).has((quote.party.date, reference))
  }

  claim if result is some(issued) {
    issued.fee == quote.fee and every reference in quote.party.references {
      @check_ins.get((quote.party.date, reference)) == issued
    }
  }

  claim if result is some(issued) {
    issued.route == quote.party.route
      and issued.tags.size == quote.bags.size
      and every i, tag in issued.tags { tag.bag == quote.bags[i] }
  }

  // The tags take the next numbers, and nobody else's check-in changes.
  claim @tags_issued == old @tags_issued + (result?.tags.size else 0)
  claim if result is some(issued) {
    every i, tag in issued.tags { tag.number == old @tags_issued + 1 + i }
  }

  claim every key: BookingKey {
    if result is some(issued)
        and key.0 == quote.party.date
        and quote.party.references.any(reference => reference == key.1) {
      (old @check_ins).row(key) is none and identical(@check_ins.row(key), some(issued))
    } else {
      identical(@check_ins.row(key), (old @check_ins).row(key))
    }
  }

  if @find(quote.party) is not none { return none }

  check_in = CheckIn(quote, @tags_issued + 1)
  @tags_issued += check_in.tags.size
  for reference in quote.party.references {
    @check_ins.put((quote.party.date, reference), check_in)
  }

  check_in
}
