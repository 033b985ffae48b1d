// The saved check-ins and receipts, and the rules that every change to them has to follow.
import time
import server/saved_state
import server/store
import ./amendments { Balance, Original }
import ./parties { Party }
import ./quotes { Quote }
import ./receipts { Outcome, Receipt }
import ./refusals { Refusal }
import ./tags { CheckIn, Tag }

// Airlines use a reference again, so it only names a booking on one day.
type BookingKey = (time.Date, Text)

data CheckInIndexes { tag_number: store.Index<Int> }

// A check-in doesn't list its bookings, but they're the only ones that have its tags' numbers.
CheckInIndexes is store.Indexes<BookingKey, CheckIn> {
  fn add_keys(edit self, _booking: BookingKey, check_in: CheckIn) {
    claim every number: Int {
      @tag_number.has(number)
        == ((old @tag_number).has(number) or check_in.tags.any(tag => tag.number == number))
    }

    for tag in check_in.tags { @tag_number.add(tag.number) }
  }
}

pub type State {
  // Each booking in a party has the whole party's check-in.
  check_ins: store.Table<BookingKey, CheckIn, store.InMemory, CheckInIndexes> = store.Table(),
  tags_issued: Int = 0,
  outcomes: store.Table<Text, Outcome> = store.Table(),  // By receipt, for every day and kiosk.
}

pub State is store.Tables

pub const database = saved_state.Database<State>.new()

pub State is saved_state.Stored {
  // This runs after every change, and nothing is saved if a rule is broken.
  fn rules(before: State, after: State, edit tx: saved_state.Tx) {
    are_whole = after.check_ins.all_changes(before.check_ins, ((date, _), earlier, later) => {
      replaced = earlier else return true
      before.references_in(replaced)
        .all(reference => after.check_ins.get((date, reference)) == later)
    })

    kept_are_whole = tx.keeps_rule("a check-in changes for all of its bookings or none", are_whole)
    proved require kept_are_whole

    // Each tag has a new number, or is one that a booking in its party had until now.
    are_fresh = after.check_ins.all_changes(before.check_ins, ((date, _), _, later) => {
      check_in = later else return true
      check_in.tags.all(tag => {
        before.tags_issued < tag.number <= after.tags_issued
          or after.references_in(check_in).any(reference => before.has_tag((date, reference), tag))
      })
    })

    kept_are_fresh = tx.keeps_rule(
      "a tag's number is never used again",
      are_fresh and before.tags_issued <= after.tags_issued,
    )
    proved require kept_are_fresh

    are_final = after.outcomes.all_old_rows(before.outcomes, _ => false)
    kept_are_final = tx.keeps_rule("a receipt's outcome never changes", are_final)
    proved require kept_are_final
  }
}

fn State.has_tag(self, booking: BookingKey, tag: Tag) -> Bool {
  @check_ins.get(booking) is some(check_in) and check_in.tags.has(tag)
}

// Finds the check-in that one of the party's bookings already has.
pub fn State.find(self, party: Party) -> CheckIn? {
  for reference in party.references {
    if @check_ins.get((party.date, reference)) is some(check_in) { return check_in }
  }

  none
}

// Whether this booking was one of those that checked in together.
pub spec fn State.was_in(self, check_in: CheckIn, date: time.Date, reference: Text) -> Bool {
  @check_ins.row((date, reference)) == check_in
}

// The references of the bookings that share this check-in's tags, in order.
pub fn State.references_in(self, check_in: CheckIn) -> List<Text> {
  claim check_in.tags.is_empty() or every key: BookingKey {
    if @was_in(check_in, key.0, key.1) { result.has(key.1) }
  }

  tag = check_in.tags.first() else return []
  @references_with_tag(tag.number)
}

// The references of the bookings whose check-in has this tag, in order, whatever its day.
pub fn State.references_with_tag(self, number: Int) -> List<Text> {
  @check_ins.all_with_key(it => it.tag_number, number).keys().map(key => key.1)
}

// Returns none if the receipt isn't used up, so that an ACCEPT could still be saved under it.
pub fn State.outcome_of(self, receipt: Receipt) -> Outcome? {
  claim (result is not none) == @is_used(receipt) and result == @outcomes.row(receipt)

  @outcomes.get(receipt)
}

// Returns the receipt's outcome. If it has none yet, its ACCEPT may still be on the way, so this
// uses the receipt up, and that ACCEPT is refused.
pub fn State.close_receipt(edit self, receipt: Receipt) -> Outcome {
  claim result == ((old @outcomes).row(receipt) else :not_saved)
    and @outcomes.row(receipt) == result
  claim identical(self, State { ..old self, outcomes: @outcomes })
  claim every other: Text {
    other == receipt or @outcomes.row(other) == (old @outcomes).row(other)
  }

  if @outcomes.get(receipt) is some(outcome) { return outcome }
  @outcomes.insert(receipt, :not_saved)
  :not_saved
}

spec fn State.is_used(self, receipt: Receipt?) -> Bool {
  receipt is some(key) and @outcomes.row(key) is not none
}

// The only new outcome is this receipt's, if there is one. Settling by it takes a party from having
// paid `paid` to having paid just `fee`, and money only goes one way.
spec fn State.has_recorded(self, earlier: State, receipt: Receipt?, paid: Int, fee: Int) -> Bool {
  every key: Text {
    if receipt is some(named) and named == key {
      @outcomes.row(key) is some(:saved(saved_fee, balance))
        and saved_fee == fee
        and paid + balance.due - balance.refund == fee
        and min(balance.due, balance.refund) == 0
    } else {
      @outcomes.row(key) == earlier.outcomes.row(key)
    }
  }
}

pub fn State.check_unused(self, receipt: Receipt?) fails Refusal {
  if receipt is some(key) and @outcomes.has(key) { fail Refusal.receipt_used }
}

fn State.record_save(edit self, receipt: Receipt?, paid: Int, fee: Int) {
  if receipt is some(key) { @outcomes.insert(key, :saved(fee, Balance(paid, fee))) }
}

// Issues the quote's tags, and records them and the fee under each of the party's bookings.
pub fn State.check_in(edit self, quote: Quote, receipt: Receipt?) -> CheckIn fails Refusal {
  spec are_free = every reference in quote.party.references {
    not (old @check_ins).has((quote.party.date, reference))
  }

  claim if (old self).is_used(receipt) {
    fails :receipt_used
  } else if not are_free {
    fails :checked_in
  } else {
    succeeds
  }

  claim if fails { identical(self, old self) }
  claim if succeeds { @has_recorded(old self, receipt, 0, quote.fee) }

  claim if succeeds {
    result.fee == quote.fee and every reference in quote.party.references {
      @check_ins.get((quote.party.date, reference)) == result
    }
  }

  claim if succeeds {
    result.route == quote.party.route
      and result.tags.size == quote.bags.size
      and every i, tag in result.tags { tag.bag == quote.bags[i] }
  }

  // The tags take the next numbers, and nobody else's check-in changes.
  claim if succeeds {
    @tags_issued == old @tags_issued + result.tags.size
      and every i, tag in result.tags { tag.number == old @tags_issued + 1 + i }
  }

  claim if succeeds {
    every key: BookingKey {
      if key.0 == quote.party.date and quote.party.references.any(reference => reference == key.1) {
        (old @check_ins).row(key) is none and identical(@check_ins.row(key), some(result))
      } else {
        identical(@check_ins.row(key), (old @check_ins).row(key))
      }
    }
  }

  @check_unused(receipt)
  if @find(quote.party) is not none { fail Refusal.checked_in }

  check_in = CheckIn(quote, @tags_issued + 1)
  @tags_issued += check_in.tags.size
  for reference in quote.party.references {
    @check_ins.put((quote.party.date, reference), check_in)
  }

  @record_save(receipt, paid: 0, fee: check_in.fee)
  check_in
}

// Replaces the original with a check-in for the quote, under each of the party's bookings. If that
// has no tags, they're left with no check-in.
pub fn State.amend(edit self, original: Original, quote: Quote, receipt: Receipt?) -> CheckIn
    fails Refusal {
  proved require original.is_within(quote.party)

  // So the fee that the party is credited with is the one that's saved, and no joined booking's
  // own check-in is lost.
  spec is_current = every reference in original.references {
    (old self).is_as_found((quote.party.date, reference), original)
  }

  spec are_free = every reference in quote.party.references {
    original.references.has(reference)
      or (old @check_ins).row((quote.party.date, reference)) is none
  }

  claim if (old self).is_used(receipt) {
    fails :receipt_used
  } else if not is_current {
    fails :superseded
  } else if not are_free {
    fails :checked_in
  } else {
    succeeds
  }

  claim if fails { identical(self, old self) }
  claim if succeeds {
    @has_recorded(old self, receipt, original.check_in.fee, quote.fee)
  }

  claim if succeeds {
    result == original.check_in.amended(quote, old @tags_issued + 1)
      and old @tags_issued <= @tags_issued
      and every tag in result.tags {
        original.check_in.tags.has(tag) or old @tags_issued < tag.number <= @tags_issued
      }
  }

  // It's saved for all of the party's bookings, and nobody else's check-in changes.
  claim if succeeds {
    every key: BookingKey {
      if key.0 != quote.party.date or not quote.party.references.any(each => each == key.1) {
        identical(@check_ins.row(key), (old @check_ins).row(key))
      } else if quote.bags.is_empty() {
        @check_ins.row(key) is none
      } else {
        identical(@check_ins.row(key), some(result))
      }
    }
  }

  // A tag that's kept was live until now, under a booking that still has it.
  claim if succeeds {
    every tag in result.tags {
      if original.check_in.tags.has(tag) {
        @was_in(result, quote.party.date, original.references[0])
          and (old self).has_tag((quote.party.date, original.references[0]), tag)
      }
    }
  }

  @check_unused(receipt)
  Party { date, references, .. } = quote.party
  if not original.references.all(reference => @still_has((date, reference), original)) {
    fail Refusal.superseded
  }

  if references.any(each => not original.references.has(each) and @check_ins.has((date, each))) {
    fail Refusal.checked_in
  }

  amended = original.check_in.amended(quote, @tags_issued + 1)

  // Any new tags come last.
  if amended.tags.last() is some(tag) and tag.number > @tags_issued { @tags_issued = tag.number }
  for reference in references {
    if amended.tags.is_empty() {
      @check_ins.remove((date, reference))
    } else {
      @check_ins.put((date, reference), amended)
    }
  }

  @record_save(receipt, paid: original.check_in.fee, fee: amended.fee)
  amended
}

spec fn State.is_as_found(self, booking: BookingKey, original: Original) -> Bool {
  saved = @check_ins.row(booking) else return false
  (@references_in(saved), saved.tags, saved.fee)
    == (original.references, original.check_in.tags, original.check_in.fee)
}

// The route isn't compared, since even an amendment that changes nothing saves the flights' limits
// as they are now.
fn State.still_has(self, booking: BookingKey, original: Original) -> Bool {
  @check_ins.get(booking) is some(saved)
    and saved.tags == original.check_in.tags
    and saved.fee == original.check_in.fee
    and @references_in(saved) == original.references
}
