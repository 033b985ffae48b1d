// The check-in that's saved under each booking.
part of state

// ## Finding

// Finds the check-in that one of the party's bookings already has.
pub fn State.find(self, party: Party) -> CheckIn? {
  for reference in party.references {
    if @check_ins.get((party.date, reference)) is some(check_in) { return check_in }
  }

  none
}

// Whether this is one of the bookings that now share the check-in.
pub spec fn State.is_in(self, check_in: CheckIn, date: time.Date, reference: Text) -> Bool {
  @check_ins.row((date, reference)) == check_in
}

fn State.has_tag(self, booking: BookingKey, tag: Tag) -> Bool {
  @check_ins.get(booking) is some(check_in) and check_in.tags.has(tag)
}

// The references of the bookings that share this check-in's tags, in order.
pub fn State.references_in(self, check_in: CheckIn) -> List<Text> {
  claim check_in.tags.is_empty() or every key: BookingKey {
    if @is_in(check_in, key.0, key.1) { result.has(key.1) }
  }

  tag = check_in.tags.first() else return []
  @references_with_tag(tag.number)
}

// The references of the bookings whose check-in has this tag, in order, whatever its day.
pub fn State.references_with_tag(self, number: Int) -> List<Text> {
  @check_ins.all_with_key(it => it.tag_number, number).keys().map(key => key.1)
}

// ## Changing

// Issues the quote's tags, and records them and the fee under each of the party's bookings.
pub fn State.check_in(edit self, quote: Quote, receipt: Receipt?) -> CheckIn fails Refusal {
  spec are_free = every reference in quote.party.references {
    not (old @check_ins).has((quote.party.date, reference))
  }

  claim if (old self).is_used(receipt) {
    fails :receipt_used
  } else if not are_free {
    fails :checked_in
  } else {
    succeeds
  }

  claim if fails { identical(self, old self) }
  claim if succeeds { @has_recorded(old self, receipt, 0, quote.fee) }

  claim if succeeds {
    result.fee == quote.fee and every reference in quote.party.references {
      @check_ins.get((quote.party.date, reference)) == result
    }
  }

  claim if succeeds {
    result.route == quote.party.route
      and result.tags.size == quote.bags.size
      and every i, tag in result.tags { tag.bag == quote.bags[i] }
  }

  // The tags take the next numbers, and nobody else's check-in changes.
  claim if succeeds {
    @tags_issued == old @tags_issued + result.tags.size
      and every i, tag in result.tags { tag.number == old @tags_issued + 1 + i }
  }

  claim if succeeds {
    every key: BookingKey {
      if key.0 == quote.party.date and quote.party.references.any(reference => reference == key.1) {
        (old @check_ins).row(key) is none and identical(@check_ins.row(key), some(result))
      } else {
        identical(@check_ins.row(key), (old @check_ins).row(key))
      }
    }
  }

  @check_unused(receipt)
  if @find(quote.party) is not none { fail Refusal.checked_in }

  check_in = CheckIn(quote, @tags_issued + 1)
  @put_check_in(quote.party, check_in)
  @record_save(receipt, paid: 0, fee: check_in.fee)
  check_in
}

// Replaces the original with a check-in for the quote, under each of the party's bookings. A
// cancellation leaves them with none.
pub fn State.amend(edit self, original: Original, quote: Quote, receipt: Receipt?) -> CheckIn
    fails Refusal {
  proved require original.is_within(quote.party)

  // So the fee that the party is credited with is the one that's saved, and no joined booking's
  // own check-in is lost.
  spec is_current = every reference in original.references {
    (old self).is_as_found((quote.party.date, reference), original)
  }

  spec are_free = every reference in quote.party.references {
    original.references.has(reference)
      or (old @check_ins).row((quote.party.date, reference)) is none
  }

  claim if (old self).is_used(receipt) {
    fails :receipt_used
  } else if not is_current {
    fails :superseded
  } else if not are_free {
    fails :checked_in
  } else {
    succeeds
  }

  claim if fails { identical(self, old self) }
  claim if succeeds {
    @has_recorded(old self, receipt, original.check_in.fee, quote.fee)
  }

  claim if succeeds {
    result == original.check_in.amended(quote, old @tags_issued + 1)
      and old @tags_issued <= @tags_issued
      and every tag in result.tags {
        original.check_in.tags.has(tag) or old @tags_issued < tag.number <= @tags_issued
      }
  }

  // It's saved for all of the party's bookings, and nobody else's check-in changes.
  claim if succeeds {
    every key: BookingKey {
      if key.0 != quote.party.date or not quote.party.references.any(each => each == key.1) {
        identical(@check_ins.row(key), (old @check_ins).row(key))
      } else if cancels(original, quote.bags) {
        @check_ins.row(key) is none
      } else {
        identical(@check_ins.row(key), some(result))
      }
    }
  }

  // A tag that's kept was live until now, under a booking that still has it.
  claim if succeeds {
    every tag in result.tags {
      if original.check_in.tags.has(tag) {
        @is_in(result, quote.party.date, original.references[0])
          and (old self).has_tag((quote.party.date, original.references[0]), tag)
      }
    }
  }

  @check_unused(receipt)
  Party { date, references, .. } = quote.party
  if not original.references.all(reference => @still_has((date, reference), original)) {
    fail Refusal.superseded
  }

  if references.any(each => not original.references.has(each) and @check_ins.has((date, each))) {
    fail Refusal.checked_in
  }

  amended = original.check_in.amended(quote, @tags_issued + 1)
  if is_cancellation(original, quote.bags) {
    @remove_check_in(quote.party)
  } else {
    @put_check_in(quote.party, amended)
  }

  @record_save(receipt, paid: original.check_in.fee, fee: amended.fee)
  amended
}

spec fn State.is_as_found(self, booking: BookingKey, original: Original) -> Bool {
  saved = @check_ins.row(booking) else return false
  (@references_in(saved), saved.tags, saved.fee)
    == (original.references, original.check_in.tags, original.check_in.fee)
}

// The route isn't compared, since even an amendment that changes nothing saves the flights' limits
// as they are now.
fn State.still_has(self, booking: BookingKey, original: Original) -> Bool {
  @check_ins.get(booking) is some(saved)
    and saved.tags == original.check_in.tags
    and saved.fee == original.check_in.fee
    and @references_in(saved) == original.references
}

// Puts it under each of the party's bookings, and uses up its tags' numbers.
fn State.put_check_in(edit self, party: Party, check_in: CheckIn) {
  // Any new tags come last.
  if check_in.tags.last() is some(tag) { @tags_issued = max(@tags_issued, tag.number) }
  for reference in party.references { @check_ins.put((party.date, reference), check_in) }
}

fn State.remove_check_in(edit self, party: Party) {
  for reference in party.references { @check_ins.remove((party.date, reference)) }
}
