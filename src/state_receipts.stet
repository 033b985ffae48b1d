// The outcome that's saved under each receipt.
part of state

spec fn State.is_used(self, receipt: Receipt?) -> Bool {
  receipt is some(key) and @outcomes.row(key) is not none
}

pub fn State.check_unused(self, receipt: Receipt?) fails Refusal {
  if receipt is some(key) and @outcomes.has(key) { fail Refusal.receipt_used }
}

// Returns none if the receipt isn't used up, so that an ACCEPT could still be saved under it.
pub fn State.outcome_of(self, receipt: Receipt) -> Outcome? {
  claim (result is not none) == @is_used(receipt) and result == @outcomes.row(receipt)

  @outcomes.get(receipt)
}

// Returns the receipt's outcome. If it has none yet, its ACCEPT may still be on the way, so this
// uses the receipt up, and that ACCEPT is refused.
pub fn State.close_receipt(edit self, receipt: Receipt) -> Outcome {
  claim result == ((old @outcomes).row(receipt) else :not_saved)
    and @outcomes.row(receipt) == result
  claim identical(self, State { ..old self, outcomes: @outcomes })
  claim every other: Text {
    other == receipt or @outcomes.row(other) == (old @outcomes).row(other)
  }

  if @outcomes.get(receipt) is some(outcome) { return outcome }
  @outcomes.insert(receipt, :not_saved)
  :not_saved
}

// The only new outcome is this receipt's, if there is one. Settling by it takes a party from having
// paid `paid` to having paid just `fee`, and money only goes one way.
spec fn State.has_recorded(self, earlier: State, receipt: Receipt?, paid: Int, fee: Int) -> Bool {
  every key: Text {
    if receipt is some(named) and named == key {
      @outcomes.row(key) is some(:saved(saved_fee, balance))
        and saved_fee == fee
        and paid + balance.due - balance.refund == fee
        and min(balance.due, balance.refund) == 0
    } else {
      @outcomes.row(key) == earlier.outcomes.row(key)
    }
  }
}

fn State.record_save(edit self, receipt: Receipt?, paid: Int, fee: Int) {
  if receipt is some(key) { @outcomes.insert(key, :saved(fee, Balance(paid, fee))) }
}
