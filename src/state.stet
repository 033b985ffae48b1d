// The saved check-ins and receipts, and the rules that every change to them has to follow.
import time
import server/saved_state
import server/store
import ./amendments { cancels, is_cancellation, Original }
import ./balances { Balance }
import ./parties { Party }
import ./quotes { Quote }
import ./receipts { Outcome, Receipt }
import ./refusals { Refusal }
import ./tags { CheckIn, Tag }

part state_check_ins, state_receipts

// Airlines use a reference again, so it only names a booking on one day.
type BookingKey = (time.Date, Text)

data CheckInIndexes { tag_number: store.Index<Int> }

// A check-in doesn't list its bookings, but they're the only ones that have its tags' numbers.
CheckInIndexes is store.Indexes<BookingKey, CheckIn> {
  fn add_keys(edit self, _booking: BookingKey, check_in: CheckIn) {
    claim every number: Int {
      @tag_number.has(number)
        == ((old @tag_number).has(number) or check_in.tags.any(tag => tag.number == number))
    }

    for tag in check_in.tags { @tag_number.add(tag.number) }
  }
}

pub type State {
  // Each booking in a party has the whole party's check-in.
  check_ins: store.Table<BookingKey, CheckIn, store.InMemory, CheckInIndexes> = store.Table(),
  tags_issued: Int = 0,
  outcomes: store.Table<Text, Outcome> = store.Table(),  // By receipt, for every day and kiosk.
}

pub State is store.Tables

pub const database = saved_state.Database<State>.new()

pub State is saved_state.Stored {
  // This runs after every change, and nothing is saved if a rule is broken.
  fn rules(before: State, after: State, edit tx: saved_state.Tx) {
    are_whole = after.check_ins.all_changes(before.check_ins, ((date, _), earlier, later) => {
      replaced = earlier else return true
      before.references_in(replaced)
        .all(reference => after.check_ins.get((date, reference)) == later)
    })

    kept_are_whole = tx.keeps_rule("a check-in changes for all of its bookings or none", are_whole)
    proved require kept_are_whole

    // Each tag has a new number, or is one that a booking in its party had until now.
    are_fresh = after.check_ins.all_changes(before.check_ins, ((date, _), _, later) => {
      check_in = later else return true
      check_in.tags.all(tag => {
        before.tags_issued < tag.number <= after.tags_issued
          or after.references_in(check_in).any(reference => before.has_tag((date, reference), tag))
      })
    })

    kept_are_fresh = tx.keeps_rule(
      "a tag's number is never used again",
      are_fresh and before.tags_issued <= after.tags_issued,
    )
    proved require kept_are_fresh

    // `all_old_rows` only asks about the rows that were edited or removed, and none may be.
    are_final = after.outcomes.all_old_rows(before.outcomes, _ => false)
    kept_are_final = tx.keeps_rule("a receipt's outcome never changes", are_final)
    proved require kept_are_final
  }
}
