// Every change to the saved state. Each function returns once its change is on disk.
import error
import server/rules
import server/saved_state
import ./amendments { Original }
import ./quotes { Quote }
import ./receipts { Outcome, Receipt }
import ./refusals { Refusal }
import ./state { database, State }
import ./tags { CheckIn }

pub fn save_check_in(quote: Quote, receipt: Receipt?) -> CheckIn fails Refusal {
  claim before State.check_in(_, checked_in, named) { checked_in == quote and named == receipt }
  claim if succeeds { saved_state.Database.change returned _ }

  save("a check-in", (state, _) => state.check_in(quote, receipt))
}

pub fn save_amendment(original: Original, quote: Quote, receipt: Receipt?) -> CheckIn
    fails Refusal {
  proved require original.is_within(quote.party)
  claim before State.amend(_, replaced, accepted, named) {
    replaced == original and accepted == quote and named == receipt
  }

  claim if succeeds { saved_state.Database.change returned _ }

  save("an amendment", (state, _) => state.amend(original, quote, receipt))
}

// As a change, this waits its turn behind any ACCEPT that's being saved.
pub fn save_outcome(receipt: Receipt) -> Outcome fails Refusal {
  claim if succeeds {
    saved_state.Database.change returned _
      and any State.close_receipt(_, asked) returned closed {
        asked == receipt and closed == result
      }
  }

  save("a receipt's outcome", (state, _) => state.close_receipt(receipt))
}

// If the store fails, the change may or may not have been saved.
inline fn save<T: Copy + Owned>(what: LogLine, change: saved_state.Edit<State, T, Refusal>) -> T
    fails Refusal {
  database.change(rules.no_caller(), change) catch error.Error(e) {
    Log.line("can't save {what}: {e}")
    fail Refusal.down
  }
}
