// Carries out one kiosk's requests. A kiosk serves one party after another on the same connection.
import cores
import server/saved_state
import ./amendments { Original }
import ./bags { Bag, has_distinct_labels }
import ./bookings { Bookings }
import ./good_tags
import ./parties { Party }
import ./protocol { Lookup, Request }
import ./questions { Question }
import ./receipts { Receipt }
import ./refusals { Refusal }
import ./repacking { Plan }
import ./replies
import ./saving { save_amendment, save_check_in, save_outcome }
import ./state { database, State }
import ./visit_steps
import ./visits { Visit }

pub type Dialogue {
  visit: Visit? = none,
  quotes_made: Int = 0,  // This outlasts a visit, so no two quotes on a connection share a number.
}

pub fn Dialogue.new() -> Dialogue { Dialogue {} }

pub fn Dialogue.respond(edit self, day: Bookings, request: Request) -> Text fails Refusal {
  // All that's ever saved is the quote that stood when the kiosk accepted it by its number, and
  // new tags are only sent once they're saved.
  claim before save_check_in(quote, receipt) {
    request is :accept(number, sent)
      and receipt == sent
      and (old @visit)?.offer is some(offer)
      and offer.number == number
      and offer.quote == quote
  }

  claim before replies.accepted(check_in) {
    any save_check_in(_, _) returned saved { saved == check_in }
  }

  // The same goes for an amendment, which is settled against the check-in that AMEND found.
  claim before save_amendment(original, quote, receipt) {
    request is :accept(number, sent)
      and receipt == sent
      and (old @visit)?.original == original
      and (old @visit)?.offer is some(offer)
      and offer.number == number
      and offer.quote == quote
  }

  claim before replies.amended(earlier, later) {
    (old @visit)?.original is some(original)
      and earlier == original.check_in
      and any save_amendment(_, _, _) returned saved { saved == later }
  }

  claim if @visit is some(now) {
    if protocol.is_from_next_party(request) {
      now.is_new() and (now.original is not none) == (request is :amend(_))
    } else {
      old @visit is some(earlier)
        and now.original == earlier.original
        and visit_steps.follows(earlier, request, succeeds, now)
    }
  }

  // A visit's flights and travelers are those of the bookings that the kiosk named.
  claim if @visit is some(now) {
    match request {
      :party(lookup) => day.find(lookup.reference, lookup.surname) == now.party
      :amend(_) => now.original is some(original) and day.makes_up(original.references, now.party)
      :unnamed_party => false
      :join(lookup) if succeeds => old @visit is some(earlier)
        and day.find(lookup.reference, lookup.surname) is some(other)
        and visit_steps.is_pooled(earlier.party, other, now.party)
      else => (old @visit)?.party == now.party
    }
  }

  claim every question: Question {
    if protocol.withdraws_answer(request, question) and @visit is some(now) {
      not now.cleared.has(question)
    }
  }

  // Only a QUOTE that's answered makes a new quote, and its number was never used before. So a
  // canceled quote's number never accepts anything again.
  claim @quotes_made >= old @quotes_made
  claim if @visit?.offer is some(offer) {
    identical(@visit?.offer, (old @visit)?.offer)
      or (request is :quote and succeeds and old @quotes_made < offer.number <= @quotes_made)
  }

  // Asking for a reprint changes nothing, whether or not it's refused.
  claim if request is :reprint(_, _) {
    identical(self, old self) and saved_state.Database.change never called
  }

  // OUTCOME is about the receipt that was sent. Neither it nor a used receipt disturbs the visit.
  claim before tell_outcome(receipt) { request is :outcome(sent) and receipt == sent }
  claim if request is :outcome(_) { identical(self, old self) }
  claim if request is :accept(_, _) and fails :receipt_used { identical(self, old self) }

  match request {
    :party(lookup) => @begin(day, lookup)
    :amend(lookup) => @begin_amending(day, lookup)
    :unnamed_party => {
      @visit = none
      fail Refusal.bad_arguments
    }
    :join(lookup) => @join(day, lookup)
    :answer(question, answer) => {
      edit visit = @current_visit()
      visit.answer(question, answer)
      replies.answered(visit, question)
    }
    :unclear_answer(question) => {
      if edit @visit is some(visit) { visit.refuse_answer(question) }
      fail Refusal.bad_arguments
    }
    :weigh(bag) => {
      edit visit = @current_visit()
      visit.weigh(bag)
      replies.weighed(visit, bag)
    }
    :misread(label) => {
      if edit @visit is some(visit) { visit.refuse_reading(label) }
      fail Refusal.bad_arguments
    }
    :remove(label) => {
      edit visit = @current_visit()
      visit.remove(label)
      replies.removed(visit)
    }
    :quote => @quote()
    :accept(number, receipt) => @accept(number, receipt)
    :outcome(receipt) => tell_outcome(receipt)
    :reprint(number, surname) => reprint(day, number, surname)
    :quit => replies.goodbye
  }
}

// ## The steps of a visit

fn Dialogue.current_visit(edit self) -> edit Visit fails Refusal {
  edit visit = @visit else fail Refusal.no_party
  visit
}

fn Dialogue.begin(edit self, day: Bookings, lookup: Lookup) -> Text {
  // Tags are only repeated while they're good for every booking in their check-in.
  claim before replies.checked_in(check_in) {
    day.find(lookup.reference, lookup.surname) is some(found)
      and last saved_state.Database<State>.state(_) returned saved
      and saved.find(found) == check_in
      and good_tags.are_good(saved, day, found.date, check_in)
  }

  // A booking that's checked in never begins an ordinary visit, whatever became of its flights.
  claim if @visit is some(visit) {
    succeeds
      and last saved_state.Database<State>.state(_) returned saved
      and saved.find(visit.party) is none
  }

  // Someone else is at the kiosk now, so the last visit ends even if their booking isn't found.
  @visit = none

  party = day.find(lookup.reference, lookup.surname) else fail Refusal.not_found

  // A kiosk that lost its connection or its power can get the tags this way.
  stored = database.state()
  if stored.find(party) is some(check_in) {
    good_tags.check(stored, day, check_in)
    return replies.checked_in(check_in)
  }

  @visit = Visit(party)
  replies.identified(@current_visit())
}

fn Dialogue.begin_amending(edit self, day: Bookings, lookup: Lookup) -> Text {
  // Only the named booking's own check-in is amended, and none of its bookings is left out.
  claim if @visit is some(visit) {
    day.find(lookup.reference, lookup.surname) is some(found)
      and visit.original is some(original)
      and last saved_state.Database<State>.state(_) returned saved
      and saved.find(found) == original.check_in
      and saved.references_in(original.check_in) == original.references
  }

  claim if @visit is some(visit) {
    succeeds
      and visit.is_new()
      and visit.original is some(original)
      and day.makes_up(original.references, visit.party)
  }

  @visit = none

  booking = day.find(lookup.reference, lookup.surname) else fail Refusal.not_found
  stored = database.state()
  check_in = stored.find(booking) else fail Refusal.not_checked_in
  original = Original { references: stored.references_in(check_in), check_in }

  @visit = Visit.amending(day.reunite(original.references), original)
  replies.amending(@current_visit(), check_in)
}

fn Dialogue.join(edit self, day: Bookings, lookup: Lookup) -> Text {
  edit visit = @current_visit()
  party = day.find(lookup.reference, lookup.surname) else fail Refusal.not_found
  if database.state().find(party) is not none { fail Refusal.checked_in }
  visit.join(party)
  replies.identified(visit)
}

fn Dialogue.quote(edit self) -> Text {
  number = @quotes_made + 1
  edit visit = @current_visit()

  // This comes first, since it may fail, and a quote that isn't sent mustn't stand.
  plan = suggest_repacking(visit.party, visit.bags)
  offer = visit.make_offer(number) catch reason {
    match reason {
      :misread => return replies.misread(visit)
      :over_limit => return replies.over_limit(visit, plan)
      else => fail reason
    }
  }

  @quotes_made = number
  replies.quoted(offer, plan, visit.original?.check_in.fee)
}

// The largest party takes a third of a second, which other kiosks shouldn't wait for.
fn suggest_repacking(party: Party, bags: [Bag]) -> Plan? {
  proved require has_distinct_labels(bags)

  cores.compute(() => repacking.suggest(party, bags)) else fail Refusal.busy
}

fn Dialogue.accept(edit self, number: Int, receipt: Receipt?) -> Text {
  quote = @current_visit().quote_to_accept(number)

  // The save checks this too, but doesn't get that far while the disk is failing.
  database.state().check_unused(receipt)

  reply = match @visit?.original {
    none => replies.accepted(save_check_in(quote, receipt))
    some(original) => replies.amended(original.check_in, save_amendment(original, quote, receipt))
  } catch :superseded {
    // The visit began from a check-in that's gone. After any other refusal, it goes on.
    @visit = none
    fail Refusal.superseded
  }

  @visit = none
  reply
}

// ## Requests that leave the visit alone

fn reprint(day: Bookings, number: Int, surname: Str) -> Text {
  // It's the tag that was asked for, from the check-in that a booking with that surname has now. So
  // it isn't void, another day's or a stranger's. And it's good for the bookings as now loaded.
  claim before replies.reprinted(check_in, tag) {
    tag.number == number
      and check_in.tags.has(tag)
      and last saved_state.Database<State>.state(_) returned saved
      and any reference in saved.references_with_tag(number) {
        day.find(reference, surname) is some(found)
          and saved.find(found) == check_in
          and good_tags.are_good(saved, day, found.date, check_in)
      }
  }

  stored = database.state()
  named = stored.references_with_tag(number).filter_map(reference => day.find(reference, surname))
  booking = named.first() else fail Refusal.not_found

  // If the tag is from another day, this booking only has the same reference.
  check_in = stored.find(booking) else fail Refusal.not_found
  tag = check_in.tags.first_where(each => each.number == number) else fail Refusal.not_found

  good_tags.check(stored, day, check_in)
  replies.reprinted(check_in, tag)
}

fn tell_outcome(receipt: Receipt) -> Text {
  // A kiosk is only told what's on disk under its receipt.
  claim before replies.outcome(outcome) {
    (last saved_state.Database<State>.state(_) returned saved
        and saved.outcome_of(receipt) == outcome)
      or any save_outcome(asked) returned closed { asked == receipt and closed == outcome }
  }

  // An outcome that's on disk is final, so it can be given even while nothing can be saved.
  replies.outcome(database.state().outcome_of(receipt) else save_outcome(receipt))
}
