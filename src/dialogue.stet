// Carries out one kiosk's requests. A kiosk serves one party after another on the same connection.
import ./bookings { Bookings }
import ./protocol { Lookup, Request }
import ./refusals { Refusal }
import ./replies
import ./visits { Visit }

pub type Dialogue { visit: Visit? = none }

pub fn Dialogue.new() -> Dialogue { Dialogue {} }

pub fn Dialogue.respond(edit self, day: Bookings, request: Request) -> Text fails Refusal {
  match request {
    :party(lookup) => @begin(day, lookup)
    :answer(question, answer) => {
      edit visit = @current_visit()
      visit.answer(question, answer)
      replies.answered(visit, question)
    }
    :weigh(bag) => {
      edit visit = @current_visit()
      visit.weigh(bag)
      replies.weighed(visit, bag)
    }
    :remove(label) => {
      edit visit = @current_visit()
      visit.remove(label)
      replies.removed(visit)
    }
    :quit => replies.goodbye
  }
}

fn Dialogue.current_visit(edit self) -> edit Visit fails Refusal {
  edit visit = @visit else fail Refusal.no_party
  visit
}

fn Dialogue.begin(edit self, day: Bookings, lookup: Lookup) -> Text {
  // Someone else is at the kiosk now, so the last visit ends even if their booking isn't found.
  @visit = none

  party = day.find(lookup.reference, lookup.surname) else fail Refusal.not_found
  @visit = Visit(party)
  replies.identified(@current_visit())
}
