// The text that kiosks are sent. A reply is any number of lines of detail, and then one that begins
// with OK or ERR. A line has at most one field that may contain spaces, and it comes last.
import ./bags { Bag }
import ./balances { Balance }
import ./flights { Flight }
import ./parties { Party }
import ./questions { Question }
import ./quotes { Assignment }
import ./receipts { Outcome }
import ./refusals { Refusal }
import ./repacking { Plan }
import ./tags { CheckIn, Collection, Tag }
import ./tariff { Allowance }
import ./visits { Offer, Visit }

pub const goodbye = "OK goodbye\n"

pub fn refused(reason: Refusal) -> Text { "ERR {reason.name} {reason.explanation}\n" }

pub fn identified(visit: Visit) -> Text {
  party_lines(visit.party) + ask_next(visit) + "OK party\n"
}

pub fn amending(visit: Visit, check_in: CheckIn) -> Text {
  var reply = party_lines(visit.party)
  for tag in check_in.tags {
    reply.add(checked_line(tag) + broken_limits(visit.party.route, tag.bag))
  }

  reply + ask_next(visit) + "OK amending paid={check_in.fee}\n"
}

fn checked_line(tag: Tag) -> Text {
  Bag { label, kind, weight, length, width, height } = tag.bag
  "CHECKED {label} tag={tag_number(tag)} kind={kind.name} kg={weight}"
    + " size={length}x{width}x{height}\n"
}

fn party_lines(party: Party) -> Text {
  var reply = ""
  for flight in party.route {
    reply.add("FLIGHT {flight.number} {flight.from}-{flight.to}")
    reply.add(" max_kg={flight.max_kg} max_cm={flight.max_cm}\n")
  }

  for index, traveler in party.travelers {
    reply.add("TRAVELER {index + 1} fare={traveler.fare.name} name={traveler.full_name()}\n")
  }

  reply
}

pub fn answered(visit: Visit, question: Question) -> Text {
  var reply = ""
  if not visit.cleared.has(question) { reply.add("ADVICE {question.name} {question.advice}\n") }
  reply + ask_next(visit) + "OK answered\n"
}

fn ask_next(visit: Visit) -> Text {
  question = visit.next_question() else return ""
  "ASK {question.name} {question.wording}\n"
}

pub fn weighed(visit: Visit, bag: Bag) -> Text {
  broken_limits(visit.party.route, bag) + "OK weighed bags={visit.bags.size}\n"
}

pub fn removed(visit: Visit) -> Text { "OK removed bags={visit.bags.size}\n" }

fn broken_limits(route: [Flight], bag: Bag) -> Text {
  var reply = ""
  for flight in route {
    prefix = "LIMIT {bag.label} flight={flight.number}"
    if not flight.allows_weight(bag) { reply.add("{prefix} max_kg={flight.max_kg}\n") }
    if not flight.allows_size(bag) { reply.add("{prefix} max_cm={flight.max_cm}\n") }
  }

  reply
}

pub fn misread(visit: Visit) -> Text {
  visit.misread.map(label => "REWEIGH {label}\n").join("") + refused(:misread)
}

pub fn over_limit(visit: Visit, plan: Plan?) -> Text {
  limits = visit.bags.map(bag => broken_limits(visit.party.route, bag)).join("")
  limits + suggestion(plan) + refused(:over_limit)
}

// `paid` is the saved fee, if the quote is for an amendment.
pub fn quoted(offer: Offer, plan: Plan?, paid: Int? = none) -> Text {
  // There's a line for each assignment, and the fee on the last line is the sum of their charges.
  spec lines = offer.quote.assignments()
  claim result
    == lines.map(assign_line).join("")
      + suggestion(plan)
      + "OK quote number={offer.number} fee={quotes.total_charges(lines)}"
      + "{quoted_balance(paid, offer.quote.fee)}\n"

  offer.quote.assignments().map(assign_line).join("")
    + suggestion(plan)
    + "OK quote number={offer.number} fee={offer.quote.fee}"
    + "{quoted_balance(paid, offer.quote.fee)}\n"
}

fn quoted_balance(paid: Int?, fee: Int) -> Text {
  claim match paid {
    some(amount) => result == " due={Balance(amount, fee).due} refund={Balance(amount, fee).refund}"
    none => result == ""
  }

  if paid is some(amount) { balance_fields(Balance(amount, fee)) } else { "" }
}

fn balance_fields(balance: Balance) -> Text { " due={balance.due} refund={balance.refund}" }

fn assign_line(line: Assignment) -> Text {
  claim result.ends_with(
    " extra={line.charges.extra} overweight={line.charges.overweight} oversize={line.charges.oversize}\n"
  )

  Assignment { bag, place, charges } = line
  "ASSIGN {bag.label} kg={bag.weight} traveler={place.traveler + 1}"
    + " allowance={allowance_name(place.allowance)} extra={charges.extra}"
    + " overweight={charges.overweight} oversize={charges.oversize}\n"
}

fn allowance_name(allowance: Allowance) -> Str {
  match allowance {
    :included(_) => "included"
    :extra(_) => "extra"
    :stroller => "stroller"
  }
}

fn suggestion(plan: Plan?) -> Text {
  Plan { shifts, fee } = plan else return ""
  lines = shifts.map(shift => "SHIFT kg={shift.weight} from={shift.from} to={shift.to}\n")
  lines.join("") + "REPACKED fee={fee}\n"
}

pub fn accepted(check_in: CheckIn) -> Text {
  tag_lines(check_in) + "OK accepted fee={check_in.fee}\n"
}

pub fn checked_in(check_in: CheckIn) -> Text {
  tag_lines(check_in) + "OK checked_in fee={check_in.fee}\n"
}

pub fn reprinted(check_in: CheckIn, tag: Tag) -> Text {
  tag_line(tag, check_in.route) + "OK reprinted\n"
}

pub fn amended(earlier: CheckIn, later: CheckIn) -> Text {
  // The kiosk is told to take or give back just the difference between the two fees.
  spec balance = Balance(earlier.fee, later.fee)
  claim result.ends_with("OK amended fee={later.fee} due={balance.due} refund={balance.refund}\n")

  voided = earlier.tags.filter(tag => not later.tags.has(tag))
  kept = later.tags.filter(tag => earlier.tags.has(tag))
  issued = later.tags.filter(tag => not earlier.tags.has(tag))
  voided.map(tag => "VOID {tag_number(tag)} bag={tag.bag.label}\n").join("")
    + kept.map(tag => "KEEP {tag_number(tag)} bag={tag.bag.label}\n").join("")
    + issued.map(tag => tag_line(tag, later.route)).join("")
    + "OK amended fee={later.fee}{balance_fields(Balance(earlier.fee, later.fee))}\n"
}

pub fn outcome(found: Outcome) -> Text {
  match found {
    :saved(fee, balance) => "OK saved fee={fee}{balance_fields(balance)}\n"
    :not_saved => "OK not_saved\n"
  }
}

fn tag_lines(check_in: CheckIn) -> Text {
  check_in.tags.map(tag => tag_line(tag, check_in.route)).join("")
}

fn tag_line(tag: Tag, route: [Flight]) -> Text {
  // The line has the collection points for this route and this kind of bag.
  claim result.ends_with(
    " collect={collect_field(tags.collections(route, tag.bag.kind))} name={tag.traveler_name}\n"
  )

  legs = route.map(flight => "{flight.number}:{flight.from}-{flight.to}")
  stops = tags.collections(route, tag.bag.kind)
  "TAG {tag_number(tag)} bag={tag.bag.label} kg={tag.bag.weight} route={legs.join(",")}"
    + " collect={collect_field(stops)} name={tag.traveler_name}\n"
}

// An amendment saves the flights as they are now, but a tag that it keeps is reprinted as issued.
pub proof fn kept_tag_reads_the_same(tag: Tag, earlier: CheckIn, quote: quotes.Quote) {
  require tags.still_fits(tag, earlier.route, quote)
  claim tag_line(tag, quote.party.route) == tag_line(tag, earlier.route)
}

fn tag_number(tag: Tag) -> Text { tag.number.zero_pad(tags.number_digits) }

fn collect_field(stops: [Collection]) -> Text { stops.map(collection_point).join(",") }

fn collection_point(stop: Collection) -> Text {
  point = "{stop.airport}:{stop.reason.name}"
  if stop.flight is some(number) { "{point}:{number}" } else { point }
}
