// What the scenes share: the requests that a kiosk sends, and ways to read the replies.
import server/scenarios { write_bytes }
import ../fields { int_field }
import ./sample_day { SampleBooking, riveras, tom }

// ## One request

// Sends a request from the named kiosk, whose connection stays open. Returns the reply, which is
// empty if there wasn't one.
pub fn send(kiosk: Str, request: Str) -> Text {
  write_bytes(kiosk, "{request}\n", 10s).bytes().utf8_lossy().trim_end()
}

// Like `send`, but returns the first two words of the last line, such as "ERR not_found".
pub fn status(kiosk: Str, request: Str) -> Text { status_of(send(kiosk, request)) }

// Weighs a bag of an ordinary size, given as its label and weight, or a stroller, given as its
// whole request.
pub fn weigh(kiosk: Str, bag: Str) {
  request = if bag.starts_with("STROLLER ") { Text(bag) } else { "BAG {bag} 70x45x28" }
  expect status(kiosk, request) == "OK weighed"
}

// Gets a quote, which has to end with any amounts that are given. Returns the request that would
// accept it.
pub fn get_quote(kiosk: Str, amounts: Str? = none) -> ignorable Text {
  reply = send(kiosk, "QUOTE")
  expect status_of(reply) == "OK quote"
  if amounts is some(ending) { expect reply.ends_with(" {ending}") }
  "ACCEPT {int_field(reply, "number")}"
}

// Outlines the reply to PARTY.
pub fn live_tags(kiosk: Str, booking: SampleBooking) -> Text {
  outline(send(kiosk, "PARTY {booking}"))
}

// ## The steps of a visit

pub fn answer_safely(kiosk: Str) {
  for answer in ["packed yes", "others no", "dangerous no"] {
    expect status(kiosk, "ANSWER {answer}") == "OK answered"
  }
}

// Begins a visit for these bookings together, gives the safe answers and weighs these bags.
pub fn begin(kiosk: Str, party: [SampleBooking], bags: [Str]) {
  expect status(kiosk, "PARTY {party[0]}") == "OK party"
  for booking in party[1..] { expect status(kiosk, "JOIN {booking}") == "OK party" }
  answer_safely(kiosk)
  for bag in bags { weigh(kiosk, bag) }
}

// Where most scenes start: a booking has a quote for one bag.
pub fn begin_and_quote(kiosk: Str, booking: SampleBooking, bag: Str) {
  begin(kiosk, [booking], [bag])
  get_quote(kiosk)
}

// A whole visit at kiosk "a", for this fee if one is given. Returns the reply that PARTY should
// then get.
pub fn check_in(party: [SampleBooking], bags: [Str], fee: Int? = none) -> ignorable Text {
  begin("a", party, bags)
  accepted = send("a", get_quote("a"))
  expect accepted.count("TAG ") == bags.size
  if fee is some(dollars) { expect accepted.ends_with("\nOK accepted fee={dollars}") }
  accepted.replace("OK accepted", "OK checked_in")
}

// Begins an amendment, gives the safe answers and weighs these bags.
pub fn amend(kiosk: Str, booking: SampleBooking, bags: [Str]) {
  expect status(kiosk, "AMEND {booking}") == "OK amending"
  answer_safely(kiosk)
  for bag in bags { weigh(kiosk, bag) }
}

// Begins amending Tom's check-in, with the Riveras joining it.
pub fn amend_and_join(kiosk: Str) {
  expect status(kiosk, "AMEND {tom}") == "OK amending"
  expect status(kiosk, "JOIN {riveras}") == "OK party"
  answer_safely(kiosk)
}

// Accepts an amendment for these amounts, and outlines what became of the tags.
pub fn accept_amendment(kiosk: Str, amounts: Str) -> Text {
  reply = send(kiosk, get_quote(kiosk, amounts))
  last_line = "\nOK amended {amounts}"
  expect reply.ends_with(last_line)
  outline(reply.trim_suffix(last_line))
}

// ## Replies

pub const not_found = "ERR not_found No booking has that reference and surname."

pub const not_saved = "OK not_saved"

pub const flights_changed =
  "ERR flights_changed The flights have changed since check-in. Please see an agent."

pub const toms_tag = "TAG 0000000001 bag=red kg=25.0 route=KA410:MAN-ORD,KA88:ORD-ASE"
  + " collect=ORD:customs,ASE:destination name=Tom de Groot"

fn status_of(reply: Str) -> Text {
  words = (reply.lines().last() else "").words().list()
  words.first_items(2).join(" ")
}

// Shortens each line about a tag, as in "KEEP 1 a", and joins the lines with commas.
pub fn outline(reply: Str) -> Text {
  lines = reply.lines().map(line => {
    if line.words().list() is [word, number, label, ..] and number.to_int() is some(short) {
      "{word} {short} {label.trim_prefix("bag=")}"
    } else {
      Text(line)
    }
  })

  lines.join(", ")
}

// What REPRINT should give for one of the tags in an earlier reply.
pub fn reprint_of(reply: Str, number: Int) -> Text {
  line = reply.lines().first_where(each => each.starts_with("TAG {number.zero_pad(10)} "))
    else panic("no such tag")
  "{line}\nOK reprinted"
}

// What a kiosk takes from the party, less what it gives back, when OUTCOME says this.
pub fn net_payment(told: Str) -> Int {
  if told == not_saved { 0 } else { int_field(told, "due") - int_field(told, "refund") }
}
