// What the scenes share: the requests that a kiosk sends, and ways to read the replies.
import server/scenarios { write_bytes }
import ../fields { int_field }
import ./sample_day { riveras, tom }

// ## One request

// Sends a request from the named kiosk, whose connection stays open. Returns the reply, which is
// empty if there wasn't one.
pub fn send(kiosk: Str, request: Str) -> Text {
  write_bytes(kiosk, "{request}\n", 10s).bytes().utf8_lossy().trim_end()
}

// Returns the first two words of the reply's last line, such as "ERR not_found".
pub fn status(kiosk: Str, request: Str) -> Text {
  reply = send(kiosk, request)
  words = (reply.lines().last() else "").words().list()
  words.first_items(2).join(" ")
}

// Weighs a bag of an ordinary size, given as its label and weight.
pub fn weigh(kiosk: Str, bag: Str) { expect status(kiosk, "BAG {bag} 70x45x28") == "OK weighed" }

// Gets a quote that ends with these amounts, and returns the request that would accept it.
pub fn quote_at(kiosk: Str, amounts: Str) -> Text {
  reply = send(kiosk, "QUOTE")
  expect reply.ends_with(" {amounts}")
  "ACCEPT {(reply.cut_text("OK quote number=").1 else panic("it's a quote")).cut(' ').0}"
}

pub fn live_tags(kiosk: Str, booking: Str) -> Text { outline(send(kiosk, "PARTY {booking}")) }

// ## The steps of a visit

pub fn answer_safely(kiosk: Str) {
  for answer in ["packed yes", "others no", "dangerous no"] {
    expect status(kiosk, "ANSWER {answer}") == "OK answered"
  }
}

// Identifies a party, and gives the safe answer to each question.
pub fn begin(kiosk: Str, booking: Str) {
  expect status(kiosk, "PARTY {booking}") == "OK party"
  answer_safely(kiosk)
}

// Gets as far as quote 1, for one bag.
pub fn get_quote(kiosk: Str, booking: Str, bag: Str) {
  begin(kiosk, booking)
  weigh(kiosk, bag)
  expect status(kiosk, "QUOTE") == "OK quote"
}

// Checks the bookings in together at kiosk "a". Returns the reply that PARTY should then get, or
// none if they get no quote.
pub fn check_in(party: [Text], readings: [Str]) -> Text? {
  expect status("a", "PARTY {party[0]}") == "OK party"
  for booking in party[1..] { expect status("a", "JOIN {booking}") == "OK party" }
  answer_safely("a")
  for reading in readings { expect status("a", reading) == "OK weighed" }

  quote = send("a", "QUOTE")
  number = (try quote.cut_text("OK quote number=").1).cut(' ').0
  accepted = send("a", "ACCEPT {number}")
  expect accepted.count("TAG ") == readings.size
  accepted.replace("OK accepted", "OK checked_in")
}

// Checks in bags of an ordinary size, each given as its label and weight, for this fee.
pub fn pay(party: [Text], bags: [Str], fee: Int) {
  readings = bags.map(bag => "BAG {bag} 70x45x28")
  issued = check_in(party, readings.map(reading => reading[..])) else panic("they can all fly")
  expect issued.ends_with(" fee={fee}")
}

// Begins an amendment, gives the safe answers and weighs these bags.
pub fn amend(kiosk: Str, booking: Str, bags: [Str]) {
  expect status(kiosk, "AMEND {booking}") == "OK amending"
  answer_safely(kiosk)
  for bag in bags { weigh(kiosk, bag) }
}

// Begins amending Tom's check-in, with the Riveras joining it.
pub fn amend_and_join(kiosk: Str) {
  expect status(kiosk, "AMEND {tom}") == "OK amending"
  expect status(kiosk, "JOIN {riveras}") == "OK party"
  answer_safely(kiosk)
}

// Accepts an amendment for these amounts, and outlines what became of the tags.
pub fn accept_amendment(kiosk: Str, amounts: Str) -> Text {
  reply = send(kiosk, quote_at(kiosk, amounts))
  last_line = "\nOK amended {amounts}"
  expect reply.ends_with(last_line)
  outline(reply.trim_suffix(last_line))
}

// ## Replies

pub const not_found = "ERR not_found No booking has that reference and surname."

pub const not_saved = "OK not_saved"

pub const flights_changed =
  "ERR flights_changed The flights have changed since check-in. Please see an agent."

pub const toms_tag = "TAG 0000000001 bag=red kg=25.0 route=KA410:MAN-ORD,KA88:ORD-ASE"
  + " collect=ORD:customs,ASE:destination name=Tom de Groot"

// Shortens each line about a tag, as in "KEEP 1 a", and joins the lines with commas.
pub fn outline(reply: Str) -> Text {
  lines = reply.lines().map(line => {
    if line.words().list() is [word, number, label, ..] and number.to_int() is some(short) {
      "{word} {short} {label.trim_prefix("bag=")}"
    } else {
      Text(line)
    }
  })

  lines.join(", ")
}

// What REPRINT should give for one of the tags in an earlier reply.
pub fn reprint_of(reply: Str, number: Int) -> Text {
  line = reply.lines().first_where(each => each.starts_with("TAG {number.zero_pad(10)} "))
    else panic("no such tag")
  "{line}\nOK reprinted"
}

// What a kiosk takes from the party, less what it gives back, when OUTCOME says this.
pub fn net_payment(told: Str) -> Int {
  if told == not_saved { 0 } else { int_field(told, "due") - int_field(told, "refund") }
}
