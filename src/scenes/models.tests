// Runs generated requests on the server and on a plain model, and compares the replies.
import server/scenarios
import ../fields { int_field }
import ../main { with_server }
import ./kiosks {
  answer_safely, begin_and_quote, get_quote, live_tags, net_payment, not_found, not_saved, outline,
  reprint_of, send, status, weigh,
}
import ./sample_day { Joinable, riveras, tom }

with scenarios

type Color = red | blue

// ## One visit

table Reading | kg: Str {
  light       | "20.0"
  heavy       | "30.0"
  over_limit  | "30.1"
  refused     | "46.25"
}

type Step =
  | put(Color, Reading)
  | remove(Color)
  | answer(is_safe: Bool)
  | quote
  | accept(is_latest: Bool)

type Steps = List<Step> where it.size <= 12

// Tom has one included bag, and his second flight's limit is 30 kg.
test "a visit agrees with a plain list of the latest readings" (steps: Steps) {
  with_server(() => {
    begin_and_quote("a", tom, "red 20")
    var latest = Map.of_pairs([(Color.red, Reading.light)])
    var is_cleared = true, number = 1, stands = true

    for step in steps + [:quote, :accept(true)] {
      match step {
        :put(color, :refused) => {
          expect status("a", "BAG {color.name} {Reading.refused.kg} 70x45x28")
            == "ERR bad_arguments"
          if latest.has(color) { latest[color] = :refused }
          stands = false
        }
        :put(color, reading) => {
          weigh("a", "{color.name} {reading.kg}")
          latest[color] = reading
          stands = false
        }
        :remove(color) => {
          was_there = latest.swap_remove(color) is not none
          expect (status("a", "REMOVE {color.name}") == "OK removed") == was_there
          if was_there { stands = false }
        }
        :answer(is_safe) => {
          expect status("a", "ANSWER packed {if is_safe { "yes" } else { "no" }}") == "OK answered"
          is_cleared = is_safe
          stands = false
        }
        :quote => {
          stands = is_cleared
            and latest.size > 0
            and latest.all((_, reading) => reading is :light | :heavy)
          expect (status("a", "QUOTE") == "OK quote") == stands
          if stands { number += 1 }
        }
        :accept(is_latest) => {
          reply = send("a", "ACCEPT {if is_latest { number } else { number - 1 }}")
          if not (stands and is_latest) {
            expect reply.starts_with("ERR stale_quote ")
            continue
          }

          fee = 40 * (latest.size - 1) + 45 * latest.count((_, reading) => reading is :heavy)
          expect reply.lines().size == latest.size + 1 and reply.ends_with("OK accepted fee={fee}")
          expect latest.all((color, reading) => reply.contains("bag={color.name} kg={reading.kg} "))
          return
        }
      }
    }
  })
}

// ## Two kiosks that check in, amend and reprint

table Load | kg: Str {
  absent   | ""
  light    | "20"
  heavy    | "30"
}

type Kiosk = left | right

// What becomes of an ACCEPT. One that's `overtaken` arrives after the OUTCOME that asks about it.
type Delivery = no_receipt | heard | reply_lost | overtaken

// The kiosk accepts the quote that it has waiting, if any, and then gets one for this visit.
data Turn { kiosk: Kiosk, member: Joinable, joins: Bool, red: Load, blue: Load, delivery: Delivery }

type Turns = List<Turn> where it.size <= 8

data Piece { color: Color, load: Load }

data Record { members: Set<Joinable>, tags: List<(Int, Piece)>, fee: Int }

data Waiting {
  request: Text,
  delivery: Delivery,
  found: Record?,
  members: Set<Joinable>,
  pieces: List<Piece>,
  fee: Int,
}

type Model {
  records: List<Record> = [],
  waiting: Map<Kiosk, Waiting> = Map(),
  last_number: Int = 0,
  takings: Int = 0,  // Payments less refunds, going by the replies to ACCEPT that were heard.
  printed: Text = "",  // The reply to each ACCEPT that was saved.
  outcomes: Map<Text, Text> = Map(),  // What OUTCOME should say of each receipt.
  unheard: Set<Text> = Set(),  // The receipts that have to be settled by OUTCOME.
}

fn Model.record_of(self, member: Joinable) -> Record? {
  @records.first_where(record => record.members.has(member))
}

fn listed(word: Str, tags: [(Int, Piece)]) -> Text {
  tags.map(((number, piece)) => "{word} {number} {piece.color.name}, ").join("")
}

fn amounts(found: Record?, fee: Int) -> Text {
  paid = found?.fee else return "fee={fee}"
  "fee={fee} " + if fee > paid { "due={fee - paid} refund=0" } else { "due=0 refund={paid - fee}" }
}

fn Model.visit(edit self, turn: Turn) {
  kiosk = turn.kiosk.name
  found = @record_of(turn.member)
  expect status(kiosk, "AMEND {turn.member}")
    == if found is none { "ERR not_checked_in" } else { "OK amending" }
  if found is none { expect status(kiosk, "PARTY {turn.member}") == "OK party" }

  var members = found?.members else Set.of([turn.member])
  if turn.joins {
    other = if turn.member == tom { riveras } else { tom }
    is_free = @record_of(other) is none
    expect status(kiosk, "JOIN {other}") == if is_free { "OK party" } else { "ERR checked_in" }
    if is_free { members.add(other) }
  }

  var pieces = List<Piece>()
  for piece in [Piece { color: :red, load: turn.red }, Piece { color: :blue, load: turn.blue }] {
    _ = send(kiosk, "REMOVE {piece.color.name}")
    if piece.load is :absent { continue }
    weigh(kiosk, "{piece.color.name} {piece.load.kg}")
    pieces.push(piece)
  }

  if pieces.is_empty() and found is none { return }

  // Ana has two included bags, and Tom has one.
  extra = if pieces.size == 2 and not members.has(riveras) { 40 } else { 0 }
  fee = extra + 45 * pieces.count(piece => piece.load is :heavy)
  answer_safely(kiosk)
  request = get_quote(kiosk, amounts(found, fee))
  @waiting[turn.kiosk] = Waiting { request, delivery: turn.delivery, found, members, pieces, fee }
}

fn Model.accept(edit self, kiosk: Kiosk) {
  Waiting { request, delivery, found, members, pieces, fee } =
    @waiting.swap_remove(kiosk) else return
  receipt = if delivery is :no_receipt { "" } else { "r{@outcomes.size}" }
  if delivery is not :no_receipt { @outcomes[receipt] = not_saved }
  if delivery is :reply_lost | :overtaken { @unheard.add(receipt) }
  if delivery is :overtaken {
    expect send("a", "OUTCOME {receipt}") == not_saved
    expect status(kiosk.name, "{request} {receipt}") == "ERR receipt_used"
    return
  }

  reply = send(kiosk.name, "{request} {receipt}".trim_end())
  others = @records.filter(record => record != found)
  if found is some(record) and not @records.has(record) {
    expect reply.starts_with("ERR superseded ")
    return
  }

  if others.any(record => record.members.has_any(members)) {
    expect reply.starts_with("ERR checked_in ")
    return
  }

  earlier = found?.tags else []
  voided = earlier.filter(tag => not pieces.has(tag.1))
  kept = earlier.filter(tag => pieces.has(tag.1))
  var issued = List<(Int, Piece)>()
  for piece in pieces.filter(each => not kept.any(tag => tag.1 == each)) {
    @last_number += 1
    issued.push((@last_number, piece))
  }

  word = if found is none { "accepted" } else { "amended" }
  expect outline(reply)
    == listed("VOID", voided)
      + listed("KEEP", kept)
      + listed("TAG", issued)
      + "OK {word} {amounts(found, fee)}"

  @printed.add("{reply}\n")
  @records = others
  if not pieces.is_empty() { @records.push(Record { members, tags: kept + issued, fee }) }
  if delivery is not :no_receipt {
    @outcomes[receipt] = "OK saved {amounts(found, fee)}"
      + if found is none { " due={fee} refund=0" } else { "" }
  }

  if delivery is :reply_lost { return }
  @takings += if found is none {
    int_field(reply, "fee")
  } else {
    int_field(reply, "due") - int_field(reply, "refund")
  }
}

fn Model.compare(self) {
  expect @takings + @settled_by_outcome() == @records.sum(record => record.fee)
  for member in [riveras, tom] {
    reply = live_tags("a", member)
    if @record_of(member) is some(record) {
      expect reply == listed("TAG", record.tags) + "OK checked_in fee={record.fee}"
    } else {
      expect reply.ends_with("OK party")
    }

    @compare_reprints(member)
  }
}

// Asks about every receipt so far, at kiosks that may have a quote waiting. Returns the payments
// less the refunds for those whose reply wasn't heard.
fn Model.settled_by_outcome(self) -> Int {
  var total = 0
  for i, receipt in @outcomes.keys() {
    told = send(Kiosk.all[i % 2].name, "OUTCOME {receipt}")
    expect told == @outcomes.get(receipt)
    if @unheard.has(receipt) { total += net_payment(told) }
  }

  total
}

// Asks for every number so far and the next, at kiosks that may have a quote waiting.
fn Model.compare_reprints(self, member: Joinable) {
  live = @record_of(member)?.tags else []
  for number in 1..=@last_number + 1 {
    expect send(Kiosk.all[number % 2].name, "REPRINT {number} {member.surname}")
      == if live.any(tag => tag.0 == number) { reprint_of(@printed, number) } else { not_found }
  }
}

test "check-ins and amendments at two kiosks agree with the model, and the money adds up" (
  turns: Turns,
) {
  with_server(() => {
    var model = Model {}
    model.visit(Turn {
      kiosk: :left,
      member: tom,
      joins: false,
      red: :heavy,
      blue: :light,
      delivery: :no_receipt,
    })

    model.accept(:left)

    for turn in turns {
      model.accept(turn.kiosk)
      model.visit(turn)
      model.compare()
    }

    for kiosk in Kiosk.all { model.accept(kiosk) }
    model.compare()
  })
}
