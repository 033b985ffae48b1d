// These tests run the real main on a simulated network, disk and clock.
import tasks
import server/scenarios {
  checkpoint, close, kill, power_loss, send_sigterm, set_disk_fault, start, wait, write_bytes,
}
import ./fields { int_field }
import ./samples { bookings_json }
import ./scenes/kiosks {
  amend, answer_safely, begin, begin_and_quote, check_in, get_quote, live_tags, net_payment,
  not_found, not_saved, outline, reprint_of, send, status, weigh,
}
import ./scenes/sample_day { Joinable, restart_with, riveras, tom, zoe }

with scenarios

pub fn with_server(scenario: fn()) {
  scenarios.run(
    main,
    settings: ["--listen", "127.0.0.1:8090", "--bookings", "bookings.json"],
    files: [("bookings.json", bookings_json)],
    scenario,
  )
}

// ## Connections

test "a line that isn't a command closes the connection, and the lines after it aren't run" {
  with_server(() => {
    reply = write_bytes("stranger", "HELLO\nPARTY {riveras}\n", 1s)
    expect reply.bytes() == "ERR unknown_command That isn't a command.\n"
    expect reply.is_closed()
  })
}

test "QUIT and an overlong line each close the connection" {
  with_server(() => {
    quit = write_bytes("a", "QUIT\r\n", 1s)
    expect quit.bytes() == "OK goodbye\n" and quit.is_closed()

    long = write_bytes("b", "PARTY {riveras.reference} {"x".repeat(600)}\n", 1s)
    expect long.bytes().starts_with("ERR line_too_long") and long.is_closed()
  })
}

test "a kiosk may be silent for a quarter of an hour" {
  with_server(() => {
    expect status("a", "PARTY {riveras}") == "OK party"
    wait(14m, jumps: 10)
    expect status("a", "PARTY {riveras}") == "OK party"
    wait(16m, jumps: 10)
    expect write_bytes("a", "", 1s).bytes().starts_with("ERR timed_out")
  })
}

test "a shutdown doesn't wait for an idle kiosk" {
  with_server(() => {
    expect status("a", "PARTY {riveras}") == "OK party"
    since = checkpoint()
    send_sigterm()
    expect since.exit_codes() == [0]
    expect checkpoint().at - since.at < 1000
  })
}

// ## Whole visits

type Color = red | blue

table Reading | kg: Str {
  light       | "20.0"
  heavy       | "30.0"
  over_limit  | "30.1"
  refused     | "46.25"
}

type Step =
  | put(Color, Reading)
  | remove(Color)
  | answer(is_safe: Bool)
  | quote
  | accept(is_latest: Bool)

type Steps = List<Step> where it.size <= 12

// Tom has one included bag, and his second flight's limit is 30 kg.
test "a visit agrees with a plain list of the latest readings" (steps: Steps) {
  with_server(() => {
    begin_and_quote("a", tom, "red 20")
    var latest = Map.of_pairs([(Color.red, Reading.light)])
    var is_cleared = true, number = 1, stands = true

    for step in steps + [:quote, :accept(true)] {
      match step {
        :put(color, :refused) => {
          expect status("a", "BAG {color.name} {Reading.refused.kg} 70x45x28")
            == "ERR bad_arguments"
          if latest.has(color) { latest[color] = :refused }
          stands = false
        }
        :put(color, reading) => {
          weigh("a", "{color.name} {reading.kg}")
          latest[color] = reading
          stands = false
        }
        :remove(color) => {
          was_there = latest.swap_remove(color) is not none
          expect (status("a", "REMOVE {color.name}") == "OK removed") == was_there
          if was_there { stands = false }
        }
        :answer(is_safe) => {
          expect status("a", "ANSWER packed {if is_safe { "yes" } else { "no" }}") == "OK answered"
          is_cleared = is_safe
          stands = false
        }
        :quote => {
          stands = is_cleared
            and latest.size > 0
            and latest.all((_, reading) => reading is :light | :heavy)
          expect (status("a", "QUOTE") == "OK quote") == stands
          if stands { number += 1 }
        }
        :accept(is_latest) => {
          reply = send("a", "ACCEPT {if is_latest { number } else { number - 1 }}")
          if not (stands and is_latest) {
            expect reply.starts_with("ERR stale_quote ")
            continue
          }

          fee = 40 * (latest.size - 1) + 45 * latest.count((_, reading) => reading is :heavy)
          expect reply.lines().size == latest.size + 1 and reply.ends_with("OK accepted fee={fee}")
          expect latest.all((color, reading) => reply.contains("bag={color.name} kg={reading.kg} "))
          return
        }
      }
    }
  })
}

// ## Settling by a receipt

// Sends a request, and drops the connection without waiting for the reply.
fn send_and_hang_up(kiosk: Str, request: Str) {
  _ = write_bytes(kiosk, "{request}\n", 0s)
  close(kiosk)
}

// Returns what OUTCOME and PARTY say of Tom's ACCEPT with the receipt r1, which a kiosk asks as
// soon as it has hung up. They have to say the same later, and after a restart.
fn ask_after_hanging_up(accept: Str) -> (Text, Text) {
  ask = "OUTCOME r1"
  set_disk_fault(each(:ok, :slow(2s)), optional: true)
  (_, told) = simulate(only: [], () => {
    tasks.all(() => send_and_hang_up("a", "{accept} r1"), () => send("b", ask))
  })

  shown = live_tags("b", tom)
  wait(10s)
  expect send("b", ask) == told and live_tags("b", tom) == shown

  kill()
  set_disk_fault(:ok)  // Starting takes several syncs, and a scene only waits 10 seconds for it.
  start([])
  expect send("c", ask) == told and live_tags("c", tom) == shown
  (told, shown)
}

test "an amendment whose reply is lost is charged for exactly if it's saved" {
  with_server(() => {
    check_in([tom], ["a 20"], fee: 0)
    amend("a", tom, ["b 15"])
    answers = ask_after_hanging_up(get_quote("a", "fee=40 due=40 refund=0"))
    expect answers == ("OK saved fee=40 due=40 refund=0", "TAG 1 a, TAG 2 b, OK checked_in fee=40")
      or answers == (not_saved, "TAG 1 a, OK checked_in fee=0")
  })
}

test "a first check-in whose reply is lost is charged for exactly if it's saved" {
  with_server(() => {
    begin_and_quote("a", tom, "a 25")
    (told, shown) = ask_after_hanging_up("ACCEPT 1")
    expect (told == "OK saved fee=45 due=45 refund=0" and shown == "TAG 1 a, OK checked_in fee=45")
      or (told == not_saved and shown.ends_with("OK party"))
  })
}

test "of two kiosks that remove the same bag, only the one that saved it gives the refund" {
  with_server(() => {
    check_in([tom], ["a 20", "b 15"], fee: 40)
    for kiosk in ["left", "right"] {
      amend(kiosk, tom, [])
      expect status(kiosk, "REMOVE b") == "OK removed"
      expect get_quote(kiosk, "fee=0 due=0 refund=40") == "ACCEPT 1"
    }

    expect send("left", "ACCEPT 1 r1").ends_with("\nOK amended fee=0 due=0 refund=40")
    expect status("right", "ACCEPT 1 r2") == "ERR superseded"
    expect send("right", "OUTCOME r1") == "OK saved fee=0 due=0 refund=40"
    expect send("right", "OUTCOME r2") == not_saved
  })
}

test "a cancellation that meets a failing disk is refunded exactly if it's saved" {
  with_server(() => {
    check_in([tom], ["a 25"], fee: 45)
    amend("a", tom, [])
    expect status("a", "REMOVE a") == "OK removed"
    accept = get_quote("a", "refund=45")
    set_disk_fault(:error)
    expect status("a", "{accept} r1") == "ERR down"
    expect status("a", "OUTCOME r1") == "ERR down"

    if each(true, false) { kill() } else { power_loss() }
    set_disk_fault(:ok)
    start([])
    told = send("b", "OUTCOME r1")
    shown = live_tags("b", tom)
    expect (told == "OK saved fee=0 due=0 refund=45" and shown.ends_with("OK party"))
      or (told == not_saved and shown == "TAG 1 a, OK checked_in fee=45")
  })
}

test "each receipt keeps its own amounts through later amendments, and on another day" {
  outcomes = [
    "OK saved fee=45 due=45 refund=0",
    "OK saved fee=85 due=40 refund=0",
    "OK saved fee=45 due=0 refund=40",
    "OK saved fee=0 due=0 refund=45",
  ]
  with_server(() => {
    begin_and_quote("a", tom, "a 25")
    expect status("a", "ACCEPT 1 r1") == "OK accepted"
    for i, request in ["BAG b 15 70x45x28", "REMOVE b", "REMOVE a"] {
      amend("a", tom, [])
      expect send("a", request).starts_with("OK ")
      expect status("a", "QUOTE") == "OK quote"
      expect status("a", "ACCEPT {i + 2} r{i + 2}") == "OK amended"
    }

    for i, outcome in outcomes { expect send("a", "OUTCOME r{i + 1}") == outcome }
    restart_with(file => { file.date.day = 2 })
    for i, outcome in outcomes { expect send("a", "OUTCOME r{i + 1}") == outcome }
  })
}

test "a used or malformed receipt leaves the quote standing, and a used one stays used" {
  with_server(() => {
    begin_and_quote("a", tom, "a 25")
    expect send("a", "OUTCOME r1") == not_saved
    expect status("a", "ACCEPT 1 r1") == "ERR receipt_used"
    expect status("a", "OUTCOME") == "ERR bad_arguments"
    for malformed in ["R2", "r".repeat(41), "r_2", "é", "r2 r3"] {
      for command in ["OUTCOME", "ACCEPT 1"] {
        expect status("a", "{command} {malformed}") == "ERR bad_arguments"
      }
    }

    for receipt in ["r1", "r2"] {
      expect status("a", "ACCEPT 99 {receipt}") == "ERR stale_quote"
    }

    expect outline(send("a", "ACCEPT 1 r2")) == "TAG 1 a, OK accepted fee=45"

    restart_with(_ => {})
    begin_and_quote("a", zoe, "z 20")
    for used in ["r1", "r2"] { expect status("a", "ACCEPT 1 {used}") == "ERR receipt_used" }
    expect outline(send("a", "ACCEPT 1")) == "TAG 2 z, OK accepted fee=0"
  })
}

test "a receipt is 1 to 40 letters, digits and hyphens" {
  receipt = each("-", "0", "az09-".repeat(8))
  with_server(() => {
    begin_and_quote("a", tom, "a 25")
    expect status("a", "ACCEPT 1 {receipt}") == "OK accepted"
    expect send("a", "OUTCOME {receipt}") == "OK saved fee=45 due=45 refund=0"
  })
}

test "receipt_used comes before checked_in and superseded, which don't use a receipt up" {
  with_server(() => {
    for kiosk in ["a", "b"] { begin_and_quote(kiosk, tom, "a 25") }
    expect status("a", "ACCEPT 1 r1") == "OK accepted"
    expect status("b", "ACCEPT 1 r1") == "ERR receipt_used"
    expect status("b", "ACCEPT 1 r2") == "ERR checked_in"

    for kiosk in ["a", "b"] {
      amend(kiosk, tom, ["a 20"])
      expect get_quote(kiosk, "refund=45") == "ACCEPT 2"
    }

    expect status("a", "ACCEPT 2 r2") == "OK amended"
    expect status("b", "ACCEPT 2 r2") == "ERR receipt_used"
    expect status("b", "ACCEPT 2 r3") == "ERR superseded"

    // An amendment that changes nothing is still a save.
    amend("b", tom, [])
    expect status("b", "{get_quote("b", "refund=0")} r3") == "OK amended"
    expect send("b", "OUTCOME r3") == "OK saved fee=0 due=0 refund=0"
  })
}

test "when kiosks accept with the same receipt at once, only one is saved" {
  with_server(() => {
    check_in([tom], ["a 25"], fee: 45)
    amend("kiosk-0", tom, ["a 20"])
    expect get_quote("kiosk-0", "refund=45") == "ACCEPT 1"
    begin_and_quote("kiosk-1", riveras, "a 25")

    replies = simulate(only: [], () => tasks.map_index(2, i => status("kiosk-{i}", "ACCEPT 1 r1")))
    told = send("a", "OUTCOME r1")
    if replies == ["OK amended", "ERR receipt_used"] {
      expect told == "OK saved fee=0 due=0 refund=45"
      expect status("a", "PARTY {riveras}") == "OK party"
    } else {
      expect replies == ["ERR receipt_used", "OK accepted"]
      expect told == "OK saved fee=45 due=45 refund=0"
      expect live_tags("a", tom) == "TAG 1 a, OK checked_in fee=45"
    }
  })
}

test "while the disk fails, a receipt that's used up keeps its outcome and is still refused" {
  with_server(() => {
    begin_and_quote("a", tom, "a 25")
    expect status("a", "ACCEPT 1 r1") == "OK accepted"
    expect send("a", "OUTCOME r2") == not_saved
    begin_and_quote("b", zoe, "z 20")

    set_disk_fault(each(:error, :full))
    expect status("b", "ACCEPT 1 r3") == "ERR down"
    expect status("b", "OUTCOME r3") == "ERR down"
    expect send("b", "OUTCOME r1") == "OK saved fee=45 due=45 refund=0"
    expect send("b", "OUTCOME r2") == not_saved
    for used in ["r1", "r2"] { expect status("b", "ACCEPT 1 {used}") == "ERR receipt_used" }

    // ERR down hasn't used the receipt up.
    set_disk_fault(:ok)
    wait(5s)
    expect status("b", "ACCEPT 1 r3") == "OK accepted"
    expect send("b", "OUTCOME r3") == "OK saved fee=0 due=0 refund=0"
  })
}

// Two kiosks accept for Tom while two others ask about their receipts. This runs many times, with
// those in each order, and a crash, a power loss or a disk fault at each step of the saves.
test "whatever fails, an outcome never changes, and settling by it pays just the saved fee" {
  (paid, requests) =
    each((0, ["BAG a 25 70x45x28", "BAG a 25 70x45x28"]), (45, ["BAG b 15 70x45x28", "REMOVE a"]))
  with_server(() => {
    if paid > 0 { check_in([tom], ["a 25"], fee: paid) }
    for i, request in requests {
      if paid > 0 { amend("kiosk-{i}", tom, []) } else { begin("kiosk-{i}", [tom], []) }
      expect send("kiosk-{i}", request).starts_with("OK ")
      expect status("kiosk-{i}", "QUOTE") == "OK quote"
    }

    replies = simulate(() => tasks.map_index(4, i => {
      send("kiosk-{i}", if i < 2 { "ACCEPT 1 r{i}" } else { "OUTCOME r{i - 2}" })
    }))

    told = [0, 1].map(i => send("b", "OUTCOME r{i}"))
    power_loss()
    start([])
    for i, outcome in told {
      expect outcome == not_saved or outcome.starts_with("OK saved ")
      expect send("c", "OUTCOME r{i}") == outcome
      if replies[i + 2].starts_with("OK ") { expect replies[i + 2] == outcome }
      if replies[i].contains("OK ") { expect outcome != not_saved }
    }

    shown = send("c", "PARTY {tom}")
    fee = if shown.ends_with("OK party") { 0 } else { int_field(shown, "fee") }
    expect paid + told.sum(outcome => net_payment(outcome)) == fee
  })
}

// ## A model of two kiosks that check in, amend and reprint

table Load | kg: Str {
  absent   | ""
  light    | "20"
  heavy    | "30"
}

type Kiosk = left | right

// What becomes of an ACCEPT. One that's `overtaken` arrives after the OUTCOME that asks about it.
type Delivery = no_receipt | heard | reply_lost | overtaken

// The kiosk accepts the quote that it has waiting, if any, and then gets one for this visit.
data Turn { kiosk: Kiosk, member: Joinable, joins: Bool, red: Load, blue: Load, delivery: Delivery }
type Turns = List<Turn> where it.size <= 8

data Piece { color: Color, load: Load }
data Record { members: Set<Joinable>, tags: List<(Int, Piece)>, fee: Int }

data Waiting {
  request: Text,
  delivery: Delivery,
  found: Record?,
  members: Set<Joinable>,
  pieces: List<Piece>,
  fee: Int,
}

type Model {
  records: List<Record> = [],
  waiting: Map<Kiosk, Waiting> = Map(),
  last_number: Int = 0,
  takings: Int = 0,  // Payments less refunds, going by the replies to ACCEPT that were heard.
  printed: Text = "",  // The reply to each ACCEPT that was saved.
  outcomes: Map<Text, Text> = Map(),  // What OUTCOME should say of each receipt.
  unheard: Set<Text> = Set(),  // The receipts that have to be settled by OUTCOME.
}

fn Model.record_of(self, member: Joinable) -> Record? {
  @records.first_where(record => record.members.has(member))
}

fn listed(word: Str, tags: [(Int, Piece)]) -> Text {
  tags.map(((number, piece)) => "{word} {number} {piece.color.name}, ").join("")
}

fn amounts(found: Record?, fee: Int) -> Text {
  paid = found?.fee else return "fee={fee}"
  "fee={fee} " + if fee > paid { "due={fee - paid} refund=0" } else { "due=0 refund={paid - fee}" }
}

fn Model.visit(edit self, turn: Turn) {
  kiosk = turn.kiosk.name
  found = @record_of(turn.member)
  expect status(kiosk, "AMEND {turn.member}")
    == if found is none { "ERR not_checked_in" } else { "OK amending" }
  if found is none { expect status(kiosk, "PARTY {turn.member}") == "OK party" }

  var members = found?.members else Set.of([turn.member])
  if turn.joins {
    other = if turn.member == tom { riveras } else { tom }
    is_free = @record_of(other) is none
    expect status(kiosk, "JOIN {other}") == if is_free { "OK party" } else { "ERR checked_in" }
    if is_free { members.add(other) }
  }

  var pieces = List<Piece>()
  for piece in [Piece { color: :red, load: turn.red }, Piece { color: :blue, load: turn.blue }] {
    _ = send(kiosk, "REMOVE {piece.color.name}")
    if piece.load is :absent { continue }
    weigh(kiosk, "{piece.color.name} {piece.load.kg}")
    pieces.push(piece)
  }

  if pieces.is_empty() and found is none { return }

  // Ana has two included bags, and Tom has one.
  extra = if pieces.size == 2 and not members.has(riveras) { 40 } else { 0 }
  fee = extra + 45 * pieces.count(piece => piece.load is :heavy)
  answer_safely(kiosk)
  request = get_quote(kiosk, amounts(found, fee))
  @waiting[turn.kiosk] = Waiting { request, delivery: turn.delivery, found, members, pieces, fee }
}

fn Model.accept(edit self, kiosk: Kiosk) {
  Waiting { request, delivery, found, members, pieces, fee } =
    @waiting.swap_remove(kiosk) else return
  receipt = if delivery is :no_receipt { "" } else { "r{@outcomes.size}" }
  if delivery is not :no_receipt { @outcomes[receipt] = not_saved }
  if delivery is :reply_lost | :overtaken { @unheard.add(receipt) }
  if delivery is :overtaken {
    expect send("a", "OUTCOME {receipt}") == not_saved
    expect status(kiosk.name, "{request} {receipt}") == "ERR receipt_used"
    return
  }

  reply = send(kiosk.name, "{request} {receipt}".trim_end())
  others = @records.filter(record => record != found)
  if found is some(record) and not @records.has(record) {
    expect reply.starts_with("ERR superseded ")
    return
  }

  if others.any(record => record.members.has_any(members)) {
    expect reply.starts_with("ERR checked_in ")
    return
  }

  earlier = found?.tags else []
  voided = earlier.filter(tag => not pieces.has(tag.1))
  kept = earlier.filter(tag => pieces.has(tag.1))
  var issued = List<(Int, Piece)>()
  for piece in pieces.filter(each => not kept.any(tag => tag.1 == each)) {
    @last_number += 1
    issued.push((@last_number, piece))
  }

  word = if found is none { "accepted" } else { "amended" }
  expect outline(reply)
    == listed("VOID", voided)
      + listed("KEEP", kept)
      + listed("TAG", issued)
      + "OK {word} {amounts(found, fee)}"

  @printed.add("{reply}\n")
  @records = others
  if not pieces.is_empty() { @records.push(Record { members, tags: kept + issued, fee }) }
  if delivery is not :no_receipt {
    @outcomes[receipt] = "OK saved {amounts(found, fee)}"
      + if found is none { " due={fee} refund=0" } else { "" }
  }

  if delivery is :reply_lost { return }
  @takings += if found is none {
    int_field(reply, "fee")
  } else {
    int_field(reply, "due") - int_field(reply, "refund")
  }
}

test "check-ins and amendments at two kiosks agree with the model, and the money adds up" (
  turns: Turns,
) {
  with_server(() => {
    var model = Model {}
    model.visit(Turn {
      kiosk: :left,
      member: tom,
      joins: false,
      red: :heavy,
      blue: :light,
      delivery: :no_receipt,
    })

    model.accept(:left)

    for turn in turns {
      model.accept(turn.kiosk)
      model.visit(turn)
      model.compare()
    }

    for kiosk in Kiosk.all { model.accept(kiosk) }
    model.compare()
  })
}

fn Model.compare(self) {
  expect @takings + @settled_by_outcome() == @records.sum(record => record.fee)
  for member in [riveras, tom] {
    reply = live_tags("a", member)
    if @record_of(member) is some(record) {
      expect reply == listed("TAG", record.tags) + "OK checked_in fee={record.fee}"
    } else {
      expect reply.ends_with("OK party")
    }

    @compare_reprints(member)
  }
}

// Asks about every receipt so far, at kiosks that may have a quote waiting. Returns the payments
// less the refunds for those whose reply wasn't heard.
fn Model.settled_by_outcome(self) -> Int {
  var total = 0
  for i, receipt in @outcomes.keys() {
    told = send(Kiosk.all[i % 2].name, "OUTCOME {receipt}")
    expect told == @outcomes.get(receipt)
    if @unheard.has(receipt) { total += net_payment(told) }
  }

  total
}

// Asks for every number so far and the next, at kiosks that may have a quote waiting.
fn Model.compare_reprints(self, member: Joinable) {
  live = @record_of(member)?.tags else []
  for number in 1..=@last_number + 1 {
    expect send(Kiosk.all[number % 2].name, "REPRINT {number} {member.surname}")
      == if live.any(tag => tag.0 == number) { reprint_of(@printed, number) } else { not_found }
  }
}
