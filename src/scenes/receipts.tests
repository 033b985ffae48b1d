// Receipts, and settling by them after a lost reply.
import tasks
import server/scenarios { close, kill, power_loss, set_disk_fault, start, wait, write_bytes }
import ../fields { int_field }
import ../main { with_server }
import ./kiosks {
  amend, begin, begin_and_quote, check_in, get_quote, live_tags, net_payment, not_saved, outline,
  send, status,
}
import ./sample_day { restart_with, riveras, tom, zoe }

with scenarios

// ## Using a receipt

test "a receipt is 1 to 40 letters, digits and hyphens" {
  receipt = each("-", "0", "az09-".repeat(8))
  with_server(() => {
    begin_and_quote("a", tom, "a 25")
    expect status("a", "ACCEPT 1 {receipt}") == "OK accepted"
    expect send("a", "OUTCOME {receipt}") == "OK saved fee=45 due=45 refund=0"
  })
}

test "a used or malformed receipt leaves the quote standing, and a used one stays used" {
  with_server(() => {
    begin_and_quote("a", tom, "a 25")
    expect send("a", "OUTCOME r1") == not_saved
    expect status("a", "ACCEPT 1 r1") == "ERR receipt_used"
    expect status("a", "OUTCOME") == "ERR bad_arguments"
    for malformed in ["R2", "r".repeat(41), "r_2", "é", "r2 r3"] {
      for command in ["OUTCOME", "ACCEPT 1"] {
        expect status("a", "{command} {malformed}") == "ERR bad_arguments"
      }
    }

    for receipt in ["r1", "r2"] {
      expect status("a", "ACCEPT 99 {receipt}") == "ERR stale_quote"
    }

    expect outline(send("a", "ACCEPT 1 r2")) == "TAG 1 a, OK accepted fee=45"

    restart_with(_ => {})
    begin_and_quote("a", zoe, "z 20")
    for used in ["r1", "r2"] { expect status("a", "ACCEPT 1 {used}") == "ERR receipt_used" }
    expect outline(send("a", "ACCEPT 1")) == "TAG 2 z, OK accepted fee=0"
  })
}

test "receipt_used comes before checked_in and superseded, which don't use a receipt up" {
  with_server(() => {
    for kiosk in ["a", "b"] { begin_and_quote(kiosk, tom, "a 25") }
    expect status("a", "ACCEPT 1 r1") == "OK accepted"
    expect status("b", "ACCEPT 1 r1") == "ERR receipt_used"
    expect status("b", "ACCEPT 1 r2") == "ERR checked_in"

    for kiosk in ["a", "b"] {
      amend(kiosk, tom, ["a 20"])
      expect get_quote(kiosk, "refund=45") == "ACCEPT 2"
    }

    expect status("a", "ACCEPT 2 r2") == "OK amended"
    expect status("b", "ACCEPT 2 r2") == "ERR receipt_used"
    expect status("b", "ACCEPT 2 r3") == "ERR superseded"

    // An amendment that changes nothing is still a save.
    amend("b", tom, [])
    expect status("b", "{get_quote("b", "refund=0")} r3") == "OK amended"
    expect send("b", "OUTCOME r3") == "OK saved fee=0 due=0 refund=0"
  })
}

test "each receipt keeps its own amounts through later amendments, and on another day" {
  outcomes = [
    "OK saved fee=45 due=45 refund=0",
    "OK saved fee=85 due=40 refund=0",
    "OK saved fee=45 due=0 refund=40",
    "OK saved fee=0 due=0 refund=45",
  ]
  with_server(() => {
    begin_and_quote("a", tom, "a 25")
    expect status("a", "ACCEPT 1 r1") == "OK accepted"
    for i, request in ["BAG b 15 70x45x28", "REMOVE b", "REMOVE a"] {
      amend("a", tom, [])
      expect send("a", request).starts_with("OK ")
      expect status("a", "QUOTE") == "OK quote"
      expect status("a", "ACCEPT {i + 2} r{i + 2}") == "OK amended"
    }

    for i, outcome in outcomes { expect send("a", "OUTCOME r{i + 1}") == outcome }
    restart_with(file => { file.date.day = 2 })
    for i, outcome in outcomes { expect send("a", "OUTCOME r{i + 1}") == outcome }
  })
}

test "of two kiosks that remove the same bag, only the one that saved it gives the refund" {
  with_server(() => {
    check_in([tom], ["a 20", "b 15"], fee: 40)
    for kiosk in ["left", "right"] {
      amend(kiosk, tom, [])
      expect status(kiosk, "REMOVE b") == "OK removed"
      expect get_quote(kiosk, "fee=0 due=0 refund=40") == "ACCEPT 1"
    }

    expect send("left", "ACCEPT 1 r1").ends_with("\nOK amended fee=0 due=0 refund=40")
    expect status("right", "ACCEPT 1 r2") == "ERR superseded"
    expect send("right", "OUTCOME r1") == "OK saved fee=0 due=0 refund=40"
    expect send("right", "OUTCOME r2") == not_saved
  })
}

// ## Lost replies

// Sends a request, and drops the connection without waiting for the reply.
fn send_and_hang_up(kiosk: Str, request: Str) {
  _ = write_bytes(kiosk, "{request}\n", 0s)
  close(kiosk)
}

// Returns what OUTCOME and PARTY say of Tom's ACCEPT with the receipt r1, which a kiosk asks as
// soon as it has hung up. They have to say the same later, and after a restart.
fn ask_after_hanging_up(accept: Str) -> (Text, Text) {
  ask = "OUTCOME r1"
  set_disk_fault(each(:ok, :slow(2s)), optional: true)
  (_, told) = simulate(only: [], () => {
    tasks.all(() => send_and_hang_up("a", "{accept} r1"), () => send("b", ask))
  })

  shown = live_tags("b", tom)
  wait(10s)
  expect send("b", ask) == told and live_tags("b", tom) == shown

  kill()
  set_disk_fault(:ok)  // Starting takes several syncs, and a scene only waits 10 seconds for it.
  start([])
  expect send("c", ask) == told and live_tags("c", tom) == shown
  (told, shown)
}

test "an amendment whose reply is lost is charged for exactly if it's saved" {
  with_server(() => {
    check_in([tom], ["a 20"], fee: 0)
    amend("a", tom, ["b 15"])
    answers = ask_after_hanging_up(get_quote("a", "fee=40 due=40 refund=0"))
    expect answers == ("OK saved fee=40 due=40 refund=0", "TAG 1 a, TAG 2 b, OK checked_in fee=40")
      or answers == (not_saved, "TAG 1 a, OK checked_in fee=0")
  })
}

test "a first check-in whose reply is lost is charged for exactly if it's saved" {
  with_server(() => {
    begin_and_quote("a", tom, "a 25")
    (told, shown) = ask_after_hanging_up("ACCEPT 1")
    expect (told == "OK saved fee=45 due=45 refund=0" and shown == "TAG 1 a, OK checked_in fee=45")
      or (told == not_saved and shown.ends_with("OK party"))
  })
}

// ## Saves that race or fail

test "when kiosks accept with the same receipt at once, only one is saved" {
  with_server(() => {
    check_in([tom], ["a 25"], fee: 45)
    amend("kiosk-0", tom, ["a 20"])
    expect get_quote("kiosk-0", "refund=45") == "ACCEPT 1"
    begin_and_quote("kiosk-1", riveras, "a 25")

    replies = simulate(only: [], () => tasks.map_index(2, i => status("kiosk-{i}", "ACCEPT 1 r1")))
    told = send("a", "OUTCOME r1")
    if replies == ["OK amended", "ERR receipt_used"] {
      expect told == "OK saved fee=0 due=0 refund=45"
      expect status("a", "PARTY {riveras}") == "OK party"
    } else {
      expect replies == ["ERR receipt_used", "OK accepted"]
      expect told == "OK saved fee=45 due=45 refund=0"
      expect live_tags("a", tom) == "TAG 1 a, OK checked_in fee=45"
    }
  })
}

test "a cancellation that meets a failing disk is refunded exactly if it's saved" {
  with_server(() => {
    check_in([tom], ["a 25"], fee: 45)
    amend("a", tom, [])
    expect status("a", "REMOVE a") == "OK removed"
    accept = get_quote("a", "refund=45")
    set_disk_fault(:error)
    expect status("a", "{accept} r1") == "ERR down"
    expect status("a", "OUTCOME r1") == "ERR down"

    if each(true, false) { kill() } else { power_loss() }
    set_disk_fault(:ok)
    start([])
    told = send("b", "OUTCOME r1")
    shown = live_tags("b", tom)
    expect (told == "OK saved fee=0 due=0 refund=45" and shown.ends_with("OK party"))
      or (told == not_saved and shown == "TAG 1 a, OK checked_in fee=45")
  })
}

test "while the disk fails, a receipt that's used up keeps its outcome and is still refused" {
  with_server(() => {
    begin_and_quote("a", tom, "a 25")
    expect status("a", "ACCEPT 1 r1") == "OK accepted"
    expect send("a", "OUTCOME r2") == not_saved
    begin_and_quote("b", zoe, "z 20")

    set_disk_fault(each(:error, :full))
    expect status("b", "ACCEPT 1 r3") == "ERR down"
    expect status("b", "OUTCOME r3") == "ERR down"
    expect send("b", "OUTCOME r1") == "OK saved fee=45 due=45 refund=0"
    expect send("b", "OUTCOME r2") == not_saved
    for used in ["r1", "r2"] { expect status("b", "ACCEPT 1 {used}") == "ERR receipt_used" }

    // ERR down hasn't used the receipt up.
    set_disk_fault(:ok)
    wait(5s)
    expect status("b", "ACCEPT 1 r3") == "OK accepted"
    expect send("b", "OUTCOME r3") == "OK saved fee=0 due=0 refund=0"
  })
}

// Two kiosks accept for Tom while two others ask about their receipts. This runs many times, with
// those in each order, and a crash, a power loss or a disk fault at each step of the saves.
test "whatever fails, an outcome never changes, and settling by it pays just the saved fee" {
  (paid, requests) =
    each((0, ["BAG a 25 70x45x28", "BAG a 25 70x45x28"]), (45, ["BAG b 15 70x45x28", "REMOVE a"]))
  with_server(() => {
    if paid > 0 { check_in([tom], ["a 25"], fee: paid) }
    for i, request in requests {
      if paid > 0 { amend("kiosk-{i}", tom, []) } else { begin("kiosk-{i}", [tom], []) }
      expect send("kiosk-{i}", request).starts_with("OK ")
      expect status("kiosk-{i}", "QUOTE") == "OK quote"
    }

    replies = simulate(() => tasks.map_index(4, i => {
      send("kiosk-{i}", if i < 2 { "ACCEPT 1 r{i}" } else { "OUTCOME r{i - 2}" })
    }))

    told = [0, 1].map(i => send("b", "OUTCOME r{i}"))
    power_loss()
    start([])
    for i, outcome in told {
      expect outcome == not_saved or outcome.starts_with("OK saved ")
      expect send("c", "OUTCOME r{i}") == outcome
      if replies[i + 2].starts_with("OK ") { expect replies[i + 2] == outcome }
      if replies[i].contains("OK ") { expect outcome != not_saved }
    }

    shown = send("c", "PARTY {tom}")
    fee = if shown.ends_with("OK party") { 0 } else { int_field(shown, "fee") }
    expect paid + told.sum(outcome => net_payment(outcome)) == fee
  })
}
