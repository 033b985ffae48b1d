// Amending and canceling a check-in.
import tasks
import server/scenarios { power_loss, set_disk_fault, start, wait }
import ../main { with_server }
import ./kiosks {
  accept_amendment, amend, amend_and_join, answer_safely, begin, begin_and_quote, check_in,
  flights_changed, get_quote, live_tags, outline, send, status, weigh,
}
import ./sample_day { booking_in, flight_in, restart_with, riveras, tom, zoe }

with scenarios

// ## Beginning an amendment

test "AMEND lists the whole party by reference, and its bags in tag order" {
  with_server(() => {
    check_in([tom, riveras], ["STROLLER s 8 95x50x30", "a 29"])
    expect send("a", "AMEND {each("p3ld9w DEGROOT", "{riveras}")}") == """
      FLIGHT KA410 MAN-ORD max_kg=32.0 max_cm=280
      FLIGHT KA88 ORD-ASE max_kg=30.0 max_cm=203
      TRAVELER 1 fare=plus name=Ana Rivera
      TRAVELER 2 fare=basic name=Leo Rivera
      TRAVELER 3 fare=infant name=Mia Rivera
      TRAVELER 4 fare=standard name=Tom de Groot
      CHECKED s tag=0000000001 kind=stroller kg=8.0 size=95x50x30
      CHECKED a tag=0000000002 kind=bag kg=29.0 size=70x45x28
      ASK packed Did you pack all these bags yourselves?
      OK amending paid=45
      """
    expect status("a", "QUOTE") == "ERR unanswered"
    expect send("a", "BAG b 15 70x45x28") == "OK weighed bags=3"
    expect status("a", "JOIN {tom}") == "ERR checked_in"
  })
}

test "an AMEND that's refused still ends the last visit" {
  (request, refusal) = each(
    ("AMEND {tom.reference} Smith", "not_found"),
    ("AMEND {tom.reference}", "bad_arguments"),
    ("AMEND", "bad_arguments"),
    ("AMEND {riveras}", "not_checked_in"),
  )
  with_server(() => {
    check_in([tom], ["a 20"], fee: 0)
    begin_and_quote("a", riveras, "red 20")
    expect status("a", request) == "ERR {refusal}"
    expect status("a", "QUOTE") == "ERR no_party"
  })
}

// ## Its quote

test "an amendment's quote and advice give the fee for all the bags" {
  with_server(() => {
    check_in([tom], ["a 29"], fee: 45)
    amend("a", tom, ["b 6"])
    expect send("a", "QUOTE").ends_with("""
      SHIFT kg=6.0 from=a to=b
      REPACKED fee=40
      OK quote number=2 fee=85 due=40 refund=0
      """)
    for bag in ["a 23", "b 12"] { weigh("a", bag) }
    expect send("a", "QUOTE").ends_with("OK quote number=3 fee=40 due=0 refund=5")

    begin_and_quote("a", riveras, "red 20")
    expect send("a", "QUOTE").ends_with("OK quote number=5 fee=0")
  })
}

test "a refused reading puts a bag that's already checked in doubt" {
  with_server(() => {
    check_in([tom], ["a 20"], fee: 0)
    amend("a", tom, [])
    expect status("a", each("BAG a 46.25 70x45x28", "BAG")) == "ERR bad_arguments"
    expect send("a", "QUOTE").starts_with("REWEIGH a\nERR misread ")
  })
}

// ## Accepting it

test "a forgotten bag is added once it's accepted, and survives a power failure" {
  with_server(() => {
    check_in([tom], ["a 20"], fee: 0)
    expect send("a", "AMEND {tom}") == """
      FLIGHT KA410 MAN-ORD max_kg=32.0 max_cm=280
      FLIGHT KA88 ORD-ASE max_kg=30.0 max_cm=203
      TRAVELER 1 fare=standard name=Tom de Groot
      CHECKED a tag=0000000001 kind=bag kg=20.0 size=70x45x28
      ASK packed Did you pack all these bags yourselves?
      OK amending paid=0
      """
    expect status("a", "QUOTE") == "ERR unanswered"
    answer_safely("a")
    weigh("a", "b 15")
    accept = get_quote("a", "fee=40 due=40 refund=0")
    expect live_tags("b", tom) == "TAG 1 a, OK checked_in fee=0"
    expect send("a", accept) == """
      KEEP 0000000001 bag=a
      TAG 0000000002 bag=b kg=15.0 route=KA410:MAN-ORD,KA88:ORD-ASE collect=ORD:customs,ASE:destination name=Tom de Groot
      OK amended fee=40 due=40 refund=0
      """
    expect status("a", accept) == "ERR no_party"

    power_loss()
    start([])
    expect live_tags("c", tom) == "TAG 1 a, TAG 2 b, OK checked_in fee=40"
  })
}

test "allowances are shared afresh, and a tag is kept until its bag changes" {
  with_server(() => {
    check_in([zoe], ["a 20", "b 20"], fee: 0)
    amend("a", zoe, ["a 20", "c 30"])
    expect accept_amendment("a", "fee=40 due=40 refund=0") == "KEEP 1 a, KEEP 2 b, TAG 3 c"

    amend("a", zoe, ["a 20.1"])
    expect accept_amendment("a", "fee=40 due=0 refund=0") == "VOID 1 a, KEEP 2 b, KEEP 3 c, TAG 4 a"
    expect live_tags("a", zoe) == "TAG 2 b, TAG 3 c, TAG 4 a, OK checked_in fee=40"

    amend("a", zoe, ["a 20"])
    expect status("a", "REMOVE b") == "OK removed"
    weigh("a", "b 20")
    expect accept_amendment("a", "fee=40 due=0 refund=0") == "VOID 4 a, KEEP 2 b, KEEP 3 c, TAG 5 a"
  })
}

test "a booking that joins an amendment shares its allowances and the check-in" {
  with_server(() => {
    check_in([tom], ["a 20", "b 20"], fee: 40)
    amend_and_join("a")
    expect accept_amendment("a", "fee=0 due=0 refund=40") == "KEEP 1 a, KEEP 2 b"
    expect live_tags("a", riveras) == "TAG 1 a, TAG 2 b, OK checked_in fee=0"
    expect send("a", "PARTY {riveras}").count(" name=Tom de Groot\n") == 2

    reply = send("a", "AMEND {tom}")
    expect reply.contains("TRAVELER 1 fare=plus name=Ana Rivera")
    expect reply.contains("TRAVELER 4 fare=standard name=Tom de Groot")

    restart_with(file => { booking_in(edit file, tom).flights = ["KA12"] })
    for booking in [riveras, tom] { expect send("a", "AMEND {booking}") == flights_changed }
  })
}

// ## Canceling

test "an amendment with no bags is quoted a full refund, even on a fare with no allowance" {
  with_server(() => {
    check_in([tom], ["a 29"], fee: 45)
    restart_with(file => { booking_in(edit file, tom).travelers[0].fare = :basic })
    expect status("a", "AMEND {tom}") == "OK amending"
    expect send("a", "REMOVE a") == "OK removed bags=0"
    expect send("a", "QUOTE") == "OK quote number=1 fee=0 due=0 refund=45"
    answer_safely("a")
    expect send("a", "QUOTE") == "OK quote number=2 fee=0 due=0 refund=45"
  })
}

test "accepting no bags cancels the check-in, and its number isn't used again" {
  with_server(() => {
    check_in([tom], ["a 29"], fee: 45)
    amend("a", tom, [])
    expect status("a", "REMOVE a") == "OK removed"
    expect send("a", "QUOTE") == "OK quote number=2 fee=0 due=0 refund=45"
    expect send("a", "ACCEPT 2") == "VOID 0000000001 bag=a\nOK amended fee=0 due=0 refund=45"
    expect status("a", "AMEND {tom}") == "ERR not_checked_in"

    begin("a", [tom], [])
    expect status("a", "QUOTE") == "ERR no_bags"
    check_in([tom], ["a 29"], fee: 45)
    expect live_tags("a", tom) == "TAG 2 a, OK checked_in fee=45"
  })
}

// Begins amending Tom's check-in of one bag, for $45, with this answer or with none.
fn amend_unsafely(answer: Str?) {
  check_in([tom], ["a 25"], fee: 45)
  expect status("a", "AMEND {tom}") == "OK amending"
  if answer is some(request) { expect status("a", request) == "OK answered" }
  expect status("a", "QUOTE") == "ERR unanswered"
}

test "a party can cancel with a worrying answer, or with none" {
  with_server(() => {
    amend_unsafely(each(some("ANSWER dangerous yes"), none))
    expect status("a", "REMOVE a") == "OK removed"
    expect send("a", get_quote("a", "fee=0 due=0 refund=45"))
      == "VOID 0000000001 bag=a\nOK amended fee=0 due=0 refund=45"

    expect status("a", "PARTY {tom}") == "OK party"
    expect status("a", "QUOTE") == "ERR unanswered"
  })
}

test "a bag or stroller that's weighed after a quote for none needs the safe answers" {
  with_server(() => {
    amend_unsafely(each(some("ANSWER dangerous yes"), none))
    expect status("a", "REMOVE a") == "OK removed"
    accept = get_quote("a", "refund=45")
    expect status("a", "{each("BAG", "STROLLER")} a 25 70x45x28") == "OK weighed"
    expect status("a", accept) == "ERR stale_quote"
    expect status("a", "QUOTE") == "ERR unanswered"
  })
}

test "a cancellation that another booking has joined frees both, and its receipt has the refund" {
  with_server(() => {
    amend_unsafely(none)
    expect status("a", "JOIN {riveras}") == "OK party"
    expect status("a", "REMOVE a") == "OK removed"
    expect send("a", "{get_quote("a")} r1")
      == "VOID 0000000001 bag=a\nOK amended fee=0 due=0 refund=45"
    expect send("a", "OUTCOME r1") == "OK saved fee=0 due=0 refund=45"
    for booking in [tom, riveras] { expect status("a", "PARTY {booking}") == "OK party" }
  })
}

// ## Amendments that race or fail

test "the second of two kiosks is superseded, so there's only one refund" {
  with_server(() => {
    check_in([tom], ["a 29"], fee: 45)
    amend("a", tom, ["a 23"])
    amend("b", tom, ["a 22"])
    accept = get_quote("b", "refund=45")
    expect accept_amendment("a", "fee=0 due=0 refund=45") == "VOID 1 a, TAG 2 a"
    expect status("b", "ACCEPT 0") == "ERR stale_quote"
    expect status("b", accept) == "ERR superseded"
    expect status("b", "QUOTE") == "ERR no_party"
    expect live_tags("b", tom) == "TAG 2 a, OK checked_in fee=0"
    expect send("b", "PARTY {tom}").contains(" kg=23.0 ")
  })
}

test "a booking that joins supersedes an amendment, though the tags and the fee are the same" {
  with_server(() => {
    check_in([tom], ["a 20"], fee: 0)
    for kiosk in ["a", "b"] { amend_and_join(kiosk) }
    expect accept_amendment("a", "fee=0 due=0 refund=0") == "KEEP 1 a"
    expect status("b", get_quote("b", "refund=0")) == "ERR superseded"
  })
}

test "a new fee supersedes an amendment, though the tags are the same" {
  with_server(() => {
    check_in([tom], ["a 29"], fee: 45)
    restart_with(file => { booking_in(edit file, tom).travelers[0].fare = :business })

    for kiosk in ["a", "b"] { amend(kiosk, tom, []) }
    expect accept_amendment("a", "fee=0 due=0 refund=45") == "KEEP 1 a"
    expect status("b", get_quote("b", "refund=45")) == "ERR superseded"
  })
}

test "amendments that leave the bookings, tags and fee as they were supersede nothing" {
  with_server(() => {
    check_in([tom], ["a 20"], fee: 0)
    restart_with(file => { flight_in(edit file, "KA88").max_kg = 32 })
    amend("b", tom, ["c 31"])
    amend("a", tom, ["b 5"])
    expect accept_amendment("a", "fee=40 due=40 refund=0") == "KEEP 1 a, TAG 2 b"
    amend("a", tom, [])
    expect status("a", "REMOVE b") == "OK removed"
    expect accept_amendment("a", "fee=0 due=0 refund=40") == "VOID 2 b, KEEP 1 a"
    expect accept_amendment("b", "fee=85 due=85 refund=0") == "KEEP 1 a, TAG 3 c"
  })
}

test "nothing is amended or canceled once a joined booking has checked in by itself" {
  with_server(() => {
    check_in([tom], ["a 29"], fee: 45)
    amend_and_join("b")
    expect send("b", each("BAG a 20 70x45x28", "REMOVE a")).starts_with("OK ")
    accept = get_quote("b", "refund=45")
    check_in([riveras], ["c 20"], fee: 0)
    for _ in 0..2 { expect status("b", accept) == "ERR checked_in" }
    expect live_tags("a", tom) == "TAG 1 a, OK checked_in fee=45"
    expect live_tags("a", riveras) == "TAG 2 c, OK checked_in fee=0"
  })
}

test "when kiosks cancel at once, one gives the refund, and every booking can check in afresh" {
  with_server(() => {
    check_in([tom, riveras], ["a 29"], fee: 45)
    for i, booking in [tom, riveras, tom] {
      amend("kiosk-{i}", booking, [])
      expect status("kiosk-{i}", "REMOVE a") == "OK removed"
      expect get_quote("kiosk-{i}", "refund=45") == "ACCEPT 1"
    }

    replies = simulate(only: [], () => tasks.map_index(3, i => status("kiosk-{i}", "ACCEPT 1")))
    expect replies.sorted() == ["ERR superseded", "ERR superseded", "OK amended"]
    for booking in [tom, riveras] { check_in([booking], ["a 20"], fee: 0) }
  })
}

test "a booking that joins an amendment and checks in at once does only one" {
  with_server(() => {
    check_in([tom], ["a 20", "b 20"], fee: 40)
    amend_and_join("kiosk-0")
    expect get_quote("kiosk-0", "refund=40") == "ACCEPT 1"
    begin_and_quote("kiosk-1", riveras, "c 20")

    replies = simulate(only: [], () => tasks.map_index(2, i => status("kiosk-{i}", "ACCEPT 1")))
    expect replies == ["OK amended", "ERR checked_in"]
      or replies == ["ERR checked_in", "OK accepted"]
    fee = if replies[0] == "OK amended" { 0 } else { 40 }
    expect live_tags("a", tom) == "TAG 1 a, TAG 2 b, OK checked_in fee={fee}"
  })
}

test "nothing is amended while the disk is full, and the quote still stands" {
  with_server(() => {
    check_in([tom], ["a 29"], fee: 45)
    amend("a", tom, ["a 23"])
    accept = get_quote("a", "refund=45")
    set_disk_fault(:full)
    expect send("a", accept).starts_with("ERR down ")
    expect live_tags("b", tom) == "TAG 1 a, OK checked_in fee=45"
    set_disk_fault(:ok)
    expect outline(send("a", accept)) == "VOID 1 a, TAG 2 a, OK amended fee=0 due=0 refund=45"
  })
}

// Accepts an amendment while things fail. `amended` is how PARTY's reply ends once it's saved.
fn amend_through_faults(requests: [Str], amended: Str, replay: Str = "") {
  with_server(() => {
    check_in([tom, riveras], ["a 20", "b 29"], fee: 45)
    amend("a", tom, [])
    for request in requests { expect send("a", request).starts_with("OK ") }
    accept = get_quote("a", "refund=45")
    reply = simulate(replay: replay, () => send("a", accept))

    // If the reply was lost, the save may still be on its way, and could land between two PARTYs.
    if reply.is_empty() { wait(10s) }

    later = live_tags("b", tom)
    expect live_tags("b", riveras).ends_with(amended) == later.ends_with(amended)
    if not later.ends_with(amended) {
      expect later == "TAG 1 a, TAG 2 b, OK checked_in fee=45" and live_tags("b", riveras) == later
      expect not reply.contains("VOID")
    }
  })
}

test "whatever fails, an amendment is saved for every booking or none, and one that was sent is kept" {
  (requests, amended) = each(
    (["BAG b 21 70x45x28", "BAG c 5 70x45x28"], "TAG 1 a, TAG 3 b, TAG 4 c, OK checked_in fee=0"),
    (["REMOVE a", "REMOVE b"], "OK party"),
  )
  amend_through_faults(requests, amended)
}

test "a cancellation that's still being saved when its connection is reset is saved whole" {
  faults = "random_fault(step, 1), random_fault(step, 2), random_fault(step, 4),"
    + " order(3269913696), dice(599859035487)"
  amend_through_faults(["REMOVE a", "REMOVE b"], "OK party", replay: faults)
}
