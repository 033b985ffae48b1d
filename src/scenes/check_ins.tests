// Accepting a first quote, alone or as a party with several bookings.
import tasks
import server/scenarios { checkpoint, power_loss, set_disk_fault, start, write_bytes }
import ../main { with_server }
import ./kiosks { answer_safely, begin, begin_and_quote, send, status, toms_tag, weigh }
import ./sample_day { riveras, tom, zoe }

with scenarios

// ## Accepting

test "accepting issues the tags and ends the visit, and they survive a power failure" {
  with_server(() => {
    begin_and_quote("a", tom, "red 25")
    expect send("a", "ACCEPT 1") == "{toms_tag}\nOK accepted fee=45"
    expect status("a", "ACCEPT 1") == "ERR no_party"

    power_loss()
    start([])
    expect send("b", "PARTY {tom}") == "{toms_tag}\nOK checked_in fee=45"
    expect status("b", "BAG blue 20 70x45x28") == "ERR no_party"

    begin_and_quote("b", riveras, "blue 20")
    expect send("b", "ACCEPT 1").starts_with("TAG 0000000002 bag=blue ")
  })
}

const family_requests: [u8] = embed "../../sample/family.txt"

test "a family with five bags and a stroller repacks, and pays what was suggested" {
  with_server(() => {
    reply = write_bytes("a", family_requests, 10s).bytes().utf8_lossy()
    expect reply.contains("""
      SHIFT kg=3.5 from=red to=duffel
      SHIFT kg=1.2 from=small to=blue
      REPACKED fee=40
      OK quote number=1 fee=125
      """)
    expect reply.lines().count(line => line.starts_with("TAG ")) == 6
    expect reply.contains(" collect=ORD:aircraft_door,ASE:aircraft_door name=Mia Rivera\n")
    expect reply.ends_with("OK accepted fee=40\nOK goodbye\n")
  })
}

// ## Parties with several bookings

test "joining cancels the quote, asks the questions again and pools the allowances" {
  with_server(() => {
    begin_and_quote("a", tom, "red 20")
    weigh("a", "blue 20")
    expect send("a", "QUOTE").ends_with("OK quote number=2 fee=40")

    expect send("a", "JOIN {riveras}").contains("TRAVELER 4 fare=infant name=Mia Rivera")
    expect status("a", "ACCEPT 2") == "ERR stale_quote"
    expect status("a", "QUOTE") == "ERR unanswered"
    answer_safely("a")
    expect send("a", "QUOTE").ends_with("OK quote number=3 fee=0")

    accepted = send("a", "ACCEPT 3")
    for booking in [tom, riveras] {
      expect send("b", "PARTY {booking}") == accepted.replace("accepted", "checked_in")
    }
  })
}

test "a booking that can't join leaves the quote standing" {
  with_server(() => {
    begin_and_quote("other", riveras, "blue 20")
    expect status("other", "ACCEPT 1") == "OK accepted"

    begin_and_quote("a", tom, "red 20")
    expect status("a", "JOIN p3ld9w de Groot") == "ERR already_joined"
    expect status("a", "JOIN {zoe}") == "ERR other_flights"
    expect status("a", "JOIN {riveras.reference} Smith") == "ERR not_found"
    expect status("a", "JOIN {riveras}") == "ERR checked_in"
    expect status("a", "ACCEPT 1") == "OK accepted"
  })
}

test "a booking's allowance isn't used both alone and in a party" {
  with_server(() => {
    begin_and_quote("kiosk-0", tom, "red 20")
    begin("kiosk-1", [riveras, tom], ["blue 20"])
    expect status("kiosk-1", "QUOTE") == "OK quote"

    replies = simulate(only: [], () => tasks.map_index(2, i => status("kiosk-{i}", "ACCEPT 1")))
    expect replies.sorted() == ["ERR checked_in", "OK accepted"]
    expect status("b", "PARTY {riveras}")
      == if replies[1] == "OK accepted" { "OK checked_in" } else { "OK party" }
  })
}

// ## Check-ins that race or fail

test "when kiosks accept at once, a booking is checked in once, and no number is shared" {
  with_server(() => {
    for i, booking in [tom, tom, riveras] { begin_and_quote("kiosk-{i}", booking, "red 20") }

    replies = simulate(only: [], () => tasks.map_index(3, i => send("kiosk-{i}", "ACCEPT 1")))
    expect replies.map(reply => Text(reply.first_bytes(14))).sorted()
      == ["ERR checked_in", "TAG 0000000001", "TAG 0000000002"]
    expect replies[2].starts_with("TAG")
  })
}

test "no tag is issued while the disk is full, and the quote still stands" {
  with_server(() => {
    begin_and_quote("a", tom, "red 25")
    since = checkpoint()
    set_disk_fault(:full)
    expect send("a", "ACCEPT 1").starts_with("ERR down ")
    expect since.was_logged("can't save a check-in: ")
    set_disk_fault(:ok)
    expect send("a", "ACCEPT 1") == "{toms_tag}\nOK accepted fee=45"
  })
}

test "tags are sent once they're saved, and don't wait for the requests behind them" {
  with_server(() => {
    begin_and_quote("a", tom, "red 25")
    set_disk_fault(:slow(2s))
    reply = send(
      "a",
      """
        ACCEPT 1
        PARTY {riveras}
        ANSWER packed yes
        ANSWER others no
        ANSWER dangerous no
        BAG blue 20 70x45x28
        QUOTE
        ACCEPT 2
        """,
    )
    expect reply.starts_with(toms_tag) and reply.ends_with("OK quote number=2 fee=0")
    expect write_bytes("a", "", 10s).bytes().starts_with("TAG 0000000002 bag=blue ")
  })
}

// This runs many times, with a crash, a power loss or a disk fault at each step of the save.
test "whatever fails, a check-in is saved whole or not at all, and a tag that was sent is kept" {
  with_server(() => {
    begin_and_quote("a", tom, "red 25")
    reply = simulate(() => send("a", "ACCEPT 1"))

    later = send("b", "PARTY {tom}")
    was_saved = later == "{toms_tag}\nOK checked_in fee=45"
    expect was_saved or (later.ends_with("OK party") and not reply.contains("TAG"))
  })
}
