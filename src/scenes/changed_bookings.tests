// What becomes of a check-in when the bookings file changes its flights, travelers or date.
import server/scenarios
import ../bookings { Booking, BookingsFile }
import ../flights { Flight, FlightNumber }
import ../main { with_server }
import ../measures { Centimeters, Weight }
import ../samples { traveler }
import ./kiosks {
  accept_amendment, amend, answer_safely, begin_and_quote, check_in, flights_changed, get_quote,
  live_tags, not_found, outline, reprint_of, send, status, weigh,
}
import ./sample_day {
  booking_in, flight_in, Joinable, remove_booking, restart_with, riveras, SampleBooking, tom, zoe,
}

with scenarios

// ## Repeating tags after the flights change

test "a tag isn't repeated while its bag is too heavy for a flight, and the last visit ends" {
  with_server(() => {
    issued = check_in([tom], ["a 29"], fee: 45)

    restart_with(file => { flight_in(edit file, "KA88").max_kg = 28.9 })
    begin_and_quote("a", riveras, "red 20")
    expect send("a", "PARTY {tom}") == flights_changed
    expect status("a", "QUOTE") == "ERR no_party"
    expect status("a", "ACCEPT 1") == "ERR no_party"

    restart_with(file => { flight_in(edit file, "KA88").max_kg = 29 })
    expect send("a", "PARTY {tom}") == issued
  })
}

test "a tag isn't repeated while its bag is too large for a flight" {
  with_server(() => {
    issued = check_in([tom], ["a 29"])
    restart_with(file => { flight_in(edit file, "KA88").max_cm = 142 })
    expect send("a", "PARTY {tom}") == flights_changed
    restart_with(file => { flight_in(edit file, "KA88").max_cm = 143 })
    expect send("a", "PARTY {tom}") == issued
  })
}

test "a tag isn't repeated while it would read differently, but the booking stays checked in" {
  with_server(() => {
    issued = check_in([tom], ["a 29"])
    restart_with(file => { booking_in(edit file, tom).flights = ["KA12"] })
    expect send("a", "PARTY {tom}") == flights_changed
    expect status("a", "PARTY {tom.reference} Smith") == "ERR not_found"

    restart_with(file => { flight_in(edit file, "KA410").customs = false })
    expect send("a", "PARTY {tom}") == flights_changed
    expect status("a", "PARTY {riveras}") == "OK party"
    expect status("a", "JOIN {tom}") == "ERR checked_in"

    restart_with(file => { flight_in(edit file, "KA700").max_kg = 10 })
    expect send("a", "PARTY {tom}") == issued
  })
}

test "nobody in a party gets its tags while one of its bookings has changed or gone" {
  with_server(() => {
    issued = check_in([riveras, tom], ["a 20"], fee: 0)

    restart_with(file => { booking_in(edit file, tom).flights = ["KA12"] })
    for booking in [riveras, tom] { expect send("a", "PARTY {booking}") == flights_changed }

    restart_with(file => remove_booking(edit file, tom))
    expect send("a", "PARTY {riveras}") == flights_changed
    expect status("a", "PARTY {tom}") == "ERR not_found"

    restart_with(_ => {})
    for booking in [riveras, tom] { expect send("a", "PARTY {booking}") == issued }
  })
}

test "a change to customs that wouldn't show on a tag leaves it good" {
  (reading, number) = each(("STROLLER s 8 95x50x30", "KA410"), ("a 29", "KA88"))
  with_server(() => {
    issued = check_in([tom], [reading])
    restart_with(file => {
      edit flight = flight_in(edit file, number)
      flight.customs = not flight.customs
    })

    expect send("a", "PARTY {tom}") == issued
  })
}

test "no tag is reprinted while one of its party's bags can't fly, and the visit goes on" {
  with_server(() => {
    check_in([tom], ["a 29", "b 20"], fee: 85)
    restart_with(file => { flight_in(edit file, "KA88").max_kg = 28.9 })
    begin_and_quote("a", zoe, "z 20")
    for number in [1, 2] {
      expect send("a", "REPRINT {number} de Groot") == flights_changed
    }

    expect send("a", "REPRINT 1 Smith") == not_found
    expect status("a", "ACCEPT 1") == "OK accepted"
  })
}

// ## Repeating tags after the travelers change

fn restart_without(given_name: Str) {
  restart_with(file => {
    booking_in(edit file, riveras).travelers.retain(traveler => traveler.given_name != given_name)
  })
}

test "tags aren't repeated while their traveler is off the booking, and an amendment replaces them" {
  with_server(() => {
    issued = check_in([riveras], ["a 20", "b 20"])
    expect issued.count(" name=Ana Rivera\n") == 2 and issued.ends_with(" fee=0")

    restart_without("Leo")
    expect send("a", "PARTY {riveras}") == issued

    restart_without("Ana")
    expect send("a", "PARTY {riveras}") == flights_changed
    expect send("a", "REPRINT 1 Rivera") == flights_changed
    expect send("a", "REPRINT 1 Smith") == not_found

    restart_with(_ => {})
    expect send("a", "PARTY {riveras}") == issued

    restart_without("Ana")
    amend("a", riveras, [])
    expect accept_amendment("a", "fee=85 due=85 refund=0") == "VOID 1 a, VOID 2 b, TAG 3 a, TAG 4 b"
    expect live_tags("a", riveras) == "TAG 3 a, TAG 4 b, OK checked_in fee=85"
  })
}

test "a tag is good while its traveler is on any of the party's bookings, but not a stranger's" {
  (moves_to, is_good) = each((tom, true), (zoe, false))
  with_server(() => {
    issued = check_in([tom, riveras], ["a 20"])
    expect issued.contains(" name=Ana Rivera\n")
    restart_with(file => {
      ana = booking_in(edit file, riveras).travelers.remove(0)
      booking_in(edit file, moves_to).travelers.push(ana)
    })

    for booking in [riveras, tom] {
      expect send("a", "PARTY {booking}") == if is_good { issued } else { flights_changed }
    }
  })
}

test "a reprint goes by the surnames as now loaded, however many, and has the name as issued" {
  with_server(() => {
    issued = check_in([riveras, tom], ["a 20"])
    expect issued.contains(" name=Tom de Groot\n")
    restart_with(file => {
      for edit booking in file.bookings { booking.travelers = List.filled(12, traveler(:basic)) }

      // The tag's name is still there, but with another surname.
      edit booking = booking_in(edit file, tom)
      booking.travelers[11].given_name = "Tom de"
      booking.travelers[11].surname = "Groot"
    })

    expect status("a", "AMEND {tom.reference} Lee") == "ERR party_too_large"
    expect send("a", "REPRINT 1 Lee") == reprint_of(issued, 1)
    for surname in ["Rivera", "de Groot"] { expect send("a", "REPRINT 1 {surname}") == not_found }
  })
}

test "a surname that has moved within the party still finds its tag once its own booking has gone" {
  with_server(() => {
    check_in([riveras, tom], ["a 29"])
    restart_with(file => {
      file.apply(:replaced(tom, 0, moves_to: riveras))
      remove_booking(edit file, tom)
    })

    expect send("a", "PARTY {tom}") == not_found
    expect send("a", "REPRINT 1 {tom.surname}") == flights_changed
  })
}

// ## Repeating tags after any few changes

table Leg | number: Str {
  first   | "KA410"
  second  | "KA88"
  unused  | "KA700"
}

// One is the heavier and the other the larger, so a limit may stop either alone.
table Item | reading: Str            | kg: Weight | cm: Centimeters {
  bag      | "a 29"                  | 29         | 143
  stroller | "STROLLER s 8 95x50x30" | 8          | 175
}

type Items = List<Item> where 1 <= it.size <= 2

type Legs = List<Leg> where 1 <= it.size <= 3

type Seat = Int where 0 <= it <= 2

type Change =
  | weight_limit(Leg, Item, fits: Bool)
  | size_limit(Leg, Item, fits: Bool)
  | customs(Leg)
  | origin(Leg)
  | destination(Leg)
  | later_flight(Joinable, Leg)
  | rebooked(Joinable, Legs)
  | canceled(Joinable)
  | replaced(Joinable, Seat, moves_to: Joinable?)

type Changes = List<Change> where it.size <= 3

fn BookingsFile.apply(edit self, change: Change) {
  match change {
    :weight_limit(leg, item, fits) => flight_in(edit self, leg.number).max_kg = if fits {
      item.kg
    } else {
      item.kg - 0.1
    }
    :size_limit(leg, item, fits) => flight_in(edit self, leg.number).max_cm = if fits {
      item.cm
    } else {
      item.cm - 1
    }
    :customs(leg) => {
      edit flight = flight_in(edit self, leg.number)
      flight.customs = not flight.customs
    }
    :origin(leg) => flight_in(edit self, leg.number).from = "MDW"
    :destination(leg) => flight_in(edit self, leg.number).to = "MDW"
    :later_flight(member, leg) => {
      later = Flight { ..flight_in(self, leg.number), number: "KB{@flights.size}" }
      @flights.push(later)
      edit booking = @bookings.first_where(each => each.reference == member.reference) else return
      for edit number in booking.flights {
        if number == leg.number { number = later.number }
      }
    }
    :rebooked(member, legs) => {
      edit booking = @bookings.first_where(each => each.reference == member.reference) else return
      booking.flights = legs.map(leg => FlightNumber(leg.number))
    }
    :canceled(member) => remove_booking(edit self, member)

    // Whoever takes the seat has the same name in capitals, so the same surname finds the booking.
    :replaced(member, seat, moves_to) => {
      edit booking = @bookings.first_where(each => each.reference == member.reference) else return
      at = seat % booking.travelers.size
      leaver = booking.travelers[at]
      booking.travelers[at].given_name = leaver.given_name.upper_ascii()
      edit other = @bookings.first_where(each => each.reference == moves_to?.reference) else return
      other.travelers.push(leaver)
    }
  }
}

// The fields of a reply's tags that say where the bags go.
fn routing(reply: Str) -> Text {
  reply.words().filter(word => word.starts_with("route=") or word.starts_with("collect=")).join(" ")
}

// The names on a reply's tags or travelers.
fn names(reply: Str) -> Set<Text> {
  Set.of(reply.lines().filter_map(line => Text(try line.cut_text(" name=").1)))
}

fn twin(reference: Str) -> Text { "T{reference[1..]}" }

// Checks the bags in on this booking's twin, and returns where they go. It's none if there's no
// quote for them.
fn fresh_routing(member: Joinable, bags: [Str]) -> Text? {
  expect status("a", "PARTY {twin(member.reference)} {member.surname}") == "OK party"
  answer_safely("a")
  for bag in bags { weigh("a", bag) }
  if status("a", "QUOTE") != "OK quote" { return none }

  accepted = send("a", get_quote("a"))
  expect accepted.count("TAG ") == bags.size
  routing(accepted)
}

// A booking's twin has the same flights and travelers and hasn't checked in, so it shows who is in
// the party, and what tags the same bags should have now.
test "tags are repeated exactly when they name the party's travelers, and each booking would get the like" (
  items: Items,
  is_joined: Bool,
  changes: Changes,
) {
  readings = Set.of(items).map(item => item.reading)
  groups: List<List<SampleBooking>> = if is_joined { [[riveras, tom]] } else { [[riveras], [tom]] }
  with_server(() => {
    issued = groups.map(group => check_in(group, readings))

    restart_with(file => {
      for change in changes { file.apply(change) }
      file.bookings += file.bookings.map(each => Booking {
        ..each,
        reference: twin(each.reference),
      })
    })

    for i, group in groups {
      twins = group.map(member => send("a", "PARTY {twin(member.reference)} {member.surname}"))
      travelers = names(twins.join("\n"))
      is_good = travelers.has_all(names(issued[i])) and group.all(member => {
        not changes.has(:canceled(member)) and fresh_routing(member, readings) == routing(issued[i])
      })

      for member in group {
        reply = send("a", "PARTY {member}")
        if changes.has(:canceled(member)) {
          expect reply == not_found
        } else {
          expect reply == if is_good { issued[i] } else { flights_changed }
        }

        // REPRINT gives each of those tags, or refuses them all. It goes by a surname alone, which
        // may have moved to the party's other booking before its own was canceled.
        is_found = travelers.any(name => name.ends_with(" {member.surname}"))
        refusal = if is_found { flights_changed } else { not_found }
        for number in i * readings.size + 1..=(i + 1) * readings.size {
          expect send("a", "REPRINT {number} {member.surname}")
            == if is_good { reprint_of(issued[i], number) } else { refusal }
        }
      }
    }
  })
}

// ## Amending after a change

test "AMEND gives the limits that each bag is now over" {
  with_server(() => {
    check_in([tom], ["a 29", "b 20"], fee: 85)
    restart_with(file => { flight_in(edit file, "KA88").max_kg = 23 })
    expect send("a", "AMEND {tom}").contains("""
      CHECKED a tag=0000000001 kind=bag kg=29.0 size=70x45x28
      LIMIT a flight=KA88 max_kg=23.0
      CHECKED b tag=0000000002 kind=bag kg=20.0 size=70x45x28
      ASK packed
      """)
  })
}

test "a party can't amend once it's split up, or a booking has gone" {
  with_server(() => {
    check_in([tom, riveras], ["a 20"], fee: 0)
    restart_with(file => { booking_in(edit file, tom).flights = ["KA12"] })
    for booking in [riveras, tom] { expect send("a", "AMEND {booking}") == flights_changed }
    expect status("a", "QUOTE") == "ERR no_party"

    restart_with(file => remove_booking(edit file, tom))
    expect send("a", "AMEND {riveras}") == flights_changed
    expect status("a", "AMEND {tom}") == "ERR not_found"

    restart_with(file => {
      for edit booking in file.bookings { booking.flights = ["KA12"] }
    })

    expect status("a", "AMEND {tom}") == "OK amending"
  })
}

test "a party that has grown can amend with up to twelve travelers" {
  (size, is_split, reply) = each(
    (9, false, "OK amending"),
    (10, false, "ERR party_too_large"),
    (10, true, "ERR flights_changed"),
  )
  with_server(() => {
    check_in([tom, riveras], ["a 20"], fee: 0)
    restart_with(file => {
      edit booking = booking_in(edit file, tom)
      booking.travelers = List.filled(size, booking.travelers[0])
      if is_split { booking.flights = ["KA12"] }
    })

    expect status("a", "AMEND {tom}") == reply
  })
}

test "a bag over a new limit is repacked, and its tag doesn't return with the old limit" {
  with_server(() => {
    check_in([tom], ["a 29"], fee: 45)
    restart_with(file => { flight_in(edit file, "KA88").max_kg = 23 })
    reply = send("a", "AMEND {tom}")
    expect reply.contains("x28\nLIMIT a flight=KA88 max_kg=23.0\n") and reply.ends_with(" paid=45")
    answer_safely("a")
    expect status("a", "QUOTE") == "ERR over_limit"
    for bag in ["a 23", "b 6"] { weigh("a", bag) }
    expect accept_amendment("a", "fee=40 due=0 refund=5") == "VOID 1 a, TAG 2 a, TAG 3 b"

    restart_with(_ => {})
    expect live_tags("a", tom) == "TAG 2 a, TAG 3 b, OK checked_in fee=40"
  })
}

test "a rebooked party gets new tags for nothing" {
  with_server(() => {
    check_in([tom], ["a 29"], fee: 45)
    restart_with(file => { booking_in(edit file, tom).flights = ["KA12"] })
    amend("a", tom, [])
    expect send("a", get_quote("a", "fee=45 due=0 refund=0")) == """
      VOID 0000000001 bag=a
      TAG 0000000002 bag=a kg=29.0 route=KA12:MAN-LHR collect=LHR:destination name=Tom de Groot
      OK amended fee=45 due=0 refund=0
      """
  })
}

test "even a changed accent in a traveler's name stops their tag, until an amendment replaces it" {
  with_server(() => {
    check_in([zoe], ["z 20"], fee: 0)
    restart_with(file => { booking_in(edit file, zoe).travelers[0].given_name = "Zoe" })
    expect send("a", "PARTY {zoe.reference} Muller") == flights_changed
    expect send("a", "REPRINT 1 Muller") == flights_changed

    amend("a", zoe, [])
    reply = send("a", get_quote("a"))
    expect outline(reply) == "VOID 1 z, TAG 2 z, OK amended fee=0 due=0 refund=0"
    expect reply.contains(" name=Zoe Müller\n")
  })
}

test "a changed fare leaves the tags good, and is only charged for by an amendment" {
  with_server(() => {
    check_in([tom], ["a 20"], fee: 0)
    restart_with(file => { booking_in(edit file, tom).travelers[0].fare = :basic })
    expect live_tags("a", tom) == "TAG 1 a, OK checked_in fee=0"
    amend("a", tom, [])
    expect send("a", get_quote("a")) == "KEEP 0000000001 bag=a\nOK amended fee=40 due=40 refund=0"
  })
}

// ## Another day

test "another day's check-in can't be amended" {
  with_server(() => {
    check_in([zoe], ["a 20"], fee: 0)
    restart_with(file => { file.date.day = 2 })
    expect status("a", "AMEND {zoe}") == "ERR not_checked_in"
  })
}

test "another day's tag isn't reprinted for a booking with the same reference" {
  with_server(() => {
    check_in([tom], ["a 20"], fee: 0)
    restart_with(file => { file.date.day = 2 })
    expect send("a", "REPRINT 1 de Groot") == not_found
    check_in([tom], ["a 20"], fee: 0)
    expect send("a", "REPRINT 1 de Groot") == not_found
    expect status("a", "REPRINT 2 de Groot") == "OK reprinted"
  })
}
