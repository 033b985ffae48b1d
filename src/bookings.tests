import ./protocol
import ./samples { bookings_json, sample_bookings }

// Loads the sample file with one piece of its text replaced.
fn load_with(from: Str, to: Str) -> Bookings {
  Bookings(json.decode<BookingsFile>(bookings_json.replace(from, to)))
}

test "a booking is found by its reference and a surname, in any case" {
  day = sample_bookings()
  expect day.find("k7qx2m", "RIVERA")?.travelers.size == 3
  expect day.find("P3LD9W", "De Groot") is not none
  expect day.find("B5ZN4T", "MÜLLER") is not none
  expect day.find("K7QX2M", "de Groot") is none
  expect day.find("K7QX2M", "") is none
  expect day.find("AAAAAA", "Rivera") is none
}

// Whether a kiosk that sends `typed` finds a booking whose surname is `booked`.
fn is_found(booked: Str, typed: Str) -> Bool {
  :party(lookup) = protocol.parse("PARTY P3LD9W {typed}") else return false
  load_with("de Groot", booked).find(lookup.reference, lookup.surname) is not none
}

test "a surname that was booked with two spaces can be found" {
  expect is_found("de  Groot", each("de  Groot", "de Groot"))
  expect not is_found("de  Groot", each("de", "Groot"))
}

test is_found {
  "O’Brien-Smith", "obrien smith"  => true
  "O’Brien-Smith", "O'Brien-Smith" => true
  "Işık", "ISIK"                   => true
  "Işık", "IŞIK"                   => true
  "Sørensen", "SORENSEN"           => true
  "Wałęsa", "Walesa"               => true
  "St. John", "stjohn"             => true
}

table Piece      | spelling: Str {
  letter         | "a"
  capital        | "İ"
  accent         | "\u{301}"
  hyphen         | "-"
  space          | " "
  no_break_space | "\u{a0}"
  wide_space     | "\u{3000}"
}

type Pieces = List<Piece> where it.size <= 15

test "any surname is found as it was booked, and with plain spaces" (
  before: Pieces,
  after: Pieces,
) {
  booked = (before + [:letter] + after).map(piece => piece.spelling).join("")
  expect is_found(booked, booked)
  expect is_found(booked, booked.replace("\u{a0}", " ").replace("\u{3000}", " "))
  expect not is_found(booked, booked + "a")
}

test "a file that contradicts itself is refused" {
  expect load_with(`"number": "KA88"`, `"number": "KA410"`) fails :repeated_flight("KA410")
  expect load_with("P3LD9W", "K7QX2M") fails :repeated_booking("K7QX2M")
  expect load_with(`["KA12",`, `["KA13",`) fails :unknown_flight("B5ZN4T", "KA13")
  expect load_with(`["KA12", "KA700", "KA702"]`, "[]") fails :flight_count("B5ZN4T")
  expect load_with("business", "infant") fails json.Error { path: "bookings[2].travelers", .. }
}

test "a name can't hold a line break" { expect load_with("Ana", `Ana\nOK`) fails json.Error { .. } }
