import ./protocol
import ./samples { bookings_json, sample_bookings }

// Loads the sample file with one piece of its text replaced.
fn load_with(from: Str, to: Str) -> Bookings {
  Bookings(json.decode<BookingsFile>(bookings_json.replace(from, to)))
}

test "a booking is found by its reference and a surname, in any case" {
  day = sample_bookings()
  expect day.find("k7qx2m", "RIVERA")?.travelers.size == 3
  expect day.find("P3LD9W", "De Groot") is not none
  expect day.find("B5ZN4T", "MÜLLER") is not none
  expect day.find("K7QX2M", "de Groot") is none
  expect day.find("K7QX2M", "") is none
  expect day.find("AAAAAA", "Rivera") is none
}

// Whether a kiosk that sends `typed` finds a booking whose surname is `booked`.
fn is_found(booked: Str, typed: Str) -> Bool {
  :party(lookup) = protocol.parse("PARTY P3LD9W {typed}") else return false
  load_with("de Groot", booked).find(lookup.reference, lookup.surname) is not none
}

test "a surname that was booked with two spaces can be found" {
  expect is_found("de  Groot", each("de  Groot", "de Groot"))
  expect not is_found("de  Groot", each("de", "Groot"))
}

test is_found {
  "O’Brien-Smith", "obrien smith"  => true
  "O’Brien-Smith", "O'Brien-Smith" => true
  "Işık", "ISIK"                   => true
  "Işık", "IŞIK"                   => true
  "Sørensen", "SORENSEN"           => true
  "Wałęsa", "Walesa"               => true
  "St. John", "stjohn"             => true
  "Þórðarson", "THORDARSON"        => true
  "Ħili", "hili"                   => true
}

table Piece      | spelling: Str {
  letter         | "a"
  capital        | "İ"
  accent         | "\u{301}"
  hyphen         | "-"
  space          | " "
  no_break_space | "\u{a0}"
  wide_space     | "\u{3000}"
}

type Pieces = List<Piece> where it.size <= 15

test "any surname is found as it was booked, and with plain spaces" (
  before: Pieces,
  after: Pieces,
) {
  booked = (before + [:letter] + after).map(piece => piece.spelling).join("")
  expect is_found(booked, booked)
  expect is_found(booked, booked.replace("\u{a0}", " ").replace("\u{3000}", " "))
  expect not is_found(booked, booked + "a")
}

// Each of `chars` counts as `plain`. The last six rows aren't Latin, so their marks count.
table Glyph   | plain: Str | chars: Str {
  a           | "a"        | "aAäÅąẬ"
  e           | "e"        | "eEéĘệ"
  i           | "i"        | "iIıİï"
  o           | "o"        | "oOøØǿőỢ"
  l           | "l"        | "lLłŁľ"
  d           | "d"        | "dDđĐďðÐ"
  h           | "h"        | "hHħĦĥ"
  t           | "t"        | "tTț"
  th          | "th"       | "þÞ"
  s           | "s"        | "sSşȘš"
  ae          | "ae"       | "æÆǣ"
  oe          | "oe"       | "œŒ"
  ss          | "ss"       | "ßẞ"
  space       | ""         | " \u{a0}\u{3000}"
  hyphen      | ""         | "-\u{ad}\u{2010}\u{2011}"
  full_stop   | ""         | "."
  apostrophe  | ""         | "'’‘ʼ"
  comma       | ","        | ","
  cyrillic_i  | "и"        | "иИ"
  short_i     | "й"        | "йЙ"
  alpha       | "α"        | "αΑ"
  alpha_tonos | "ά"        | "άΆ"
  ka          | "か"       | "か"
  ga          | "が"       | "が"
}

data Written { glyph: Glyph, choice: u8, is_decomposed: Bool }
type Spelling = List<Written> where it.size <= 15

// It has a full stop, since a surname can't be blank.
fn as_written(name: Spelling) -> Text {
  "."
    + name
      .map(each => {
        chars = each.glyph.chars.char_list()
        text = "{chars[each.choice % chars.size]}"
        if each.is_decomposed { unicode.nfd(text) } else { text }
      })
      .join("")
}

fn as_plain(name: Spelling) -> Text { name.map(each => each.glyph.plain).join("") }

test "any surname is found by its plain letters" (name: Spelling) {
  expect is_found("{as_written(name)}x", "{as_plain(name)}x")
  expect is_found("x{as_plain(name)}", "x{as_written(name)}")
}

test "a surname with one glyph changed is found only if its plain letters are the same" (
  name: Spelling,
  other: Written,
) {
  for at in 0..name.size {
    var typed = copy name
    typed[at] = other
    expect is_found(as_written(name), as_written(typed)) == (as_plain(name) == as_plain(typed))
  }
}

test "every glyph matches its own plain letters, and no other's" {
  booked = each(Glyph.all)
  for c in booked.chars.chars {
    day = load_with("de Groot", "x{c}")
    for typed in Glyph.all {
      expect (day.find("P3LD9W", "x{typed.plain}") is not none) == (typed.plain == booked.plain)
    }
  }
}

test "a surname of any script, or of punctuation alone, is found in any case or normal form" {
  booked =
    each("-", ".", "’", "\u{301}", "李", "김", "शर्मा", "Παπαδόπουλος", "ᾳ", "a\u{345}", "ŉ", "Þórð")
  for typed in [Text(booked), unicode.upper(booked), unicode.fold_full(booked)] {
    expect is_found(booked, unicode.nfc(typed)) and is_found(booked, unicode.nfd(typed))
  }

  expect not is_found(booked, each("x", "王"))
}

// So any two surnames that have the same strict form find each other.
test "any surname matches its form with only case and spacing evened out" (
  name: Spelling,
  pieces: Pieces,
  text: Text,
) {
  surname = as_written(name) + pieces.map(piece => piece.spelling).join("") + text
  strict = unicode.name_key(unicode.words(surname).join(" "))
  expect surname_key(strict) == surname_key(surname)
}

test "a file that contradicts itself is refused" {
  expect load_with(`"number": "KA88"`, `"number": "KA410"`) fails :repeated_flight("KA410")
  expect load_with("P3LD9W", "K7QX2M") fails :repeated_booking("K7QX2M")
  expect load_with(`["KA12",`, `["KA13",`) fails :unknown_flight("B5ZN4T", "KA13")
  expect load_with(`["KA12", "KA700", "KA702"]`, "[]") fails :flight_count("B5ZN4T")
  expect load_with("business", "infant") fails json.Error { path: "bookings[2].travelers", .. }
}

test "a name can't hold a line break" { expect load_with("Ana", `Ana\nOK`) fails json.Error { .. } }
