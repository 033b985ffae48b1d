// A visit as far as its quote: identifying the party, the questions, and weighing.
import server/scenarios { write_bytes }
import ../main { with_server }
import ./kiosks { answer_safely, begin, begin_and_quote, outline, send, status, toms_tag, weigh }
import ./sample_day { riveras, tom, zoe }

with scenarios

// ## Identifying the party

test "PARTY lists the flights and the travelers" {
  with_server(() => {
    expect send("a", "PARTY p3ld9w DE GROOT") == """
      FLIGHT KA410 MAN-ORD max_kg=32.0 max_cm=280
      FLIGHT KA88 ORD-ASE max_kg=30.0 max_cm=203
      TRAVELER 1 fare=standard name=Tom de Groot
      ASK packed Did you pack all these bags yourselves?
      OK party
      """
  })
}

test "a wrong surname looks the same as a wrong reference" {
  with_server(() => {
    expect status("a", "PARTY {riveras.reference} Smith") == "ERR not_found"
    expect send("a", "PARTY {riveras.reference} Smith") == send("a", "PARTY ZZZZZZ Smith")
    expect status("a", "PARTY {riveras.reference}") == "ERR bad_arguments"
  })
}

test "a surname can be typed on a plain keyboard, and is shown as it was booked" {
  with_server(() => {
    reply = send("a", "PARTY {zoe.reference} MULLER")
    expect reply.contains(" name=Zoë Müller\n") and reply.ends_with("\nOK party")
    for surname in ["Mueller", "Mull", "-"] {
      expect status("a", "PARTY {zoe.reference} {surname}") == "ERR not_found"
    }

    expect status("a", "PARTY {riveras}") == "OK party"
    expect status("a", "JOIN {tom.reference} DEGROOT") == "OK party"
  })
}

test "a failed lookup still ends the last party's visit" {
  with_server(() => {
    expect status("a", "PARTY {riveras}") == "OK party"
    expect status("a", "PARTY {riveras.reference} Smith") == "ERR not_found"
    expect status("a", "ANSWER packed yes") == "ERR no_party"
  })
}

test "a malformed PARTY still ends the last party's visit" {
  malformed = each("PARTY", "PARTY {zoe.reference}")
  with_server(() => {
    begin_and_quote("a", tom, "red 25")
    expect status("a", malformed) == "ERR bad_arguments"
    expect status("a", "BAG blue 20 70x45x28") == "ERR no_party"
    expect status("a", "ACCEPT 1") == "ERR no_party"
  })
}

// ## Questions

test "each question is asked until it gets the safe answer" {
  with_server(() => {
    expect status("a", "PARTY {riveras}") == "OK party"
    expect send("a", "ANSWER packed yes").starts_with("ASK others ")
    expect send("a", "ANSWER others no").starts_with("ASK dangerous ")
    expect send("a", "ANSWER dangerous yes") == """
      ADVICE dangerous Please take them out.
      ASK dangerous Do the bags hold spare batteries, fuel or gas?
      OK answered
      """
    expect send("a", "ANSWER dangerous no") == "OK answered"
    expect send("a", "ANSWER packed no").contains("ASK packed ")
    expect status("a", "ANSWER packed maybe") == "ERR bad_arguments"
  })
}

test "an answer that's refused doesn't leave an earlier one in force" {
  (refused, asked) = each(
    ("ANSWER dangerous YES", "dangerous"),
    ("ANSWER dangerous yes gas", "dangerous"),
    ("ANSWER dangerous", "dangerous"),
    ("ANSWER danger yes", "packed"),
    ("ANSWER", "packed"),
  )
  with_server(() => {
    begin_and_quote("a", tom, "red 25")
    expect status("a", refused) == "ERR bad_arguments"
    expect status("a", "ACCEPT 1") == "ERR stale_quote"
    expect status("a", "QUOTE") == "ERR unanswered"
    expect send("a", "ANSWER others no").starts_with("ASK {asked} ")

    answer_safely("a")
    expect status("a", "QUOTE") == "OK quote"
    expect send("a", "ACCEPT 2") == "{toms_tag}\nOK accepted fee=45"
  })
}

// ## Weighing

test "a label names one bag, which can be reweighed or removed" {
  with_server(() => {
    expect status("a", "BAG red 20 70x45x28") == "ERR no_party"
    expect status("a", "PARTY {riveras}") == "OK party"
    expect send("a", "BAG red 20 70x45x28") == "OK weighed bags=1"
    expect send("a", "STROLLER pram 8.5 95x50x30") == "OK weighed bags=2"
    expect send("a", "BAG red 21 70x45x28") == "OK weighed bags=2"
    expect send("a", "REMOVE red") == "OK removed bags=1"
    expect status("a", "REMOVE red") == "ERR no_such_bag"
  })
}

test "weighing a bag names each flight whose limit it's over" {
  with_server(() => {
    expect status("a", "PARTY {riveras}") == "OK party"
    expect send("a", "BAG red 30 103x50x50") == "OK weighed bags=1"
    expect send("a", "BAG red 30.1 104x50x50") == """
      LIMIT red flight=KA88 max_kg=30.0
      LIMIT red flight=KA88 max_cm=203
      OK weighed bags=1
      """
  })
}

test "a party with the most bags can still reweigh one" {
  with_server(() => {
    expect status("a", "PARTY {riveras}") == "OK party"
    for index in 0..24 {
      expect status("a", "BAG b{index} 20 70x45x28") == "OK weighed"
    }

    expect status("a", "BAG another 20 70x45x28") == "ERR too_many_bags"
    expect send("a", "BAG b0 21 70x45x28") == "OK weighed bags=24"
  })
}

// ## Readings that are refused

test "a bag whose last reading was refused gets no tag for an earlier one" {
  refused = each(
    "BAG a 46.25 70x45x28",
    "BAG a 10000 70x45x28",
    "BAG a 20 70x45x280.5",
    "BAG a 46 kg 70x45x28",
    "BAG a",
    "STROLLER a 46.25 70x45x28",
  )
  with_server(() => {
    begin_and_quote("a", zoe, "a 20")
    expect status("a", refused) == "ERR bad_arguments"
    expect status("a", "ACCEPT 1") == "ERR stale_quote"
    expect send("a", "QUOTE") == """
      REWEIGH a
      ERR misread A bag's last reading was refused. Weigh it again or remove it.
      """
    expect status("a", "ACCEPT 2") == "ERR stale_quote"

    weigh("a", "a 31.5")
    expect status("a", "QUOTE") == "OK quote"
    expect send("a", "ACCEPT 2").starts_with("TAG 0000000001 bag=a kg=31.5 ")
  })
}

test "after a reading with no usable label, no bag gets a tag for an earlier one" {
  refused = each("BAG Red 46 70x45x28", "BAG 46 70x45x28", "BAG 46.25 70x45x28", "BAG")
  with_server(() => {
    expect status("a", refused) == "ERR bad_arguments"
    begin_and_quote("a", tom, "red 20")
    expect status("a", refused) == "ERR bad_arguments"
    expect status("a", "ACCEPT 1") == "ERR stale_quote"
    expect send("a", "QUOTE").starts_with("REWEIGH red\nERR misread ")

    weigh("a", "red 25")
    expect status("a", "QUOTE") == "OK quote"
    expect send("a", "ACCEPT 2") == "{toms_tag}\nOK accepted fee=45"
  })
}

type Damage = intact | dropped | quoted | too_long

fn Damage.apply(self, field: Str) -> Text {
  match self {
    :intact => field
    :dropped => ""
    :quoted => "'{field}'"
    :too_long => field + "0".repeat(20)
  }
}

test "a bag that reads over the limit gets no tag, whichever fields are damaged" {
  label = each("red", "2")
  with_server(() => {
    begin_and_quote("a", tom, "other 20")
    weigh("a", "{label} 20")
    expect status("a", "QUOTE") == "OK quote"

    var line = "BAG"
    for field in [label, "46", "70x45x28"] { line.add(" {each(Damage.all).apply(field)}") }

    _ = send("a", line)
    expect status("a", "ACCEPT 2") == "ERR stale_quote"
    reply = send("a", "QUOTE")
    expect reply.contains("REWEIGH {label}\n") or reply.starts_with("LIMIT {label} ")
    expect status("a", "ACCEPT 3") == "ERR stale_quote"
  })
}

test "a refused reading of a new bag only cancels the quote" {
  refused = each("BAG blue 46.25 70x45x28", "BAG blue", "BAG 2 0.0 70x45x28")
  with_server(() => {
    expect status("a", refused) == "ERR bad_arguments"
    begin_and_quote("a", tom, "red 25")
    expect status("a", refused) == "ERR bad_arguments"
    expect status("a", "ACCEPT 1") == "ERR stale_quote"
    expect status("a", "QUOTE") == "OK quote"
    expect send("a", "ACCEPT 2") == "{toms_tag}\nOK accepted fee=45"
  })
}

test "a reading that's too long or isn't text ends the visit" {
  line = each(concat(["BAG red 46 70x45x28", " ".repeat(600)]), concat(["BAG red 4", [0xff]]))
  with_server(() => {
    begin_and_quote("a", tom, "red 25")
    reply = write_bytes("a", concat([line, "\nACCEPT 1\n"]), 10s)
    expect reply.is_closed() and not reply.bytes().contains("TAG")
    expect status("b", "PARTY {tom}") == "OK party"
  })
}

// ## Quotes

test "a quote says whose allowance each bag uses, and what it pays" {
  with_server(() => {
    begin("a", [riveras], ["red 20", "small 9.5"])
    expect status("a", "BAG skis 29 160x20x20") == "OK weighed"
    expect send("a", "QUOTE") == """
      ASSIGN red kg=20.0 traveler=1 allowance=included extra=0 overweight=0 oversize=0
      ASSIGN small kg=9.5 traveler=3 allowance=included extra=0 overweight=0 oversize=0
      ASSIGN skis kg=29.0 traveler=1 allowance=included extra=0 overweight=45 oversize=80
      SHIFT kg=6.0 from=skis to=small
      REPACKED fee=120
      OK quote number=1 fee=125
      """
  })
}

test "a quote needs every answer and a bag" {
  with_server(() => {
    begin("a", [tom], [])
    expect status("a", "QUOTE") == "ERR no_bags"
    weigh("a", "red 20")
    expect status("a", "ANSWER others yes") == "OK answered"
    expect status("a", "QUOTE") == "ERR unanswered"
    expect status("a", "ANSWER others no") == "OK answered"
    expect send("a", "QUOTE").ends_with("OK quote number=1 fee=0")
  })
}

test "there's no quote while a bag is over the second flight's limit" {
  with_server(() => {
    begin("a", [tom], ["red 30.1"])
    expect send("a", "QUOTE") == """
      LIMIT red flight=KA88 max_kg=30.0
      ERR over_limit A bag is over a flight's limit. Repack it or remove it.
      """
    weigh("a", "red 30")
    expect send("a", "QUOTE").ends_with("OK quote number=1 fee=45")
  })
}

test "a party with a bag over the limit is told how to repack it" {
  with_server(() => {
    begin("a", [riveras], ["red 31", "blue 12"])
    expect send("a", "QUOTE") == """
      LIMIT red flight=KA88 max_kg=30.0
      SHIFT kg=8.0 from=red to=blue
      REPACKED fee=0
      ERR over_limit A bag is over a flight's limit. Repack it or remove it.
      """
    for bag in ["red 23", "blue 20"] { weigh("a", bag) }
    expect send("a", "QUOTE").ends_with("oversize=0\nOK quote number=1 fee=0")
  })
}

test "a quote is refused for its answers, then for refused readings, and then for a limit" {
  misread = "ERR misread A bag's last reading was refused. Weigh it again or remove it."
  with_server(() => {
    expect status("a", "PARTY {tom}") == "OK party"
    for bag in ["a 31", "b 30"] { weigh("a", bag) }
    expect status("a", "BAG") == "ERR bad_arguments"
    expect send("a", "QUOTE").starts_with("ERR unanswered ")

    answer_safely("a")
    expect send("a", "QUOTE") == "REWEIGH a\nREWEIGH b\n{misread}"
    weigh("a", "a 31")
    expect send("a", "QUOTE") == "REWEIGH b\n{misread}"
    expect status("a", "REMOVE b") == "OK removed"
    expect send("a", "QUOTE").starts_with("LIMIT a flight=KA88 max_kg=30.0\nERR over_limit ")
    weigh("a", "a 30")
    expect send("a", "QUOTE").ends_with("OK quote number=1 fee=45")
  })
}

// ## Which quote stands

test "any change cancels the quote, even weighing a bag the same" {
  change =
    each("BAG red 25 70x45x28", "BAG blue 5 70x45x28", "REMOVE red", "ANSWER others yes", "QUOTE")
  with_server(() => {
    begin_and_quote("a", tom, "red 25")
    expect send("a", change).contains("OK ")
    expect status("a", "ACCEPT 1") == "ERR stale_quote"
  })
}

test "a malformed JOIN, REMOVE, QUOTE, ACCEPT or QUIT leaves the quote standing" {
  malformed = [
    "JOIN {riveras.reference}",
    "REMOVE",
    "REMOVE A",
    "QUOTE now",
    "ACCEPT",
    "ACCEPT one",
    "QUIT now",
  ]
  with_server(() => {
    begin_and_quote("a", tom, "a 25")
    for request in malformed { expect status("a", request) == "ERR bad_arguments" }
    expect status("a", "REMOVE b") == "ERR no_such_bag"
    expect outline(send("a", "ACCEPT 1")) == "TAG 1 a, OK accepted fee=45"
  })
}

test "a bag that's reweighed over the limit gets no tag" {
  with_server(() => {
    begin_and_quote("a", tom, "red 20")
    weigh("a", "red 31")
    expect status("a", "QUOTE") == "ERR over_limit"
    for number in 0..3 { expect status("a", "ACCEPT {number}") == "ERR stale_quote" }

    weigh("a", "red 25")
    expect status("a", "QUOTE") == "OK quote"
    expect status("a", "ACCEPT 1") == "ERR stale_quote"
    expect send("a", "ACCEPT 2") == "{toms_tag}\nOK accepted fee=45"
  })
}

test "the last party's quote number doesn't accept the next party's quote" {
  with_server(() => {
    begin_and_quote("a", tom, "red 25")
    begin_and_quote("a", riveras, "blue 20")
    expect status("a", "ACCEPT 1") == "ERR stale_quote"
    expect status("a", "ACCEPT 2") == "OK accepted"
  })
}
