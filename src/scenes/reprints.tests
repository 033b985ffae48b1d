// Reprinting one tag.
import tasks
import server/scenarios { set_disk_fault }
import ../main { with_server }
import ./kiosks {
  accept_amendment, amend, amend_and_join, begin_and_quote, check_in, get_quote, live_tags,
  not_found, outline, reprint_of, send, status,
}
import ./sample_day { restart_with, riveras, tom, zoe }

with scenarios

test "one tag is reprinted at any kiosk, with no visit, fee or new number" {
  reprinted = """
    TAG 0000000002 bag=b kg=15.0 route=KA410:MAN-ORD,KA88:ORD-ASE collect=ORD:customs,ASE:destination name=Tom de Groot
    OK reprinted
    """
  with_server(() => {
    check_in([tom], ["a 20", "b 15"], fee: 40)
    expect send("b", "REPRINT 0000000002 de Groot") == reprinted
    expect send("b", "REPRINT 2 DEGROOT") == reprinted

    restart_with(_ => {})
    expect send("a", "REPRINT 2 DEGROOT") == reprinted
    expect status("a", "QUOTE") == "ERR no_party"
    expect live_tags("a", tom) == "TAG 1 a, TAG 2 b, OK checked_in fee=40"
    check_in([zoe], ["z 20"], fee: 0)
    expect live_tags("a", zoe) == "TAG 3 z, OK checked_in fee=0"
  })
}

test "any surname in the party will do, and a wrong one looks the same as a wrong number" {
  with_server(() => {
    issued = check_in([riveras, tom], ["a 20", "STROLLER pram 8.4 70x45x28"])
    pram = reprint_of(issued, 2)
    expect pram.contains(" collect=ORD:aircraft_door,ASE:aircraft_door ")
    for surname in ["Rivera", "de Groot"] { expect send("a", "REPRINT 2 {surname}") == pram }
    for wrong in ["2 Muller", "3 Rivera", "0 Rivera", "9999999999 Rivera"] {
      expect send("a", "REPRINT {wrong}") == not_found
    }
  })
}

test "a reprint leaves another party's quote standing, even if it's refused or malformed" {
  with_server(() => {
    issued = check_in([tom], ["a 20"])
    begin_and_quote("b", zoe, "z 20")
    expect send("b", "REPRINT 1 de Groot") == reprint_of(issued, 1)
    expect send("b", "REPRINT 1 Smith") == not_found
    for short in ["REPRINT", "REPRINT 1"] { expect status("b", short) == "ERR bad_arguments" }
    for number in ["a", "-1", "00000000001", "+1", "1.0", "0_1", "١"] {
      expect status("b", "REPRINT {number} de Groot") == "ERR bad_arguments"
    }

    expect outline(send("b", "ACCEPT 1")) == "TAG 2 z, OK accepted fee=0"
  })
}

test "an amendment makes no difference to a reprint until it's accepted" {
  with_server(() => {
    issued = check_in([tom], ["a 20"])
    amend("a", tom, ["b 15"])
    accept = get_quote("a", "fee=40 due=40 refund=0")
    for kiosk in ["a", "b"] {
      expect send(kiosk, "REPRINT 1 de Groot") == reprint_of(issued, 1)
      expect send(kiosk, "REPRINT 2 de Groot") == not_found
    }

    amended = send("a", accept)
    expect outline(amended) == "KEEP 1 a, TAG 2 b, OK amended fee=40 due=40 refund=0"
    expect send("a", "REPRINT 1 de Groot") == reprint_of(issued, 1)
    expect send("a", "REPRINT 2 de Groot") == reprint_of(amended, 2)
  })
}

test "a booking that joins by an amendment can reprint the tags that were kept" {
  with_server(() => {
    issued = check_in([tom], ["a 20"])
    expect issued.contains(" name=Tom de Groot\n")
    expect send("a", "REPRINT 1 Rivera") == not_found
    amend_and_join("a")
    expect send("a", "REPRINT 1 Rivera") == not_found
    expect accept_amendment("a", "fee=0 due=0 refund=0") == "KEEP 1 a"
    expect send("a", "REPRINT 1 Rivera") == reprint_of(issued, 1)
  })
}

test "a voided tag isn't reprinted, even once the same bag is checked in again" {
  with_server(() => {
    issued = check_in([tom], ["a 20"])
    amend("a", tom, ["a 21"])
    expect send("a", "REPRINT 1 de Groot") == reprint_of(issued, 1)
    expect accept_amendment("a", "fee=0 due=0 refund=0") == "VOID 1 a, TAG 2 a"
    expect send("a", "REPRINT 1 de Groot") == not_found

    amend("a", tom, [])
    expect status("a", "REMOVE a") == "OK removed"
    expect accept_amendment("a", "fee=0 due=0 refund=0") == "VOID 2 a"
    check_in([tom], ["a 20"], fee: 0)
    restart_with(_ => {})
    for number in [1, 2] { expect send("a", "REPRINT {number} de Groot") == not_found }
    expect status("a", "REPRINT 3 de Groot") == "OK reprinted"
  })
}

test "while the disk is full, the saved tag is reprinted and the unsaved one isn't" {
  with_server(() => {
    issued = check_in([tom], ["a 20"])
    amend("a", tom, ["a 21"])
    accept = get_quote("a", "refund=0")
    set_disk_fault(:full)
    expect status("a", accept) == "ERR down"
    expect send("a", "REPRINT 1 de Groot") == reprint_of(issued, 1)
    expect send("a", "REPRINT 2 de Groot") == not_found
    set_disk_fault(:ok)
    expect status("a", accept) == "OK amended"
  })
}

test "reprints that race an amendment always get its kept tag, and never a mixed-up one" {
  with_server(() => {
    issued = check_in([tom], ["a 20", "b 15"])
    amend("kiosk-0", tom, ["a 21"])
    accept = get_quote("kiosk-0", "refund=0")

    replies = simulate(only: [], () => tasks.map_index(4, i => {
      send("kiosk-{i}", if i == 0 { accept } else { "REPRINT {i} de Groot" })
    }))

    expect outline(replies[0]) == "VOID 1 a, KEEP 2 b, TAG 3 a, OK amended fee=40 due=0 refund=0"
    expect replies[1] == reprint_of(issued, 1) or replies[1] == not_found
    expect replies[2] == reprint_of(issued, 2)
    expect replies[3] == reprint_of(replies[0], 3) or replies[3] == not_found
  })
}
