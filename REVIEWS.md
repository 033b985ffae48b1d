# Reviews

## 2027-01-07, at 237f9b0
These were tried on the built server, and nothing was wrong:
- 2,500 random parties of up to 5 bags, against a brute-force lowest fee and best repacking.
- 16 kiosks racing to check in, amend, cancel and reprint 12 bookings. The money and the tags added up. After
  each of 20 kills while busy, the saved fees and tags were still right.
- Bookings and data files cut short, linked data, a second server on the same data, failing writes, changed
  bookings, odd surnames and numbers, and a request cut short.
- Reprints among 30,000 check-ins, which were no slower, and 50 quotes for the largest party at once.

### Bugs, worst first
They use the sample bookings and new data. P3LD9W is de Groot's, and every bag is 70x45x28.

1. **After a lost reply, `PARTY` can show the old check-in, though the amendment is then saved.** One kiosk
   is enough.
   - Input: P3LD9W checks in `a` at 20 kg, for $0. Amend, give the safe answers, add `b` at 15 kg, and get
     the quote, `due=40`. Send its `ACCEPT` and close the connection without reading. At once, connect again
     and send `PARTY P3LD9W de Groot`.
   - Right: `PARTY` gives both tags and `fee=40`, or else the amendment is never saved. README.md says
     that `PARTY` shows whether it was saved, and rule 11 of NOTES.md that the payments equal the saved fee.
   - Seen, in 416 of 500 tries: `PARTY` gave `OK checked_in fee=0`, and a second one 30 ms later gave
     `fee=40`. A kiosk that follows README.md settles nothing on the first answer, so the $40 is never
     taken, and a new `AMEND` counts it as paid.
2. **Settling by `PARTY` can refund twice, or not charge, when another kiosk amends too.** TICKET.md chose
   this way to settle, but it doesn't keep rule 11 here.
   - Input: P3LD9W checks in `a` at 20 kg and `b` at 15 kg, for $40. Two kiosks each amend, give the safe
     answers, remove `b` and are quoted `fee=0 due=0 refund=40`. The first accepts, and refunds $40. The
     second sends `ACCEPT`, loses its connection, and asks `PARTY`.
   - Right: $40 is refunded in all, since that's what was paid and the saved fee is $0.
   - Seen: `PARTY` gave the tag for `a` and `fee=0`. Those are the second quote's bags and fee, so README.md
     has that kiosk refund $40 too.
   - The other way round: with just `a` checked in, one kiosk adds `b`, and loses the reply to an `ACCEPT`
     that's saved. Another removes `b`, and is told `refund=40`. The first then gets the tag and fee that
     its `AMEND` found, and takes nothing. The party paid $0 and is refunded $40.
3. **A tag from an early version is reprinted with other text.** NOTES.md already asks if any are in use.
   - Input: add a third flight, KA89 from ASE to ORD, to P3LD9W. Check in `a` at 20 kg with a build of
     48f9fb9. Then start today's build on that data, and send `REPRINT 1 de Groot`.
   - Right: `collect=ORD:customs,ORD:destination`, as it was issued. TICKET.md says that earlier versions'
     tags can be reprinted, and that a reprint reads exactly as issued.
   - Seen: `collect=ORD:customs:KA410,ORD:destination:KA89`.

### For the owner to decide
These could hurt a user. README.md or NOTES.md names all but the last, so they look deliberate.
- **A surname is enough to get a stranger's tags.** Counting up through 29,105 numbers found a party's tag,
  with its name and route, in under a second. Nothing slowed the guesses.
- **A `REPRINT` that isn't UTF-8, or is over 512 bytes, ends the visit.** `REPRINT 1 Müller` in Latin-1 closed
  the connection, and the answers and the quote were lost. TICKET.md says that a malformed one leaves them.
- **A party that's moved to another day pays twice.** P3LD9W paid $85, and with the file's date a day later,
  was charged $85 for the same bags. `AMEND` got `ERR not_checked_in`, so a kiosk can't refund the first.
- **A joined party is stuck if one booking leaves the file, or moves to other flights.** The other gets
  `ERR flights_changed` from `PARTY` and `AMEND`. It's told to see an agent, but no request can free it.
- **A good tag isn't reprinted while another bag can't fly.** With bags of 20 and 29 kg, and KA88's limit
  lowered to 25 kg, the 20 kg bag's `REPRINT` got `ERR flights_changed` until the party amended.
- **A mistyped label leaves the old weight in force.** After `BAG red 20 …`, `BAG rde 40 …` and `REMOVE rde`,
  red was quoted at 20 kg, on a route whose limit is 32 kg.
- **Flights that are out of order in the file give a wrong tag, with no warning.** With KA88 before KA410, a
  bag from MAN to ASE got `collect=ASE:airport_change,ORD:destination`.
- **`ERR down` says "Send ACCEPT again", but README.md says to ask `PARTY`.** By README.md, a second `ACCEPT`
  of an amendment that was saved doesn't repeat what's due. Only the wording was seen, not such a save.
