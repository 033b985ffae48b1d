# Reviews

## 2027-01-07, at 237f9b0
These were tried on the built server, and nothing was wrong:
- 2,500 random parties of up to 5 bags, against a brute-force lowest fee and best repacking.
- 16 kiosks racing to check in, amend, cancel and reprint 12 bookings. The money and the tags added up. After
  each of 20 kills while busy, the saved fees and tags were still right.
- Bookings and data files cut short, linked data, a second server on the same data, failing writes, changed
  bookings, odd surnames and numbers, and a request cut short.
- Reprints among 30,000 check-ins, which were no slower, and 50 quotes for the largest party at once.

### Bugs, worst first
They use the sample bookings and new data. P3LD9W is de Groot's, and every bag is 70x45x28.

1. **After a lost reply, `PARTY` can show the old check-in, though the amendment is then saved.** One kiosk
   is enough.
   - Input: P3LD9W checks in `a` at 20 kg, for $0. Amend, give the safe answers, add `b` at 15 kg, and get
     the quote, `due=40`. Send its `ACCEPT` and close the connection without reading. At once, connect again
     and send `PARTY P3LD9W de Groot`.
   - Right: `PARTY` gives both tags and `fee=40`, or else the amendment is never saved. README.md says
     that `PARTY` shows whether it was saved, and rule 11 of NOTES.md that the payments equal the saved fee.
   - Seen, in 416 of 500 tries: `PARTY` gave `OK checked_in fee=0`, and a second one 30 ms later gave
     `fee=40`. A kiosk that follows README.md settles nothing on the first answer, so the $40 is never
     taken, and a new `AMEND` counts it as paid.
2. **Settling by `PARTY` can refund twice, or not charge, when another kiosk amends too.** TICKET.md chose
   this way to settle, but it doesn't keep rule 11 here.
   - Input: P3LD9W checks in `a` at 20 kg and `b` at 15 kg, for $40. Two kiosks each amend, give the safe
     answers, remove `b` and are quoted `fee=0 due=0 refund=40`. The first accepts, and refunds $40. The
     second sends `ACCEPT`, loses its connection, and asks `PARTY`.
   - Right: $40 is refunded in all, since that's what was paid and the saved fee is $0.
   - Seen: `PARTY` gave the tag for `a` and `fee=0`. Those are the second quote's bags and fee, so README.md
     has that kiosk refund $40 too.
   - The other way round: with just `a` checked in, one kiosk adds `b`, and loses the reply to an `ACCEPT`
     that's saved. Another removes `b`, and is told `refund=40`. The first then gets the tag and fee that
     its `AMEND` found, and takes nothing. The party paid $0 and is refunded $40.
3. **A tag from an early version is reprinted with other text.** NOTES.md already asks if any are in use.
   - Input: add a third flight, KA89 from ASE to ORD, to P3LD9W. Check in `a` at 20 kg with a build of
     48f9fb9. Then start today's build on that data, and send `REPRINT 1 de Groot`.
   - Right: `collect=ORD:customs,ORD:destination`, as it was issued. TICKET.md says that earlier versions'
     tags can be reprinted, and that a reprint reads exactly as issued.
   - Seen: `collect=ORD:customs:KA410,ORD:destination:KA89`.

### For the owner to decide
These could hurt a user. README.md or NOTES.md names all but the last, so they look deliberate.
- **A surname is enough to get a stranger's tags.** Counting up through 29,105 numbers found a party's tag,
  with its name and route, in under a second. Nothing slowed the guesses.
- **A `REPRINT` that isn't UTF-8, or is over 512 bytes, ends the visit.** `REPRINT 1 Müller` in Latin-1 closed
  the connection, and the answers and the quote were lost. TICKET.md says that a malformed one leaves them.
- **A party that's moved to another day pays twice.** P3LD9W paid $85, and with the file's date a day later,
  was charged $85 for the same bags. `AMEND` got `ERR not_checked_in`, so a kiosk can't refund the first.
- **A joined party is stuck if one booking leaves the file, or moves to other flights.** The other gets
  `ERR flights_changed` from `PARTY` and `AMEND`. It's told to see an agent, but no request can free it.
- **A good tag isn't reprinted while another bag can't fly.** With bags of 20 and 29 kg, and KA88's limit
  lowered to 25 kg, the 20 kg bag's `REPRINT` got `ERR flights_changed` until the party amended.
- **A mistyped label leaves the old weight in force.** After `BAG red 20 …`, `BAG rde 40 …` and `REMOVE rde`,
  red was quoted at 20 kg, on a route whose limit is 32 kg.
- **Flights that are out of order in the file give a wrong tag, with no warning.** With KA88 before KA410, a
  bag from MAN to ASE got `collect=ASE:airport_change,ORD:destination`.
- **`ERR down` says "Send ACCEPT again", but README.md says to ask `PARTY`.** By README.md, a second `ACCEPT`
  of an amendment that was saved doesn't repeat what's due. Only the wording was seen, not such a save.

## 2027-01-07, second review, at def43fa
This one looked where the first didn't. The code is the same, so the three bugs above are still open. These
were tried on the built server, and nothing was wrong:
- 2,000 random parties of up to 12 travelers and 6 to 24 bags, with limits from 5 to 9999.9 kg, against a
  lowest fee worked out another way. All advice was followed, and for 865 parties every repacking was tried.
- One data folder passed among four earlier builds and today's, forward and back, with kills between. All
  11,200 tags were reprinted as issued, none shared a number, and old check-ins could be amended.
- A failed sync or write that the disk recovers from, SIGTERM in a slow save, and the data deleted while in use.
- 4,039 letters and marks in a surname, in each case and normal form. Odd weights, sizes and line endings,
  lines of 512 and 513 bytes, and 21 odd bookings files.
- 15 minutes of silence, a line that's never finished, and a kiosk that never reads its replies.

### Bugs, worst first
They use the sample bookings and new data, as above.

4. **After `ERR down`, `PARTY` can say that nothing was saved, and a restart then saves it.** It takes a disk
   that fails a sync and turns read-only. Unlike in bug 1, waiting before asking `PARTY` doesn't help.
   - Input: P3LD9W checks in `a` at 25 kg, for $45. Amend, give the safe answers, `REMOVE a`, and get the
     quote, `refund=45`. Make the disk fail, with
     `strace -f -p PID -e inject=fdatasync:error=EIO -e inject=ftruncate:error=EROFS`. `ACCEPT` gets
     `ERR down`. Ask `PARTY`, stop the server while the disk is still failing, and start it on a working one.
   - Right: if `PARTY` gives tag 1 and `fee=45`, they're still there after the restart. README.md says that
     `PARTY` shows whether it was saved, and rule 6 of NOTES.md that tags we were given survive a crash.
   - Seen: `PARTY` gave tag 1 and `fee=45`, so README.md has the kiosk refund nothing, and 10 seconds later
     `REPRINT` still gave the tag. After the restart, the check-in was gone and tag 1 got `ERR not_found`.
     Checking in the same bag cost $45 again, so the party paid $90 for a saved fee of $45, against rule 11.
   - Adding a bag with `due=40` went the same way, after SIGTERM or SIGKILL: `fee=0` before the restart, and
     both tags and `fee=40` after it. So did a first check-in: `OK party`, and then a tag and `fee=45`.
5. **Bug 1 also happens to a first check-in, so a cure for amendments alone would miss it.**
   - Input: slow the disk, with `-e inject=fdatasync:delay_enter=5000000`. P3LD9W is quoted $45 for `a` at
     25 kg. Send `ACCEPT`, give up after 2 seconds, connect again and send `PARTY P3LD9W de Groot`.
   - Right: the tag and `fee=45`, or else that check-in is never saved, since README.md says `PARTY` shows which.
   - Seen: `OK party`. The kiosk began again, and its `ACCEPT` got `ERR checked_in`. `PARTY` then gave the tag
     and `fee=45`, though the kiosk had been told both times that its quote wasn't saved.

### For the owner to decide
These could hurt a user, but follow from what README.md or NOTES.md says, or from what they leave open.
- **Tags are repeated in the name of someone who's no longer on the flight.** K7QX2M checked in two bags on
  Ana's allowance, and Ana was then moved to a booking of her own, to LHR. `PARTY` and `REPRINT` still gave her
  tags to ASE, though an amendment voids them and asks $85. She also checked in two more bags free.
- **A check-in can be refunded after its flight has left.** With a file dated five weeks ago, canceling gave
  `refund=85`. Nothing tells the server that a bag has been handed over, either.
- **Someone who has joined a party can take its refund.** Tom paid $45 net, with K7QX2M joined. Rivera's
  surname and reference were enough to void both his tags and get `refund=45`.
- **A party that owns up to dangerous goods can't cancel.** After `ANSWER dangerous yes`, the quote for no bags
  got `ERR unanswered`, and its tags could still be reprinted. Only changing the answer got the refund.
- **A day return is tagged straight back home.** MAN-LHR and LHR-MAN on one booking gave
  `collect=MAN:destination`, so the traveler has no bag in London. The file can't mark a stopover.
- **Some surnames can't be typed on a plain keyboard.** `Ka'aihue` didn't find `Kaʻaihue` (U+02BB), nor
  `O'Brien` `O´Brien`, nor `Mammadov` `Məmmədov`. A zero-width space in the file hid `de Groot` too.
- **One ordinary entry in the bookings file stops every kiosk.** The server refused to start for a traveler
  with no given name, a limit of 31.75 kg (70 lb), and two legs with one flight number, as a through flight has.
- **One caller can hold up everyone's quotes.** With 300 connections each asking for the largest party's
  quote, without answering the questions, a one-bag check-in took 9 seconds.
- **Replacing the data folder under a busy server loses check-ins that got their tags.** For under 0.3 seconds
  after it was swapped for a copy, saves still got `OK accepted`, and then `ERR down`. After a restart they
  were gone, and a tag's number was used again.
