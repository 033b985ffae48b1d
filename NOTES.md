# Notes

## Rules that must always hold
1. We pay the lowest fee that our allowances permit, in whatever order we weigh our bags, and no allowance is
   used twice.
2. Reweighing a bag replaces its weight and cancels the old quote, so we only ever accept a fee for the bags as
   they are now. If the new reading is refused, the old one no longer counts either.
3. Nobody gets a tag before the required questions are answered. If a new answer is refused, the old one no
   longer counts.
4. If we shift weight as suggested, we pay what the suggestion said, and every bag can fly.
5. No kiosk is ever sent a tag, or told to keep one, for other flights than we're now booked on, for a bag above
   one of their limits, or in the name of someone who isn't now in our party. `CHECKED` and `VOID` lines only
   give a tag's number, so they may be about such a tag.
6. A tag lists every place where we must collect the bag, and no other.
7. Each checked bag has exactly one live tag. A voided tag never returns, and its number is never reused.
8. A reprinted tag reads exactly as it did when it was issued. Asking for one never changes our check-in, what
   we owe, or the visit in progress.
9. A booking has one check-in at a time. It survives a crash or a change of flights, and so do its tags. Only an
   accepted amendment replaces or removes it, and even in a crash, that's saved for all our bookings or none.
10. We're never charged twice. However often our flights change or we amend, at however many kiosks, our payments
    less our refunds equal the saved fee: what one check-in of those bags would have cost when we last accepted.
    If kiosks use receipts and settle each saved one once, that holds whichever replies are lost.
11. Once `OUTCOME` says saved or not saved, that answer never changes, even after a crash or a disk fault.
12. Our surname finds our booking if it's typed as booked, in any case or spacing, even if it's only punctuation.

## Other rules
These are the ones that neither SPEC.md nor README.md gives.

### Identifying a party
- A reference matches in any case. Anyone's surname on the booking will do, and a wrong surname gets the same
  reply as a wrong reference.
- In a surname, spaces of every kind are ignored, and so are the hyphens U+00AD, U+2010 and U+2011. Dashes count,
  as do marks on letters that aren't Latin.
- A surname of which nothing is left, such as `-`, matches any other like it, such as `.`.

### A visit
- A `PARTY` or `AMEND` that's malformed or refused still ends the last visit. So does losing the connection.
- A line that's over 512 bytes or isn't UTF-8 isn't a request, so it ends the visit even if it begins with
  `REPRINT` or `OUTCOME`.
- A `JOIN`, `REMOVE`, `QUOTE`, `ACCEPT` or `QUIT` with bad arguments changes nothing.
- The questions can be answered in any order, before or after weighing.
- A worrying answer can be changed, and blocks any quote for bags until it is. No agent is alerted.

### Weighing
- A weight is 0.1 to 9999.9 kg, and one that's finer than a tenth is refused and not rounded. A side is 1 to
  9999 cm. A bag that's exactly at a limit or a step is within it.
- A well-formed new label always means a new bag, so a kiosk that sends `rde` for `red` leaves red's earlier
  reading in force.
- A refused reading with a new label doesn't add a bag, so the others can be checked in without it.
- If a reading lacks a field and its first begins with a digit, its label counts as missing.

### Quotes and advice
- A party with no bags gets no quote, unless it's amending.
- When sharings tie for the lowest fee, which traveler gets a bag may depend on the order of weighing.
- Repacking advice reaches the lowest fee that shifting can, however small the saving, by moving the least
  weight. It never involves a stroller or asks whether things will fit. There's none while some bag couldn't fly
  anyway.
- Advice doesn't empty a bag, so a basic fare with two 5 kg bags pays $110, and isn't told that one bag would
  cost $40.

### Check-ins and amendments
- Tag numbers count up from 1, and check-ins never expire.
- A booking can only leave a party's check-in if that's canceled.
- An amendment uses the fares as now loaded, so a changed fare can make money due with the same bags.
- If a check-in's bookings now have more than 12 travelers between them, `AMEND` gets `ERR party_too_large`,
  unless `ERR flights_changed` applies too. Tags that are good can still be reprinted.
- In an amendment, `ACCEPT` of a quote that doesn't stand gets `ERR stale_quote`, even if the check-in has
  changed. The visit goes on after that, and after `ERR checked_in` or `ERR down`.
- An amendment that changes nothing, or one that's been undone, doesn't supersede another kiosk's.

### Receipts
- Receipts are never dropped, and their number isn't limited.
- An `ACCEPT` that's refused doesn't use its receipt up, though one that gets `ERR down` may have.
- While the disk is full or failing, a receipt that's used up keeps its `OUTCOME` and its `ERR receipt_used`.
  `OUTCOME` of any other gets `ERR down`, since `OK not_saved` has to be saved too.
