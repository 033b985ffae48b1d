# Notes

## Open questions
SPEC.md is a brief, so these were decided here. The owner may want other answers.
- **Where do bookings come from?** From a file that the server reads as it starts, with one day's
  departures.
- **Who takes the money?** The kiosk. The server only records the fee that was accepted.
- **Can a party come back with another bag?** Not at a kiosk. A booking is checked in once, so that
  its allowance isn't used twice, and later changes are for the desk.
- **Is a worrying answer final?** No. It blocks the quote until it's changed, since the traveler may
  have pressed the wrong button or taken the item out. No agent is alerted.
- **Do kiosks sign in?** No. A reference and a surname open a booking, and guesses aren't limited, so
  the server belongs on the airport's own network.
- **What if a reading is refused?** The bag with that label can't be quoted until it's reweighed or
  removed. If the label is missing or malformed, that goes for every bag. A well-formed new label
  always means a new bag, so a kiosk that sends `rde` for `red` leaves red's earlier reading in force.
  To catch that, the protocol would need one command to add a bag and another to reweigh it.
- **Should a booking's flights be checked for sense?** They aren't. A flight that's out of order or
  listed twice shows on the tag as an `airport_change`. Refusing it would stop the server from starting.
- **Should advice ever empty a bag?** It doesn't, so a basic fare with two 5 kg bags pays $110, and
  isn't told that one bag would cost $40.

## Rules that must always hold
1. We pay the lowest fee that our allowances permit, and no allowance is used twice.
2. The fee is the same in whatever order we weigh our bags.
3. Reweighing a bag replaces its weight and cancels the old quote, so we only ever accept a fee for
   the bags as they are now. If the new reading is refused, the old one no longer counts either.
4. No kiosk is ever sent a tag, new or repeated, for a bag above a limit of the flights that we're
   now booked on, or for other flights than those.
5. Nobody gets a tag before the required questions are answered. If a new answer is refused, the old
   one no longer counts.
6. We're never checked in or charged twice, and tags that we were given survive a crash.
7. If we shift weight as suggested, we pay what the suggestion said, and every bag can fly.
8. A tag lists every place where we must collect the bag, and no other.
9. A change of flights never loses our check-in or lets us be charged again.
10. Any surname that has found our booking still finds it. So it always matches as it was booked, in any
    case or spacing, even if it's only punctuation.

## Other rules
- A reference matches in any case. Anyone's surname on the booking will do, and a wrong surname gets
  the same reply as a wrong reference.
- In a surname, spaces of every kind are ignored, and so are the hyphens U+00AD, U+2010 and U+2011.
  Dashes count, as do marks on letters that aren't Latin.
- A surname of which nothing is left, such as `-`, matches any other like it, such as `.`.
- A `PARTY` that's malformed, or whose booking isn't found, still ends the last visit. So does losing
  the connection.
- The questions can be answered in any order, before or after weighing.
- A party with no bags gets no quote, so it doesn't use up its check-in.
- A weight is 0.1 to 9999.9 kg, and one that's finer than a tenth is refused and not rounded. A side
  is 1 to 9999 cm. A bag that's exactly at a limit or a step is within it.
- A refused reading with a new label doesn't add a bag, so the others can be checked in without it.
- If a reading lacks a field and its first begins with a digit, its label counts as missing.
- A `JOIN`, `REMOVE`, `QUOTE`, `ACCEPT` or `QUIT` with bad arguments changes nothing.
- When sharings tie for the lowest fee, which traveler gets a bag may depend on the order of weighing.
- Repacking advice reaches the lowest fee that shifting can, however small the saving, by moving the
  least weight. It never involves a stroller, empties a bag or asks whether things will fit. There's
  none while some bag couldn't fly anyway.
- Any booking in a party shows all of that party's tags, or none if any of them is no longer good.
- Tag numbers count up from 1, and check-ins are kept for good. The same reference on another date is
  another booking.
- The server doesn't compare the bookings' date with the clock.
- A booking has 1 to 8 flights, and at least one traveler who isn't an infant. One bad entry in the
  bookings file stops the server from starting.
