# Baggage kiosk dialogue
This is a TCP server that takes an airline's kiosks through checking in a party's bags. It identifies the
party, asks the required questions, and shares the travelers' allowances out for the lowest fee. It suggests
weight to shift between bags, and issues tags once the party accepts a quote. A party can come back to amend
its check-in, or to reprint a spoiled tag. The kiosk takes the money and gives the refunds, and the server only
records the amounts.

## Running it
Build the server, and start it on the sample bookings. It saves its check-ins in the `--data` folder, which is
`data` by default.

    stet build
    tmp/main --listen 127.0.0.1:7400 --bookings sample/bookings.json --data data

In another terminal, play a kiosk that serves a family with five bags and a stroller:

    sample/play.sh < sample/family.txt

They're quoted $125, shift some weight, and pay $40. Each request follows a `>`, and `…` marks lines that are
left out here.

    > PARTY K7QX2M Rivera
    FLIGHT KA410 MAN-ORD max_kg=32.0 max_cm=280
    FLIGHT KA88 ORD-ASE max_kg=30.0 max_cm=203
    TRAVELER 1 fare=plus name=Ana Rivera
    …
    > JOIN P3LD9W de Groot
    …
    TRAVELER 4 fare=standard name=Tom de Groot
    ASK packed Did you pack all these bags yourselves?
    OK party
    > ANSWER packed yes
    ASK others Are you carrying anything for someone else?
    OK answered
    …
    > BAG red 26.5 75x48x30
    OK weighed bags=1
    …
    > QUOTE
    ASSIGN red kg=26.5 traveler=4 allowance=included extra=0 overweight=45 oversize=0
    …
    SHIFT kg=3.5 from=red to=duffel
    SHIFT kg=1.2 from=small to=blue
    REPACKED fee=40
    OK quote number=1 fee=125
    > BAG red 23 75x48x30
    OK weighed bags=6
    …
    > QUOTE
    …
    OK quote number=2 fee=40
    > ACCEPT 2
    TAG 0000000001 bag=red kg=23.0 route=KA410:MAN-ORD,KA88:ORD-ASE collect=ORD:customs,ASE:destination name=Tom de Groot
    …
    OK accepted fee=40
    > QUIT
    OK goodbye

A booking is checked in only once, so give the server a new `--data` folder to play this again.

| Exit code | What it means |
|-|-|
| 0 | The server was told to stop, as by SIGTERM. |
| 1 | It failed for a reason that isn't below, such as a port that's in use. |
| 2 | An option or the bookings file is bad. Standard error says why. |
| 3 | Another server is using the data folder. |
| 4 | The saved data is damaged. |

## The bookings file
The bookings file is JSON, like sample/bookings.json, and has one day's departures. The server reads it at
startup, and won't start if any entry is bad or has an unknown field. Only `customs` and `child` may be left
out, and they're false by default.

| In | Field | What it holds |
|-|-|-|
| The file | `date` | The day of departure, such as `2027-03-01` |
| | `flights`, `bookings` | A list of each |
| A flight | `number` | 2 to 8 capitals or digits, which no other flight has |
| | `from`, `to` | Airports, each of three capitals or digits |
| | `max_kg` | The absolute limit on one bag's weight, from 0.1 to 9999.9 |
| | `max_cm` | The absolute limit on its length, width and height added up, from 1 to 9999 |
| | `customs` | Whether bags go through customs where the flight lands |
| A booking | `reference` | Six capitals or digits, which no other booking has |
| | `flights` | The numbers of 1 to 8 of the file's flights, in the order that they're flown |
| | `travelers` | A list of 1 to 12, who can't all be infants |
| A traveler | `given_name`, `surname` | Each 1 to 100 bytes of printable text, and not blank |
| | `fare` | One of the tariff's fares |
| | `child` | Whether the traveler is a child |

Airlines use references again, so the same reference in a file with another date is another booking.

## The tariff
| Fare | Included bags |
|-|-|
| basic | none |
| standard | one of 23 kg |
| plus | two of 23 kg |
| business | two of 32 kg |
| infant | one of 10 kg |

- Any bag can use any traveler's allowance.
- Each traveler but an infant can buy extra bags of 23 kg: $40, then $70, then $110 each.
- The weight steps are 10, 23 and 32 kg. A bag pays $45 for each one that it's over, starting at its
  allowance.
- A bag whose length, width and height add up to more than 158 cm pays $80.
- Each child or infant takes one stroller free. Any other stroller is priced as a bag.

## The protocol
A request is one line of UTF-8, of up to 512 bytes. The reply is any number of lines of detail, and
then one that begins with `OK` or `ERR code`. src/refusals.stet explains each code.

| Request | What it does | Details | Last line |
|-|-|-|-|
| `PARTY reference surname` | Ends any visit, and begins one | `FLIGHT`, `TRAVELER`, `ASK` | `OK party` |
| | or, if the booking is checked in, repeats all its party's tags | `TAG` | `OK checked_in fee=…` |
| | or, if those tags are no longer good, sends the party to an agent | | `ERR flights_changed …` |
| `AMEND reference surname` | Ends any visit, and begins one from the booking's check-in | `FLIGHT`, `TRAVELER`, `CHECKED`, `LIMIT`, `ASK` | `OK amending paid=…` |
| `JOIN reference surname` | Adds a booking on the same flights, and asks the questions again | `FLIGHT`, `TRAVELER`, `ASK` | `OK party` |
| `ANSWER question yes` or `no` | Answers `packed`, `others` or `dangerous` | `ADVICE`, `ASK` | `OK answered` |
| `BAG label 22.5 70x45x28` | Adds or reweighs a bag, in kg and whole cm | `LIMIT` | `OK weighed bags=…` |
| `STROLLER label 8.4 95x50x30` | The same for a stroller | `LIMIT` | `OK weighed bags=…` |
| `REMOVE label` | Takes a bag or stroller out | | `OK removed bags=…` |
| `QUOTE` | Prices the bags | `ASSIGN`, `SHIFT`, `REPACKED` | `OK quote number=… fee=…` |
| | or, if a bag can't fly, says why | `LIMIT`, `SHIFT`, `REPACKED` | `ERR over_limit …` |
| | or, if a bag's last reading was refused, says which | `REWEIGH` | `ERR misread …` |
| `ACCEPT number receipt` | Saves the check-in, and ends the visit. The receipt is optional | `TAG` | `OK accepted fee=…` |
| | or, after `AMEND`, saves the amendment | `VOID`, `KEEP`, `TAG` | `OK amended fee=… due=… refund=…` |
| `OUTCOME receipt` | Gives the amounts of the `ACCEPT` that was saved with that receipt | | `OK saved fee=… due=… refund=…` |
| | or, if none was, makes sure that none will be | | `OK not_saved` |
| `REPRINT number surname` | Repeats one tag, and leaves any visit as it was | `TAG` | `OK reprinted` |
| `QUIT` | Closes the connection | | `OK goodbye` |

- A surname is matched whole, ignoring case, spaces, hyphens, full stops, apostrophes (`'`, `’`, `‘`, `ʼ`)
  and accents on Latin letters. The letters ı, ø, ł, đ, ð, ħ, þ, æ, œ and ß count as i, o, l, d, d, h, th,
  ae, oe and ss. So `Muller` finds `Müller`, but `Mueller` doesn't. Replies show names as booked.
- A label is 1 to 20 of `a-z`, `0-9` and `-`. A party has up to 12 travelers and 24 bags and strollers.
- A quote is canceled by the next `JOIN`, `ANSWER`, `BAG`, `STROLLER`, `REMOVE` or `QUOTE` that
  succeeds.
- A `BAG` or `STROLLER` that gets `ERR bad_arguments` cancels the quote too. If its label is that of
  an earlier bag, there's no new quote until that bag is reweighed or removed. If its label is missing
  or malformed, that goes for every bag.
- An `ANSWER` that gets `ERR bad_arguments` also cancels the quote, and its question has to be answered
  again. If it names none of the questions, they all do.
- `SHIFT` lines are advice, and `REPACKED` is the fee after all of them. Reweigh and ask for a new quote.
- A tag's `collect` lists each airport where the bag must be collected, for `customs`, an
  `airport_change` or its `destination`. A stroller comes back at each `aircraft_door`. If the route
  lands at that airport more than once, the arriving flight is named too, as in `ORD:customs:KA410`.
- Tags are good while every booking that was in their check-in is still in the bookings file, on flights
  where each tag's `route` and `collect` would read the same and its bag is within the limits. Each tag's
  `name` must also be exactly that of a traveler on one of those bookings, accents and all. Otherwise `PARTY`
  gets `ERR flights_changed`, for any of those bookings that's in the file. They stay checked in, and the same
  tags return if the file is put back, unless an amendment has voided them.
- After `ERR down` or a lost reply, a check-in or an amendment may or may not have been saved. `OUTCOME`
  says which, as below.
- The server closes the connection after a line that isn't a command, or 15 minutes of silence.

## Amending a check-in
`AMEND` begins a visit for every booking in the check-in, as now loaded and in order of reference. The
tagged bags are already weighed, and the questions are asked again. Nothing saved changes until `ACCEPT`.

After the family above, run `sample/play.sh < sample/forgotten_bag.txt`. A traveler checks in two bags, and
comes back with a third:

    …
    > AMEND B5ZN4T Muller
    …
    CHECKED a tag=0000000007 kind=bag kg=20.0 size=70x45x28
    CHECKED b tag=0000000008 kind=bag kg=30.0 size=70x45x28
    ASK packed Did you pack all these bags yourselves?
    OK amending paid=0
    …
    > BAG c 15 70x45x28
    OK weighed bags=3
    > QUOTE
    …
    OK quote number=2 fee=40 due=40 refund=0
    > ACCEPT 2 r2
    KEEP 0000000007 bag=a
    KEEP 0000000008 bag=b
    TAG 0000000009 bag=c kg=15.0 route=KA12:MAN-LHR,KA700:LGW-DXB,KA702:DXB-SIN collect=LHR:airport_change,SIN:destination name=Zoë Müller
    OK amended fee=40 due=40 refund=0
    …

- It works after a change of flights or travelers too. But it gets `ERR flights_changed` if one of the bookings has left
  the file or they're no longer on the same flights, and `ERR not_checked_in` if there's no check-in.
- The allowances are shared out afresh, and `fee` is for all the bags. `due` is how far that's above what
  was paid, and `refund` how far below. `JOIN` can add a booking that has no check-in.
- A tag is kept if a bag with its label has the same kind, weight and sides, its `route` and `collect`
  would read the same, and someone in the party has exactly its name. Every other tag is void, and each bag
  that's left without one gets the next number. `PARTY` then gives the kept and the new tags.
- Accepting no bags cancels the check-in, so each booking can check in afresh. That's quoted and accepted
  whatever the answers, or with none. Any bag or stroller needs the safe answers.
- `ACCEPT` gets `ERR superseded`, and the visit ends, if the check-in's bookings, tags or fee aren't those
  that `AMEND` found. Failing that, it gets `ERR checked_in` if a newly joined booking has since checked
  in. Neither saves anything.

## Settling after a lost reply
Make up a receipt for each quote that you accept, and keep it until you've settled. It's 1 to 40 of `a-z`, `0-9`
and `-`. All kiosks and days share the same receipts, so use one that nobody else could, such as a random UUID.

**After `ERR down` or a lost reply to `ACCEPT`, send `OUTCOME` with its receipt, and settle by the answer.**

- `OK saved fee=… due=… refund=…` has that `ACCEPT`'s amounts, whatever has happened since. A first check-in's
  whole fee is due. Take the `due` or give the `refund`, once for each receipt. `PARTY` gives the party's tags.
- `OK not_saved` means that nothing was or ever will be saved with that receipt. Settle nothing, and use a new
  receipt to try again.
- `ERR down` means that the server can't be sure yet. Settle nothing, and ask again later.

**Without a receipt, a lost reply can't be settled safely.** Don't go by `PARTY`. It may show the check-in from
before a save that's still on its way, or another kiosk's amendment.

- `OUTCOME` works at any kiosk, gives no tags, and leaves any visit as it was.
- A save or `OK not_saved` uses a receipt up for good. `ACCEPT` with it then gets `ERR receipt_used`, saves
  nothing and leaves the quote standing. That comes after `ERR stale_quote`, and before `ERR superseded` and
  `ERR checked_in`. If you had sent that receipt before, settle it by `OUTCOME`. If not, it's someone
  else's, so make up another.
- A malformed receipt, or `OUTCOME` without one, gets `ERR bad_arguments` and changes nothing.

## Reprinting a tag
`REPRINT` gives one saved tag's line as it was issued, at any kiosk and as often as asked. It saves and costs
nothing. Even when it's refused or malformed, any visit keeps its answers and its quote.

- The number is 1 to 10 digits, so leading zeros are optional. Any other, or a missing surname, gets
  `ERR bad_arguments`.
- Anyone's surname will do, on any booking in the tag's check-in, as now loaded.
- An unknown number and a wrong surname get the same `ERR not_found` line as `PARTY` gives. So does a tag
  that an accepted amendment has voided, or one from another day's check-in.
- With the right number and surname, it gets `ERR flights_changed` while any tag in that check-in is no
  longer good, just as `PARTY` does.

## Limits
- Kiosks don't sign in, and guesses aren't limited. A reference and a surname open a booking, a tag's number and
  a surname get that tag, and a receipt gets its amounts. So listen only on the airport's own network.
- A booking's flights are one journey, so a day return is tagged straight home. Flights that are out of order or
  listed twice give a wrong tag, with a false `airport_change`.
- Anyone in a party can take its refund, even after the flight has left. The server doesn't compare the
  bookings' date with the clock.
- A joined party needs an agent if one of its bookings leaves the file or moves to other flights.
- A party that's moved to another day checks in and pays afresh, and can't amend its earlier check-in.
- A surname with ʻ, ´, a backtick, ə or a zero-width space has to be typed with it.
- The bookings file can't have a traveler with no given name, a limit finer than 0.1 kg, or two legs with one
  flight number.
- Many large quotes at once hold up the others. The largest party's takes about a third of a second.
- Replacing the data folder under a running server loses check-ins.
- Earlier versions of the server refuse data that has receipts.

## How sure it is
**These rules are proved.** The proofs trust the store to read back what it saved, and they don't promise that
every request gets an answer.
- Reweighing a bag replaces it and cancels the quote. After a bag's reading is refused, there's no quote until
  it's reweighed or removed.
- A quote uses only the allowances that the tariff gives the party, and none twice. Each bag is charged the
  tariff's prices, and the charges add up to the fee.
- Repacking advice only shifts weight between the party's own bags, and following it gives the promised fee.
- Only a quote that the kiosk accepted by its number is checked in. It's for the party and bags as they are
  then, with every question safely answered unless it cancels a check-in.
- A check-in or an amendment has the quote's fee and a tag for each bag, and no bag in it is above a flight's limit.
- A tag lists just the places where its bag has to be collected, in order.
- Only an accepted amendment replaces or removes a check-in, and it does so for all of its bookings or none.
  A tag's number is never used again.
- An amendment keeps a tag exactly when its bag, route and collection points are unchanged, and someone in the
  party has its name. `OK amended` gives the difference from the fee that was replaced.
- A receipt's amounts are saved in the same change as its check-in or amendment. `OUTCOME` only gives a saved
  outcome, and a saved outcome never changes.
- `PARTY` and `REPRINT` only repeat tags from a booking's present check-in, and only while they're all good.
  `REPRINT` saves nothing, and leaves the visit as it was.

**These are checked on every call.**
- A quote is checked to have the lowest fee. It's proved that one which passes is the cheapest, and has the same
  fee in whatever order the bags were weighed.
- Advice is only given after checking that every bag could fly once it's followed.

**The rest is only tested.**
- The proved rules rely on reading a request's fields, loading the bookings, matching surnames, finding a
  booking's check-in and writing most of a reply's text. Those steps are only tested.
- Tests check that a request succeeds whenever it should, and otherwise gets the right refusal. They compare
  generated visits, amendments and changes of bookings with models, and add up the payments and refunds.
- Tests check that advice is given whenever it would help, reaches the lowest fee and moves the least weight.
  For two or three bags, they compare it with every other way to pack them.
- Simulations check that tags, amendments and outcomes survive races, crashes and disk faults.
- test/largest.py runs the built server with 50,000 bookings, 100 kiosks and the largest party.
  test/lost_replies.py runs it on a slow disk and a failing one, and is skipped without strace.

## Working on it
A change has to pass `stet prove --thorough`, and then `stet test --thorough --scripts`.

In src/, talk.stet reads each line, protocol.stet parses it, dialogue.stet carries it out, and replies.stet writes
the answer. Every change to the saved data goes through saving.stet, and state.stet has the rules for those changes.
A module's own tests are beside it. Those that run the whole server are in main.tests and, by subject, in scenes/.
