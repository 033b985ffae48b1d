# Notes

## Open questions
SPEC.md is a brief, so these were decided here. The owner may want other answers.
- **Where do bookings come from?** From a file that the server reads as it starts, with one day's
  departures.
- **Who takes the money?** The kiosk. The server only records the fee that was accepted.
- **Can a party come back with another bag?** Not at a kiosk. A booking is checked in once, so that
  its allowance isn't used twice, and later changes are for the desk.
- **Is a worrying answer final?** No. It blocks the quote until it's changed, since the traveler may
  have pressed the wrong button or taken the item out. No agent is alerted.
- **Do kiosks sign in?** No. A reference and a surname open a booking, and guesses aren't limited, so
  the server belongs on the airport's own network.

## Rules that must always hold
1. We pay the lowest fee that our allowances permit, and no allowance is used twice.
2. The fee is the same in whatever order we weigh our bags.
3. Reweighing a bag replaces its weight and cancels the old quote, so we only ever accept a fee for
   the bags as they are now.
4. A bag above any of our flights' absolute limits never gets a tag.
5. Nobody gets a tag before the required questions are answered.
6. We're never checked in or charged twice, and tags that we were given survive a crash.
7. If we shift weight as suggested, we pay what the suggestion said, and every bag can fly.
