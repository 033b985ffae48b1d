// Why a request was refused. The kiosk gets "ERR", the case's name and the explanation.
pub table Refusal | explanation: Str {
  unknown_command | "That isn't a command."
  bad_arguments   | "An argument is missing, malformed or out of range."
  not_found       | "No booking has that reference and surname."
  no_party        | "Identify the party first."
  no_such_bag     | "No bag has that label."
  too_many_bags   | "A kiosk takes no more bags for one party. Please see an agent."
  unanswered      | "Answer the questions first."
  no_bags         | "Weigh a bag first."
  misread         | "A bag's last reading was refused. Weigh it again or remove it."
  over_limit      | "A bag is over a flight's limit. Repack it or remove it."
  stale_quote     | "That quote doesn't stand. Ask for a new one."
  receipt_used    | "That receipt is used up."
  checked_in      | "A booking is already checked in."
  not_checked_in  | "That booking has no check-in to amend."
  superseded      | "The check-in has changed since this visit began. Please start again."
  flights_changed | "The flights have changed since check-in. Please see an agent."
  down            | "It may or may not have been saved. Ask OUTCOME with the receipt later, and settle by that."
  already_joined  | "That booking is in the party already."
  other_flights   | "That booking isn't on the same flights."
  party_too_large | "A kiosk takes no more travelers in one party."
  line_too_long   | "The line is too long."
  timed_out       | "The kiosk was silent for too long."
  busy            | "The server is too busy."
}
