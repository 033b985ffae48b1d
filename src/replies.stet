// The text that kiosks are sent. A reply is any number of lines of detail, and then one that begins
// with OK or ERR. A line has at most one field that may contain spaces, and it comes last.
import ./parties { Party }
import ./refusals { Refusal }

pub const goodbye = "OK goodbye\n"

pub fn refused(reason: Refusal) -> Text { "ERR {reason.name} {reason.explanation}\n" }

pub fn identified(party: Party) -> Text {
  var reply = ""
  for flight in party.route {
    reply.add("FLIGHT {flight.number} {flight.from}-{flight.to}")
    reply.add(" max_kg={flight.max_kg} max_cm={flight.max_cm}\n")
  }

  for index, traveler in party.travelers {
    reply.add("TRAVELER {index + 1} fare={traveler.fare.name} name={traveler.full_name()}\n")
  }

  reply + "OK party\n"
}
