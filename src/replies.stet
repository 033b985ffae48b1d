// The text that kiosks are sent. A reply is any number of lines of detail, and then one that begins
// with OK or ERR. A line has at most one field that may contain spaces, and it comes last.
import ./questions { Question }
import ./refusals { Refusal }
import ./visits { Visit }

pub const goodbye = "OK goodbye\n"

pub fn refused(reason: Refusal) -> Text { "ERR {reason.name} {reason.explanation}\n" }

pub fn identified(visit: Visit) -> Text {
  var reply = ""
  for flight in visit.party.route {
    reply.add("FLIGHT {flight.number} {flight.from}-{flight.to}")
    reply.add(" max_kg={flight.max_kg} max_cm={flight.max_cm}\n")
  }

  for index, traveler in visit.party.travelers {
    reply.add("TRAVELER {index + 1} fare={traveler.fare.name} name={traveler.full_name()}\n")
  }

  reply + ask_next(visit) + "OK party\n"
}

pub fn answered(visit: Visit, question: Question) -> Text {
  var reply = ""
  if not visit.cleared.has(question) { reply.add("ADVICE {question.name} {question.advice}\n") }
  reply + ask_next(visit) + "OK answered\n"
}

fn ask_next(visit: Visit) -> Text {
  question = visit.next_question() else return ""
  "ASK {question.name} {question.wording}\n"
}
