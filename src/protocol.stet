// Parses a line into a request. README.md lists the commands.
import ./questions { Answer, Question }
import ./refusals { Refusal }

pub type Request = party(Lookup) | answer(Question, Answer) | quit

pub data Lookup { reference: Text, surname: Text }

pub fn parse(line: [u8]) -> Request {
  text = line.utf8() else fail Refusal.unknown_command
  words = text.words().list()
  match words {
    ["PARTY", reference, _, ..] => :party(Lookup { reference, surname: words[2..].join(" ") })
    ["ANSWER", question, answer] => :answer(
      Question.from_name(question) else fail Refusal.bad_arguments,
      Answer.from_name(answer) else fail Refusal.bad_arguments,
    )
    ["QUIT"] => :quit
    ["PARTY" | "ANSWER" | "QUIT", ..] => fail Refusal.bad_arguments
    else => fail Refusal.unknown_command
  }
}
