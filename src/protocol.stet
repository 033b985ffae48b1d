// Parses a line into a request. README.md lists the commands.
import ./refusals { Refusal }

pub type Request = party(Lookup) | quit

pub data Lookup { reference: Text, surname: Text }

pub fn parse(line: [u8]) -> Request {
  text = line.utf8() else fail Refusal.unknown_command
  words = text.words().list()
  match words {
    ["PARTY", reference, _, ..] => :party(Lookup { reference, surname: words[2..].join(" ") })
    ["QUIT"] => :quit
    ["PARTY" | "QUIT", ..] => fail Refusal.bad_arguments
    else => fail Refusal.unknown_command
  }
}
