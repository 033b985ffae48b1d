// Parses a line into a request. README.md lists the commands.
import ./bags { Bag, Kind, Label }
import ./measures { Centimeters, Kg, Weight }
import ./questions { Answer, Question }
import ./receipts { Receipt }
import ./refusals { Refusal }
import ./tags

pub type Request =
  | party(Lookup)
  | amend(Lookup)
  | unnamed_party  // A PARTY or AMEND that lacks its reference or its surname.
  | join(Lookup)
  | answer(Question, Answer)
  | unclear_answer(Question?)  // An ANSWER that's malformed, and the question if it names one.
  | weigh(Bag)
  | misread(Label?)  // A BAG or STROLLER that's malformed, and the label if it clearly has one.
  | remove(Label)
  | quote
  | accept(quote_number: Int, receipt: Receipt?)
  | outcome(Receipt)
  | reprint(tag_number: Int, surname: Text)
  | quit

pub data Lookup { reference: Text, surname: Text }

// Nothing of the last visit outlives such a request, as Dialogue.respond claims.
pub spec fn is_from_next_party(request: Request) -> Bool {
  request is :party(_) | :amend(_) | :unnamed_party
}

// An earlier answer to the question no longer counts, as Dialogue.respond claims.
pub spec fn withdraws_answer(request: Request, question: Question) -> Bool {
  match request {
    :answer(asked, answer) => asked == question and answer != question.safe_answer
    :unclear_answer(asked) => asked is none or asked == question
    else => false
  }
}

pub fn parse(line: [u8]) -> Request {
  // A PARTY or AMEND always ends the last visit, however malformed it is.
  claim if is_utf8(line) and line.word_list() is ["PARTY" | "AMEND", ..] {
    succeeds and is_from_next_party(result)
  }

  // An ANSWER only leaves a question cleared if it's just the safe answer, or names another one.
  claim if is_utf8(line) and line.word_list() is ["ANSWER", ..] {
    succeeds and every question: Question {
      withdraws_answer(result, question)
        or (line.word_list() is [_, name, answer]
          and name == question.name
          and answer == question.safe_answer.name)
        or any other: Question {
          other != question and line.word_list() is [_, name, ..] and name == other.name
        }
    }
  }

  // A reading always reaches the visit, however malformed it is, and never under another label.
  claim if is_utf8(line) and line.word_list() is ["BAG" | "STROLLER"] {
    succeeds and result is :misread(none)
  }

  claim if is_utf8(line) and line.word_list() is ["BAG" | "STROLLER", label, ..] {
    succeeds and match result {
      :weigh(bag) => bag.label == label
      :misread(some(named)) => named == label
      :misread(none) => true
      else => false
    }
  }

  // A REPRINT is never taken for another request, or for a line that closes the connection.
  claim if is_utf8(line) and line.word_list() is ["REPRINT", ..] {
    if succeeds { result is :reprint(_, _) } else { fails :bad_arguments }
  }

  // Nor is an OUTCOME. And a receipt is never dropped or altered, or its save couldn't be found.
  claim if is_utf8(line) and line.word_list() is ["OUTCOME", ..] {
    if succeeds {
      result is :outcome(receipt) and line.word_list() is [_, sent] and receipt == sent
    } else {
      fails :bad_arguments
    }
  }

  claim if is_utf8(line) and line.word_list() is ["ACCEPT", _, sent, ..] {
    if succeeds {
      result is :accept(_, some(receipt)) and receipt == sent
    } else {
      fails :bad_arguments
    }
  }

  text = line.utf8() else fail Refusal.unknown_command
  words = text.words().list()
  match words {
    ["PARTY", _, _, ..] => :party(parse_lookup(words))
    ["AMEND", _, _, ..] => :amend(parse_lookup(words))
    ["PARTY" | "AMEND", ..] => :unnamed_party
    ["JOIN", _, _, ..] => :join(parse_lookup(words))
    ["ANSWER", ..] => parse_answer(words[1..])
    ["BAG", ..] => parse_reading(:bag, words[1..])
    ["STROLLER", ..] => parse_reading(:stroller, words[1..])
    ["REMOVE", label] => :remove(Label.of(label) else fail Refusal.bad_arguments)
    ["QUOTE"] => :quote
    ["ACCEPT", number] => :accept(parse_number(number), none)
    ["ACCEPT", number, receipt] => :accept(parse_number(number), parse_receipt(receipt))
    ["OUTCOME", receipt] => :outcome(parse_receipt(receipt))
    ["REPRINT", number, _, ..] if number.size <= tags.number_digits =>
      :reprint(parse_number(number), parse_surname(words))
    ["QUIT"] => :quit
    ["JOIN" | "REMOVE" | "QUOTE" | "ACCEPT" | "OUTCOME" | "REPRINT" | "QUIT", ..] =>
      fail Refusal.bad_arguments
    else => fail Refusal.unknown_command
  }
}

fn parse_lookup(words: [Str]) -> Lookup {
  require words.size >= 3

  Lookup { reference: words[1], surname: parse_surname(words) }
}

// A surname may have spaces, so it's all that follows the command and its first argument.
fn parse_surname(words: [Str]) -> Text {
  require words.size >= 3

  words[2..].join(" ")
}

fn parse_number(word: Str) -> Int { word.parse_digits(10) else fail Refusal.bad_arguments }
fn parse_receipt(word: Str) -> Receipt { Receipt.of(word) else fail Refusal.bad_arguments }

fn parse_answer(arguments: [Str]) -> Request {
  [name, ..] = arguments else return :unclear_answer(none)
  question = Question.from_name(name) else return :unclear_answer(none)
  if arguments is [_, word] and Answer.from_name(word) is some(answer) {
    :answer(question, answer)
  } else {
    :unclear_answer(question)
  }
}

fn parse_reading(kind: Kind, arguments: [Str]) -> Request {
  bag = parse_bag(kind, arguments) else return :misread(usable_label(arguments))
  :weigh(bag)
}

fn usable_label(arguments: [Str]) -> Label? {
  label = try Label.of(try arguments.first())

  // If a field is missing, this may be the weight or the size.
  if arguments.size < 3 and label[0].is_digit() { none } else { label }
}

fn parse_bag(kind: Kind, arguments: [Str]) -> Bag? {
  [label, weight, size] = arguments else return none
  [length, width, height] = size.split('x').list() else return none
  Bag {
    label: try Label.of(label),
    kind,
    weight: try Weight.of(try Kg.read(weight)),
    length: try parse_centimeters(length),
    width: try parse_centimeters(width),
    height: try parse_centimeters(height),
  }
}

fn parse_centimeters(word: Str) -> Centimeters? { Centimeters.of(try word.parse_digits(10)) }
