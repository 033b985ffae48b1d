// One party's visit to a kiosk, from being identified until it accepts a quote.
import ./amendments { cancels, is_cancellation, Original }
import ./bags { Bag, Label }
import ./parties { Party }
import ./questions { Answer, Question }
import ./quotes { Quote }
import ./refusals { Refusal }

pub const max_bags = 24

// A quote, with the number that the kiosk accepts it by.
pub data Offer { number: Int, quote: Quote }

pub type Visit {
  pub readonly party: Party,
  pub readonly cleared: Set<Question> = Set(),  // Those whose latest answer was the safe one.
  pub readonly bags: List<Bag> = [],
  pub readonly misread: Set<Text> = Set(),  // The labels of bags whose latest reading was refused.
  pub readonly offer: Offer? = none,
  pub readonly original: Original? = none,  // The check-in that's being amended, if any.
}
  // A quote that still stands is for this party's bags as they are now. Unless it cancels a
  // check-in, every question has had its safe answer.
  claim if @offer is some(offer) {
    offer.quote.party == @party
      and offer.quote.bags == @bags
      and @misread.is_empty()
      and (cancels(@original, @bags) or every question: Question { @cleared.has(question) })
  }

  claim @bags.size <= max_bags
  claim if @original is some(original) { original.is_within(@party) }

  // So a misread bag can always be reweighed or removed.
  claim every label in @misread { @bags.any(bag => bag.label == label) }

  // A bag is only listed once, however often it's weighed.
  claim every i in 0..@bags.size {
    every j in 0..i { @bags[j].label != @bags[i].label }
  }

pub fn Visit.new(take party: Party) -> Visit {
  claim result.party == party and result.cleared.is_empty() and result.bags.is_empty()
  claim result.original is none

  Visit { party }
}

// Begins with the check-in's bags already weighed.
pub fn Visit.amending(take party: Party, take original: Original) -> Visit {
  // These hold of any check-in that a visit saved.
  require original.check_in.tags.size <= max_bags
  require every i, tag in original.check_in.tags {
    every j in 0..i { original.check_in.tags[j].bag.label != tag.bag.label }
  }

  proved require original.is_within(party)
  claim result.party == party and result.original == original and result.is_new()

  Visit { party, bags: original.check_in.tags.map(tag => tag.bag), original }
}

// Nothing has been answered or quoted, and the only bags are those that were checked in.
pub spec fn Visit.is_new(self) -> Bool {
  @cleared.is_empty() and @offer is none and match @original {
    some(original) => @bags == original.check_in.tags.map(tag => tag.bag)
    none => @bags.is_empty()
  }
}

// Adds another booking's travelers. They haven't been asked the questions, so those start again.
pub fn Visit.join(edit self, other: Party) {
  claim if succeeds { @offer is none and @cleared.is_empty() } else { identical(self, old self) }
  claim @bags == old @bags and @misread == old @misread

  // Both bookings' allowances are in the party, and both will be checked in.
  claim if succeeds {
    @party.travelers == old @party.travelers + other.travelers
      and @party.references == old @party.references + other.references
      and @party.route == old @party.route
      and @party.route == other.route
  }

  @party.join(other)
  @cleared.clear()
  @offer = none
}

pub fn Visit.next_question(self) -> Question? {
  claim (result is none) == every question: Question { @cleared.has(question) }

  Question.all.first_where(question => not @cleared.has(question))
}

pub fn Visit.answer(edit self, question: Question, answer: Answer) {
  claim @cleared.has(question) == (answer == question.safe_answer)
  claim @party == old @party and @bags == old @bags and @misread == old @misread
  claim every other: Question {
    other == question or @cleared.has(other) == (old @cleared).has(other)
  }

  @offer = none
  if answer == question.safe_answer {
    @cleared.add(question)
  } else {
    @cleared.swap_remove(question)
  }
}

// Notes that an answer was refused. It may have been the worrying one, so the question has to be
// answered again. If it isn't known which question was meant, they all do.
pub fn Visit.refuse_answer(edit self, question: Question?) {
  claim identical(self, Visit { ..old self, cleared: @cleared, offer: none })
  claim every each: Question {
    @cleared.has(each) == ((old @cleared).has(each) and question is some(named) and named != each)
  }

  @offer = none
  if question is some(named) { @cleared.swap_remove(named) } else { @cleared.clear() }
}

// Adds a bag, or replaces the one that has its label.
pub fn Visit.weigh(edit self, bag: Bag) {
  spec is_known = (old @bags).any(each => each.label == bag.label)
  claim succeeds == (is_known or old @bags.size < max_bags)
  claim @party == old @party and @cleared == old @cleared
  claim if succeeds { @offer is none } else { identical(self, old self) }
  claim if succeeds {
    every each: Bag {
      @bags.has(each) == if each.label == bag.label { each == bag } else { (old @bags).has(each) }
    }
  }

  claim every label: Text {
    @misread.has(label) == ((old @misread).has(label) and label != bag.label)
  }

  if @bags.find_where(each => each.label == bag.label) is some(at) {
    @bags[at] = bag
  } else {
    if @bags.size >= max_bags { fail Refusal.too_many_bags }
    @bags.push(bag)
  }

  @misread.swap_remove(bag.label)
  @offer = none
}

// Notes that a reading was refused. The scale may have shown anything, so if a bag has this label,
// its earlier reading can't be trusted. With no label, it may have been any of the bags.
pub fn Visit.refuse_reading(edit self, label: Label?) {
  claim identical(self, Visit { ..old self, misread: @misread, offer: none })
  claim every each: Text {
    @misread.has(each) == ((old @misread).has(each) or may_be_meant(each, label, @bags))
  }

  doubted = @bags.filter(bag => label is none or label == bag.label)
  @misread.extend(doubted.map(bag => Text(bag.label)))
  @offer = none
}

// Whether a reading under the label `sent` may be of the bag that has the label `known`.
pub spec fn may_be_meant(known: Text, sent: Label?, bags: [Bag]) -> Bool {
  any bag in bags { bag.label == known and (sent is none or sent == bag.label) }
}

pub fn Visit.remove(edit self, label: Str) {
  claim succeeds == (old @bags).any(each => each.label == label)
  claim @party == old @party and @cleared == old @cleared
  claim every each: Bag {
    @bags.has(each) == ((old @bags).has(each) and each.label != label)
  }

  claim every other: Text {
    @misread.has(other) == ((old @misread).has(other) and other != label)
  }

  at = @bags.find_where(each => each.label == label) else fail Refusal.no_such_bag
  _ = @bags.remove(at)
  @misread.swap_remove(label)
  @offer = none
}

// Prices the bags. The new quote replaces any earlier one.
pub fn Visit.make_offer(edit self, number: Int) -> Offer {
  // Nothing stands in the way of a party that takes back all its bags.
  claim if @bags.is_empty() { succeeds == (@original is not none) }
  claim if not @bags.is_empty() {
    succeeds
      == ((every question: Question { @cleared.has(question) })
        and @misread.is_empty()
        and every bag in @bags { quotes.can_fly(bag, @party.route) })
  }

  claim identical(self, Visit { ..old self, offer: @offer })
  claim if succeeds { result.number == number and @offer == result }

  if not is_cancellation(@original, @bags) {
    if @next_question() is not none { fail Refusal.unanswered }
    if @bags.is_empty() { fail Refusal.no_bags }
  }

  if not @misread.is_empty() { fail Refusal.misread }
  offer = Offer { number, quote: Quote(@party, @bags) else fail Refusal.over_limit }
  @offer = offer
  offer
}

// Returns the quote that has this number, if it still stands.
pub fn Visit.quote_to_accept(self, number: Int) -> Quote {
  claim succeeds == (@offer?.number == number)
  claim if succeeds {
    result.party == @party
      and result.bags == @bags
      and @misread.is_empty()
      and (cancels(@original, @bags) or every question: Question { @cleared.has(question) })
  }

  offer = @offer else fail Refusal.stale_quote
  if offer.number != number { fail Refusal.stale_quote }
  offer.quote
}
