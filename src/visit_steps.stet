// What each request may do to a visit. Dialogue.respond is proved to keep to this, and none of it
// runs.
import ./bags { Bag }
import ./parties { Party }
import ./protocol { Request }
import ./questions { Question }
import ./visits { Visit }

// Only a reading or a removal changes what's known of a bag, and only a safe answer clears a
// question.
pub spec fn follows(earlier: Visit, request: Request, is_ok: Bool, now: Visit) -> Bool {
  keeps_bags = now.bags == earlier.bags and now.misread == earlier.misread
  keeps_answers = now.cleared == earlier.cleared
  match request {
    :weigh(bag) if is_ok => changes_one_bag(earlier, bag.label, now) and now.bags.has(bag)
    :weigh(bag) => identical(now, earlier) and not has_label(now, bag.label)
    :misread(label) => now.offer is none
      and now.bags == earlier.bags
      and keeps_answers
      and every each: Text {
        now.misread.has(each)
          == (earlier.misread.has(each) or visits.may_be_meant(each, label, now.bags))
      }
    :remove(label) if is_ok => changes_one_bag(earlier, label, now) and not has_label(now, label)
    :answer(question, answer) => keeps_bags and every each: Question {
      now.cleared.has(each)
        == if each == question { answer == question.safe_answer } else { earlier.cleared.has(each) }
    }
    :unclear_answer(_) => keeps_bags and every each: Question {
      now.cleared.has(each)
        == (earlier.cleared.has(each) and not protocol.withdraws_answer(request, each))
    }
    :join(_) if is_ok => keeps_bags and now.cleared.is_empty()
    else => keeps_bags and keeps_answers
  }
}

pub spec fn is_pooled(first: Party, second: Party, both: Party) -> Bool {
  both.route == first.route
    and both.route == second.route
    and both.travelers == first.travelers + second.travelers
    and both.references == first.references + second.references
}

// The quote is canceled, and the answers and the other bags are as they were.
spec fn changes_one_bag(earlier: Visit, label: Text, now: Visit) -> Bool {
  now.offer is none
    and now.cleared == earlier.cleared
    and (every bag: Bag {
      bag.label == label or now.bags.has(bag) == earlier.bags.has(bag)
    })
    and every other: Text {
      other == label or now.misread.has(other) == earlier.misread.has(other)
    }
}

spec fn has_label(visit: Visit, label: Text) -> Bool {
  any bag in visit.bags { bag.label == label }
}
