import tasks
import ./samples { bag, party_of }

test "a QUOTE that's refused as busy leaves the last quote standing, and makes no other" {
  var visit = Visit(party_of([:standard], 32))
  for question in Question.all { visit.answer(question, question.safe_answer) }
  visit.weigh(bag("red", 25))

  var kiosk = Dialogue { visit }
  expect kiosk.quote().ends_with("OK quote number=1 fee=45\n")
  expect tasks.limit_waits(0s, () => kiosk.quote()) fails :busy
  expect kiosk.current_visit().quote_to_accept(2) fails :stale_quote
  expect kiosk.current_visit().quote_to_accept(1).fee == 45
}
