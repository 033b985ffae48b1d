// A kiosk names its ACCEPT with a receipt, so that it can ask what became of it if the reply is
// lost.
import ./balances { Balance }

pub type Receipt = Text where is_receipt(it)

fn is_receipt(text: Str) -> Bool {
  1 <= text.size <= 40 and text.bytes.all(c => c is 'a'..='z' | '0'..='9' | '-')
}

// A receipt that has either outcome is used up.
pub type Outcome = saved(fee: Int, balance: Balance) | not_saved
