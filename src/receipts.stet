// A kiosk names its ACCEPT with a receipt, so that it can ask what became of it if the reply is
// lost.
import ./balances { Balance }
import ./tokens { is_token }

pub type Receipt = Text where is_token(it, 40)

// A receipt that has either outcome is used up.
pub type Outcome = saved(fee: Int, balance: Balance) | not_saved
