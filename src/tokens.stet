// A token is a name that a kiosk makes up, such as a bag's label or a receipt. It has no space or
// equals sign, so it can't be mistaken for another field of a line.

pub fn is_token(text: Str, max_size: Int) -> Bool {
  1 <= text.size <= max_size and text.bytes.all(c => c is 'a'..='z' | '0'..='9' | '-')
}
