// Reads the name=value fields of a reply, or of one of its lines, as a kiosk would.

// The value of the first field with this name.
pub fn field(reply: Str, name: Str) -> Text {
  reply.words().list().filter_map(word => word.strip_prefix("{name}=")).first()
    else panic("no such field")
}

pub fn int_field(reply: Str, name: Str) -> Int {
  field(reply, name).to_int() else panic("not a number")
}
