// Reads the MOMENT of --before.

// A number that's too long for an Int is past every record, as the largest Int is.
pub fn parse(text: Str) -> Int? {
  if text.is_empty() or not text.bytes.all(byte => byte.is_digit()) { return none }
  text.to_int() else Int.max_value()
}
