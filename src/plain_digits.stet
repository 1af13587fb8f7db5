// How a deposit and a sale's numbers are written: digits alone, with no sign, space or comma.

// A number too large for an Int is read as the largest, which is more than any eggs cost, and as
// many worms as can ever be alive.
pub fn parse(digits: Str) -> Int? {
  if digits.is_empty() or not digits.bytes.all(byte => byte.is_digit()) { return none }
  digits.parse_digits(10) else Int.max_value()
}
