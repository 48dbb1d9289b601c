// What a written number means, for claims about reading and printing one.
import big
import ./ratio { Ratio }

// A plain decimal has digits, and may have a sign before them, and a point and more digits after.
// Anything else has no value.
pub spec fn value_of(text: [u8]) -> Ratio? {
  opaque
  first = text.first() else return none
  (whole, after_point) = (if first is '-' | '+' { text[1..] } else { text }).cut('.')
  if not is_digits(whole) or (after_point is some(digits) and not is_digits(digits)) { return none }

  places = after_point else []
  scale = big.power(10, places.size)
  size = value_of_digits(whole, 10) * scale + value_of_digits(places, 10)
  Ratio.of(if first == '-' { -size } else { size }, scale)
}

pub spec fn is_digits(text: [u8]) -> Bool {
  text.size > 0 and every byte in text { '0' <= byte <= '9' }
}

pub proof fn joined_digits(front: [u8], back: [u8]) {
  decreases back.size
  claim value_of_digits(front + back, 10)
    == value_of_digits(front, 10) * big.power(10, back.size) + value_of_digits(back, 10)

  if back.size > 0 { joined_digits(front, back[..back.size - 1]) }
}

pub proof fn leading_zeros(count: Int, digits: [u8]) {
  claim value_of_digits(repeated_byte('0', count) + digits, 10) == value_of_digits(digits, 10)
}

pub proof fn two_places(is_negative: Bool, digits: [u8]) {
  require is_digits(digits), digits.size > 2

  spec whole = digits[..digits.size - 2]
  spec places = digits[digits.size - 2..]
  spec size = value_of_digits(digits, 10)
  claim if is_negative {
    value_of("-" + whole + "." + places) == some(Ratio.of(-size, 100))
  } else {
    value_of(whole + "." + places) == some(Ratio.of(size, 100))
  }

  joined_digits(whole, places)
  prove (whole + "." + places).cut('.') == (whole, some(places))
}
