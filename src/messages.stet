// What the server is told about a message, and how many parts it's billed as.
must not panic

// Lengths are in septets for GSM-7, and in 16-bit units for UCS-2. A part has 140 bytes, and in a
// message of several parts, six of those go to the header that joins them.
pub table Alphabet | single_part_length: Int | joined_part_length: Int {
  gsm7             | 160                     | 153
  ucs2             | 70                      | 67
}

// That header counts the parts in one byte.
pub type Parts = Int where 1 <= it <= 255

// The sender's name, as the recipient sees it.
pub type Label = Text where not it.is_empty(), "can't be empty"

// A message has parts in just the alphabets that it can be sent in.
pub data Message { label: Label, gsm7_parts: Parts? = none, ucs2_parts: Parts? = none }

pub fn Message.only_in(alphabet: Alphabet, take label: Label, parts: Parts) -> Message {
  match alphabet {
    :gsm7 => Message { label, gsm7_parts: parts }
    :ucs2 => Message { label, ucs2_parts: parts }
  }
}

pub fn Message.parts_in(self, alphabet: Alphabet) -> Parts? {
  match alphabet {
    :gsm7 => @gsm7_parts
    :ucs2 => @ucs2_parts
  }
}

// Written from the sizes in 3GPP TS 23.040, as a check on the table above.
pub spec fn fits(length: Int, alphabet: Alphabet, parts: Int) -> Bool {
  unit_bits = if alphabet is :gsm7 { 7 } else { 16 }
  header_bytes = if parts == 1 { 0 } else { 6 }
  length <= parts * ((140 - header_bytes) * 8 / unit_bits)
}

// Returns none if the message is too long for any route to carry.
pub fn billable_parts(length: Int, alphabet: Alphabet) -> Parts? {
  require length >= 0

  // **Parts.** A message is billed as the fewest parts that hold it.
  claim (result is not none) == fits(length, alphabet, 255)
  claim if result is some(parts) {
    fits(length, alphabet, parts) and every fewer in 1..parts { not fits(length, alphabet, fewer) }
  }

  if length <= alphabet.single_part_length { return 1 }
  Parts.of(length.ceil_div(alphabet.joined_part_length))
}
