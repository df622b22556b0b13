// Kenyan mobile numbers, and the ways that people type them.
must only panic explicitly

const digit_count = 9

// What may be dialed before the nine digits. 000 is Kenya's own code for an international call, and
// the 0 that some people keep after the country code comes from "+254 (0) 712 345 678".
const lead_ins: List<Text> = [
  "", "0", "254", "+254", "00254", "000254", "2540", "+2540", "002540", "0002540",
]

// A number is just its nine national digits, so no later step can tell how it was spelled.
pub type Number = Text where is_mobile(it)

// The start of a number's nine digits.
pub type Prefix = Text where is_prefix(it)

pub fn is_mobile(digits: [u8]) -> Bool {
  claim result
    == (digits.size == 9
      and (digits[0] == '7' or digits[0] == '1')
      and every digit in digits { '0' <= digit <= '9' })

  digits.size == digit_count and is_prefix(digits)
}

pub fn is_prefix(digits: [u8]) -> Bool {
  1 <= digits.size <= digit_count
    and digits[0] is '1' | '7'
    and digits.all(digit => digit.is_digit())
}

// Returns none unless this is a spelling of a Kenyan mobile number.
pub fn normalize(typed: Str) -> Number? {
  // **Spellings.** Each spelling of a number is accepted as that number, and nothing else is.
  claim every number: Number { (result == number) == is_spelling(typed, number) }

  from_dialed(without_separators(typed))
}

pub spec fn is_spelling(typed: Str, number: [u8]) -> Bool {
  dials(without_separators(typed), number)
}

// Written from README.md, as a check on `lead_ins`.
spec fn dials(dialed: [u8], number: [u8]) -> Bool {
  dialed == number
    or dialed == "0" + number
    or dials_kenya(dialed, number)
    or dials_kenya(dialed, "0" + number)
}

spec fn dials_kenya(dialed: [u8], rest: [u8]) -> Bool {
  dialed == "254" + rest
    or dialed == "+254" + rest
    or dialed == "00254" + rest
    or dialed == "000254" + rest
}

pub fn international(number: Number) -> Text {
  claim result == "+254" + number

  "+254{number}"
}

// A message for another country never goes to the Kenyan who has the same last nine digits.
pub proof fn other_countries_are_refused(typed: Str) {
  spec dialed = without_separators(typed)

  claim if dialed.starts_with("+") and not dialed.starts_with("+254") { normalize(typed) is none }
  claim if dialed.starts_with("00")
      and not (dialed.starts_with("00254") or dialed.starts_with("000254")) {
    normalize(typed) is none
  }
}

// With digits left out or added, a number is refused, and isn't trimmed or padded into another.
pub proof fn wrong_lengths_are_refused(typed: Str, digits: Text) {
  require digits.starts_with("7") or digits.starts_with("1")
  require digits.size != 9

  claim if is_spelling(typed, digits) { normalize(typed) is none }
}

fn from_dialed(dialed: Str) -> Number? {
  // No digit is dropped or made up to get a number, so a mistyped one isn't taken for another.
  claim if result is some(number) {
    any lead_in in lead_ins { dialed == lead_in + number }
  }

  digits = dialed.last_bytes(digit_count)
  lead_in = try dialed.strip_suffix(digits)
  if is_mobile(digits) and lead_ins.has(lead_in) { digits } else { none }
}

fn without_separators(typed: Str) -> Text {
  claim result.char_list() == typed.char_list().filter(character => not is_separator(character))

  var dialed = ""
  for character in typed.chars {
    if not is_separator(character) { dialed.push_char(character) }
  }

  dialed
}

table is_separator(character: Char) -> Bool {
  ' ' or '\t' or '-' or '.' or '(' or ')' => true

  // A number that's pasted from a contact or a document can have no-break spaces, typeset dashes
  // and invisible marks of text direction.
  '\u{a0}' or '\u{202f}' or '\u{2010}'..='\u{2014}' => true
  '\u{200e}' or '\u{202a}' or '\u{202c}' or '\u{202d}' => true
  else                                    => false
}

// No script's digits or letters are ignored, and nor is a plus, or a comma between two numbers.
// U+2000 to U+206F is Unicode's block of general punctuation.
claim every character: Char {
  if character <= '\u{7f}' {
    is_separator(character) == (character is ' ' | '\t' | '-' | '.' | '(' | ')')
  } else if is_separator(character) {
    character is '\u{a0}' | '\u{2000}'..='\u{206f}'
  }
}
