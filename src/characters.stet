// Which characters each alphabet spells, how many units they take, and which of them end a word.
must not panic

import ./messages { Alphabet }

const max_reported = 10

// GSM-7 writes a character of its extension table as an escape and one more septet.
type Gsm7Table = basic | extension

fn gsm7_table(char: Char) -> Gsm7Table? {
  match char {
    '\u{c}' | '^' | '{' | '}' | '\\' | '[' | '~' | ']' | '|' | '€' => :extension
    '\n' | '\r' | ' '..='Z' | '_' | 'a'..='z' => :basic
    '£' | '¥' | 'è' | 'é' | 'ù' | 'ì' | 'ò' | 'Ç' | 'Ø' | 'ø' | 'Å' | 'å' => :basic
    'Δ' | 'Φ' | 'Γ' | 'Λ' | 'Ω' | 'Π' | 'Ψ' | 'Σ' | 'Θ' | 'Ξ' | 'Æ' | 'æ' | 'ß' | 'É' => :basic
    '¤' | '¡' | 'Ä' | 'Ö' | 'Ñ' | 'Ü' | '§' | '¿' | 'ä' | 'ö' | 'ñ' | 'ü' | 'à' => :basic
    else => none
  }
}

pub fn can_spell(char: Char, alphabet: Alphabet) -> Bool {
  match alphabet {
    :gsm7 => gsm7_table(char) is not none
    :ucs2 => true
  }
}

pub fn can_spell_all(text: [Char], alphabet: Alphabet) -> Bool {
  claim result == every char in text { can_spell(char, alphabet) }

  text.all(char => can_spell(char, alphabet))
}

// How many units a character takes in an alphabet that can spell it.
pub fn units(char: Char, alphabet: Alphabet) -> Int {
  claim 1 <= result <= 2

  is_wide = match alphabet {
    :gsm7 => gsm7_table(char) == :extension
    :ucs2 => Int(char) > 0xffff
  }

  if is_wide { 2 } else { 1 }
}

// A word is a whole run of characters that aren't gaps.
pub fn is_gap(char: Char) -> Bool { char is ' ' | '\n' | '\r' }

// Keeps just the first appearance of each character.
spec fn distinct(chars: [Char]) -> [Char] {
  last = chars.last() else return []
  earlier = distinct(chars[..chars.size - 1])
  if earlier.has(last) { earlier } else { earlier + [last] }
}

// Returns the first ten different characters that GSM-7 can't spell, in order of appearance.
pub fn not_gsm7(text: [Char]) -> List<Char> {
  claim result == distinct(text.filter(char => not can_spell(char, :gsm7))).first_items(10)

  var found = List<Char>()
  for at, char in text {
    invariant found
      == distinct(text[..at].filter(each => not can_spell(each, :gsm7))).first_items(10)

    if found.size < max_reported and not can_spell(char, :gsm7) { found.push_unique(char) }
  }

  found
}
