// Where to cut a text, so that it's sent in the fewest parts.
must not panic

import ./characters { can_spell_all, units }
import ./messages { Alphabet }

// How many characters go in each part.
pub type Split = List<Int> where 1 <= it.size <= 255

// A text has a split in just the alphabets that are usable for it.
pub data Splits { gsm7: Split?, ucs2: Split? }

// If `only` is none, either alphabet is allowed.
pub fn usable(text: [Char], only: Alphabet?) -> Splits {
  Splits {
    gsm7: if only is none | some(:gsm7) { split(text, :gsm7) } else { none },
    ucs2: if only is none | some(:ucs2) { split(text, :ucs2) } else { none },
  }
}

// Returns none unless the alphabet spells the text in at most 255 parts.
pub fn split(text: [Char], alphabet: Alphabet) -> Split? {
  if not can_spell_all(text, alphabet) { return none }
  if text.sum(char => units(char, alphabet)) <= alphabet.single_part_length { return [text.size] }
  Split.of(fill_parts(text, alphabet))
}

// Fills each of several parts as far as it goes, and never divides a character.
fn fill_parts(text: [Char], alphabet: Alphabet) -> List<Int> {
  var sizes = List<Int>(), start = 0, used = 0
  for at, char in text {
    needed = units(char, alphabet)
    if used + needed > alphabet.joined_part_length {
      sizes.push(at - start)
      start = at
      used = 0
    }

    used += needed
  }

  sizes.push(text.size - start)
  sizes
}
