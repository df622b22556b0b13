// Where to cut a text, so that it's sent in the fewest parts, with its words whole if they can be.
must not panic

import ./characters { can_spell_all, is_gap, units }
import ./messages { Alphabet }

// How many characters go in each part.
pub type Split = List<Int> where 1 <= it.size <= 255

// A text has a split in just the alphabets that are usable for it.
pub data Splits { gsm7: Split?, ucs2: Split? }

// A word that's too long for one of several parts is never kept whole.
type KeptWhole = characters | words

spec fn length(text: [Char], alphabet: Alphabet) -> Int { text.sum(char => units(char, alphabet)) }

// How many characters come before a part.
spec fn start_of(sizes: [Int], part: Int) -> Int { sizes.first_items(max(part, 0)).sum() }

// The units in the text's first `count` characters.
spec fn units_before(text: [Char], alphabet: Alphabet, count: Int) -> Int {
  length(text.first_items(max(count, 0)), alphabet)
}

spec fn part_length(text: [Char], alphabet: Alphabet, sizes: [Int], part: Int) -> Int {
  units_before(text, alphabet, start_of(sizes, part + 1))
    - units_before(text, alphabet, start_of(sizes, part))
}

// Written from the sizes in README.md, as a check on Alphabet's table.
spec fn room(alphabet: Alphabet, parts: Int) -> Int {
  match alphabet {
    :gsm7 => if parts == 1 { 160 } else { 153 }
    :ucs2 => if parts == 1 { 70 } else { 67 }
  }
}

// Whether cutting the text into parts of these sizes uses each character once, and every part fits.
pub spec fn is_cut(text: [Char], alphabet: Alphabet, sizes: [Int]) -> Bool {
  sizes.size >= 1
    and sizes.all(size => size >= 0)
    and sizes.sum() == text.size
    and every part in 0..sizes.size {
      part_length(text, alphabet, sizes, part) <= room(alphabet, sizes.size)
    }
}

// Whether one of several parts has no room for the character that follows it.
spec fn is_full(text: [Char], alphabet: Alphabet, sizes: [Int], part: Int) -> Bool {
  units_before(text, alphabet, start_of(sizes, part + 1) + 1)
      - units_before(text, alphabet, start_of(sizes, part))
    > room(alphabet, 2)
}

pub spec fn is_filled_cut(text: [Char], alphabet: Alphabet, sizes: [Int]) -> Bool {
  is_cut(text, alphabet, sizes)
    and every part in 0..sizes.size - 1 { is_full(text, alphabet, sizes, part) }
}

spec fn is_word(text: [Char], start: Int, end: Int) -> Bool {
  0 <= start < end <= text.size
    and (start == 0 or is_gap(text[start - 1]))
    and (end == text.size or is_gap(text[end]))
    and every at in start..end { not is_gap(text[at]) }
}

// Whether one of several parts could hold the characters from `start` up to `end`.
spec fn fits(text: [Char], alphabet: Alphabet, start: Int, end: Int) -> Bool {
  units_before(text, alphabet, end) - units_before(text, alphabet, start) <= room(alphabet, 2)
}

// Whether a cut falls between two characters of a word that one of several parts could hold.
spec fn divides_word(text: [Char], alphabet: Alphabet, cut: Int) -> Bool {
  any start in 0..cut {
    any end in cut + 1..=text.size {
      is_word(text, start, end) and fits(text, alphabet, start, end)
    }
  }
}

// Whether a word begins at `cut` that has no room in the part from `start`, but has in the next.
spec fn defers_word(text: [Char], alphabet: Alphabet, start: Int, cut: Int) -> Bool {
  any end in cut + 1..=text.size {
    is_word(text, cut, end)
      and fits(text, alphabet, cut, end)
      and not fits(text, alphabet, start, end)
  }
}

spec fn is_full_or_defers_word(text: [Char], alphabet: Alphabet, sizes: [Int], part: Int) -> Bool {
  is_full(text, alphabet, sizes, part)
    or defers_word(text, alphabet, start_of(sizes, part), start_of(sizes, part + 1))
}

pub spec fn ends_early_only_for_words(text: [Char], alphabet: Alphabet, sizes: [Int]) -> Bool {
  every part in 0..sizes.size - 1 { is_full_or_defers_word(text, alphabet, sizes, part) }
}

pub spec fn keeps_words_whole(text: [Char], alphabet: Alphabet, sizes: [Int]) -> Bool {
  every part in 0..sizes.size - 1 { not divides_word(text, alphabet, start_of(sizes, part + 1)) }
}

// If `only` is none, either alphabet is allowed.
pub fn usable(text: [Char], only: Alphabet?) -> Splits {
  Splits {
    gsm7: if only is none | some(:gsm7) { split(text, :gsm7) } else { none },
    ucs2: if only is none | some(:ucs2) { split(text, :ucs2) } else { none },
  }
}

// Returns none unless the alphabet spells the text in at most 255 parts.
pub fn split(text: [Char], alphabet: Alphabet) -> Split? {
  // **Cuts.** Every character is in one part, and every part fits.
  claim if result is some(sizes) {
    can_spell_all(text, alphabet) and is_cut(text, alphabet, sizes)
  }

  // **Words.** A part ends early only to keep a word whole. Unless they're all kept whole, every
  // part is filled, as it is if there's no gap.
  claim if result is some(sizes) {
    ends_early_only_for_words(text, alphabet, sizes)
      and (keeps_words_whole(text, alphabet, sizes) or is_filled_cut(text, alphabet, sizes))
      and (text.any(is_gap) or is_filled_cut(text, alphabet, sizes))
  }

  if not can_spell_all(text, alphabet) { return none }
  filled = try Split.of(fill_parts(text, alphabet, :characters))

  // On a text with no gap, `count` is faster than `any`.
  if filled.size == 1 or text.count(is_gap) == 0 { return filled }

  // A sender is billed for the fewest parts, so words are kept whole only if that adds none.
  by_words = fill_parts(text, alphabet, :words)
  if by_words.size == filled.size { by_words } else { filled }
}

// Fills each part in turn, as far as it goes without dividing what's kept whole.
fn fill_parts(text: [Char], alphabet: Alphabet, kept: KeptWhole) -> List<Int> {
  claim is_cut(text, alphabet, result) and ends_early_only_for_words(text, alphabet, result)
  claim if kept is :characters { is_filled_cut(text, alphabet, result) }
  claim if kept is :words { keeps_words_whole(text, alphabet, result) }
  claim result.size == 1 or length(text, alphabet) > room(alphabet, 1)

  // Testing the size first saves a pass over a long text.
  alone = alphabet.single_part_length
  if text.size <= alone and count_units(text, alphabet) <= alone { return [text.size] }

  var sizes = List<Int>(), start = 0, used = 0
  for at, char in text {
    invariant 0 <= start <= at and start == sizes.sum() and sizes.all(size => size >= 0)
    invariant used == units_before(text, alphabet, at) - units_before(text, alphabet, start)
    invariant 0 <= used <= room(alphabet, 2)
    invariant every part in 0..sizes.size {
      part_length(text, alphabet, sizes, part) <= room(alphabet, 2)
        and is_full_or_defers_word(text, alphabet, sizes, part)
        and match kept {
          :characters => is_full(text, alphabet, sizes, part)
          :words => not divides_word(text, alphabet, start_of(sizes, part + 1))
        }
    }

    needed = units(char, alphabet)
    if used + needed > alphabet.joined_part_length {
      end = if kept is :words { cut_between_words(text, alphabet, start, at) } else { at }
      sizes.push(end - start)
      start = end
      used = count_units(text[end..at], alphabet)
    }

    used += needed
  }

  sizes.push(text.size - start)
  sizes
}

// Returns where to end the part that begins at `start` and has no room for the character at `full`.
fn cut_between_words(text: [Char], alphabet: Alphabet, start: Int, full: Int) -> Int {
  require 0 <= start <= full < text.size
  proved require not fits(text, alphabet, start, full + 1)
  claim start <= result <= full and not divides_word(text, alphabet, result)
  claim result == full
    or defers_word(text, alphabet, start, result) and fits(text, alphabet, result, full + 1)

  if is_gap(text[full]) { return full }

  // With no gap in the part, the word is too long for any. So a long word is measured at most once.
  gap = text[start..full].find_last_where(is_gap) else return full
  word_start = start + gap + 1
  rest = text[word_start..]
  word = rest[..(rest.find_where(is_gap) else rest.size)]
  if count_units(word, alphabet) <= alphabet.joined_part_length { word_start } else { full }
}

fn count_units(text: [Char], alphabet: Alphabet) -> Int { text.sum(char => units(char, alphabet)) }

// **Fewest parts.** However else a sender could cut the text, it's quoted at no more parts, so it's
// never refused if 255 would do.
pub proof fn no_fewer_parts_would_do(text: [Char], alphabet: Alphabet, other: [Int]) {
  require is_cut(text, alphabet, other)
  claim if can_spell_all(text, alphabet) and other.size <= 255 {
    split(text, alphabet) is some(sizes) and sizes.size <= other.size
  }

  greedy_is_fewest(text, alphabet, fill_parts(text, alphabet, :characters), other)
}

// Whether both are cuts, and a part of `greedy` ends early only for a word that `other` keeps
// whole.
spec fn is_as_tight(text: [Char], alphabet: Alphabet, greedy: [Int], other: [Int]) -> Bool {
  is_cut(text, alphabet, greedy)
    and is_cut(text, alphabet, other)
    and ends_early_only_for_words(text, alphabet, greedy)
    and (is_filled_cut(text, alphabet, greedy) or keeps_words_whole(text, alphabet, other))
}

proof fn greedy_is_fewest(text: [Char], alphabet: Alphabet, greedy: [Int], other: [Int]) {
  require is_as_tight(text, alphabet, greedy, other)
  require greedy.size == 1 or length(text, alphabet) > room(alphabet, 1)
  claim greedy.size <= other.size

  if 1 < other.size < greedy.size {
    greedy_stays_ahead(text, alphabet, greedy, other, other.size)

    // So this part would reach the text's end. But it has no room for something that follows it.
    prove is_full_or_defers_word(text, alphabet, greedy, other.size - 1)
  }

  prove other.size > 1 or part_length(text, alphabet, other, 0) == length(text, alphabet)
}

// After any number of parts, the greedy cut has got at least as far as the other.
proof fn greedy_stays_ahead(
  text: [Char],
  alphabet: Alphabet,
  greedy: [Int],
  other: [Int],
  part: Int,
) {
  require is_as_tight(text, alphabet, greedy, other)
  require 0 <= part <= other.size, 1 < other.size < greedy.size
  claim start_of(other, part) <= start_of(greedy, part)

  if part == 0 { return }
  greedy_stays_ahead(text, alphabet, greedy, other, part - 1)
  units_only_grow(text, alphabet, start_of(other, part - 1), start_of(greedy, part - 1))
  units_only_grow(text, alphabet, start_of(greedy, part) + 1, start_of(other, part))
}

proof fn units_only_grow(text: [Char], alphabet: Alphabet, fewer: Int, more: Int) {
  claim if fewer <= more {
    units_before(text, alphabet, fewer) <= units_before(text, alphabet, more)
  }
}

// **Whole words.** A word that a part could hold is divided only if every way of keeping all such
// words whole takes more parts.
pub proof fn words_are_divided_only_to_save_parts(text: [Char], alphabet: Alphabet, other: [Int]) {
  require is_cut(text, alphabet, other), keeps_words_whole(text, alphabet, other)
  claim if split(text, alphabet) is some(sizes) {
    keeps_words_whole(text, alphabet, sizes) or sizes.size < other.size
  }

  filled = fill_parts(text, alphabet, :characters)
  by_words = fill_parts(text, alphabet, :words)
  greedy_is_fewest(text, alphabet, filled, by_words)
  greedy_is_fewest(text, alphabet, by_words, other)

  // A text with no gap is one word, which is cut only if no part could hold it.
  prove if not text.any(is_gap) { keeps_words_whole(text, alphabet, filled) }
}

// **No under-billing.** A text is never quoted fewer parts than its length would be.
pub proof fn never_below_its_length(text: [Char], alphabet: Alphabet, sent_length: Size) {
  require sent_length == length(text, alphabet)
  claim if split(text, alphabet) is some(sizes) {
    messages.billable_parts(sent_length, alphabet) is some(parts) and parts <= sizes.size
  }

  sizes = split(text, alphabet) else return
  parts_hold_at_most(text, alphabet, sizes, sizes.size)
}

proof fn parts_hold_at_most(text: [Char], alphabet: Alphabet, sizes: [Int], parts: Int) {
  require is_cut(text, alphabet, sizes), 0 <= parts <= sizes.size
  claim units_before(text, alphabet, start_of(sizes, parts)) <= parts * room(alphabet, sizes.size)

  if parts == 0 { return }
  parts_hold_at_most(text, alphabet, sizes, parts - 1)
}

// **No over-billing.** A route that has both alphabets uses GSM-7, which never takes more parts.
pub proof fn gsm7_never_costs_more(text: [Char]) {
  claim if can_spell_all(text, :gsm7) and split(text, :ucs2) is some(ucs2) {
    split(text, :gsm7) is some(gsm7) and gsm7.size <= ucs2.size
  }

  sizes = split(text, :ucs2) else return
  prove every part in 0..sizes.size {
    part_length(text, :gsm7, sizes, part) <= 2 * part_length(text, :ucs2, sizes, part)
  } by {
    gsm7_is_at_most_double(text, start_of(sizes, part), start_of(sizes, part + 1))
  }

  no_fewer_parts_would_do(text, :gsm7, sizes)
}

proof fn gsm7_is_at_most_double(text: [Char], start: Int, end: Int) {
  require start <= end
  decreases end - start
  claim units_before(text, :gsm7, end) - units_before(text, :gsm7, start)
    <= 2 * (units_before(text, :ucs2, end) - units_before(text, :ucs2, start))

  if start < end { gsm7_is_at_most_double(text, start, end - 1) }
}
