// These two lists are copied from README.md, as a check on `gsm7_table`.
const two_septets = "\u{c}" + `^{}\[~]|€`
const one_septet_beyond_ascii = "£¥èéùìòÇØøÅåΔΦΓΛΩΠΨΣΘΞÆæßÉ¤¡ÄÖÑÜ§¿äöñüà"

fn expected_septets(char: Char) -> Int? {
  if two_septets.contains("{char}") { return 2 }
  is_plain_ascii = char is '\n' | '\r' | ' '..='~' and char != '`'
  if is_plain_ascii or one_septet_beyond_ascii.contains("{char}") { 1 } else { none }
}

test "every code point takes the right units in each alphabet, or can't be spelled" {
  for code in 0..=0x10ffff {
    char = Char.of(u32(code)) else continue
    septets: Int? = if can_spell(char, :gsm7) { units(char, :gsm7) } else { none }
    expect septets == expected_septets(char)
    expect can_spell(char, :ucs2)
    expect units(char, :ucs2) == if char.utf8_size() == 4 { 2 } else { 1 }
  }
}

test "just a space, a line feed and a carriage return are gaps" {
  for code in 0..=0x10ffff {
    char = Char.of(u32(code)) else continue
    expect is_gap(char) == (code is 0x20 | 0x0a | 0x0d)
  }
}

test "the first ten different characters that GSM-7 lacks are named, in order of appearance" {
  (text, named) = each(
    ("", ""),
    ("café for 5€", ""),
    ("Wanjirũ’s café – it’s open", "ũ’–"),
    ("cafe\u{301}\t`ç", "\u{301}\t`ç"),
    ("яяюяэьыъщшчцяхф", "яюэьыъщшчц"),
  )
  expect not_gsm7(text.char_list()) == named.char_list()
}
