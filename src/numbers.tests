test "every spelling of a number gives its nine digits" {
  typed = each(
    "0712345678",
    "712345678",
    "254712345678",
    "+254712345678",
    "00254712345678",
    "000254712345678",
    "+254 (0) 712 345 678",
    " (0712) 345-678 ",
    "0712.345.678",
    "\u{202a}+254\u{a0}712\u{2011}345678\u{202c}",
  )
  expect normalize(typed) == "712345678"
}

expect normalize("0110 123 456") == "110123456"
expect normalize("0725425425") == "725425425"
expect international("712345678") == "+254712345678"

test "anything else is refused" {
  typed = each(
    "",
    "+",
    "+254",
    "071234567",
    "07123456789",
    "00712345678",
    "+0712345678",
    "+712345678",
    "++254712345678",
    "254+712345678",
    "254254712345678",
    "+255712345678",
    "0202345678",
    "07l2345678",
    "0712345678x",
    "0712345678,0712345679",
    "07123456\u{667}",
  )
  expect normalize(typed) is none
}

test "no other country's code is accepted" {
  lead_in = each("", "+", "00", "000")
  for code in 1..=999 {
    if normalize("{lead_in}{code}712345678") is not none { expect code == 254 }
  }
}

// A right-to-left mark isn't among them, since it can show digits in another order.
test "just these characters are ignored outside ASCII" {
  var ignored = List<Char>()
  for code in 0x80..=0x10_ffff {
    if Char.of(u32(code)) is some(character) and is_separator(character) { ignored.push(character) }
  }

  no_break_spaces = "\u{a0}\u{202f}"
  dashes = "\u{2010}\u{2011}\u{2012}\u{2013}\u{2014}"
  left_to_right_marks = "\u{200e}\u{202a}\u{202c}\u{202d}"
  expect ignored == (no_break_spaces + dashes + left_to_right_marks).char_list().sorted()
}

type Spelling { lead_in: u8, subscriber: u32, gaps: List<(u8, Bool)> }

test "separators may go anywhere" (spelling: Spelling) {
  digits = "7{(spelling.subscriber % 100_000_000).zero_pad(8)}"
  var typed = lead_ins[spelling.lead_in % lead_ins.size] + digits
  for (at, is_dash) in spelling.gaps {
    typed.insert(at % (typed.size + 1), if is_dash { "-" } else { " " })
  }

  expect normalize(typed) == digits
}
