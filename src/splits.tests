fn sizes_of(text: Str, alphabet: Alphabet) -> Split? { split(text.char_list(), alphabet) }

test "an empty text is one part with no characters" {
  expect sizes_of("", each(Alphabet.all)) == [0]
}

test "a part holds more if it's alone" {
  expect sizes_of("a".repeat(160), :gsm7) == [160]
  expect sizes_of("a".repeat(161), :gsm7) == [153, 8]
  expect sizes_of("€".repeat(80), :gsm7) == [80]
  expect sizes_of("a".repeat(159) + "€", :gsm7) == [153, 7]
  expect sizes_of("€".repeat(70), :ucs2) == [70]
  expect sizes_of("€".repeat(71), :ucs2) == [67, 4]
  expect sizes_of("\u{1f600}".repeat(35), :ucs2) == [35]
  expect sizes_of("\u{1f600}".repeat(36), :ucs2) == [33, 3]
}

test "a character of two units goes whole into the next part" {
  expect sizes_of("€".repeat(153), :gsm7) == [76, 76, 1]
  expect sizes_of("a" + "€".repeat(152), :gsm7) == [77, 76]
}

test "GSM-7 has no split if it lacks even one character" {
  expect sizes_of("a".repeat(200) + "’", :gsm7) is none
}

test "a split has at most 255 parts" {
  (char, most, alphabet) = each(
    ("a", 39_015, Alphabet.gsm7),
    ("[", 19_380, Alphabet.gsm7),
    ("a", 17_085, Alphabet.ucs2),
    ("\u{1f600}", 8415, Alphabet.ucs2),
  )
  expect sizes_of(char.repeat(most), alphabet)?.size == 255
  expect sizes_of(char.repeat(most + 1), alphabet) is none
}
