fn sizes_of(text: Str, alphabet: Alphabet) -> Split? { split(text.char_list(), alphabet) }

test "an empty text is one part with no characters" {
  expect sizes_of("", each(Alphabet.all)) == [0]
}

test "a part holds more if it's alone" {
  expect sizes_of("a".repeat(160), :gsm7) == [160]
  expect sizes_of("a".repeat(161), :gsm7) == [153, 8]
  expect sizes_of("€".repeat(80), :gsm7) == [80]
  expect sizes_of("a".repeat(159) + "€", :gsm7) == [153, 7]
  expect sizes_of("€".repeat(70), :ucs2) == [70]
  expect sizes_of("€".repeat(71), :ucs2) == [67, 4]
  expect sizes_of("\u{1f600}".repeat(35), :ucs2) == [35]
  expect sizes_of("\u{1f600}".repeat(36), :ucs2) == [33, 3]
}

test "a character of two units goes whole into the next part" {
  expect sizes_of("€".repeat(153), :gsm7) == [76, 76, 1]
  expect sizes_of("a" + "€".repeat(152), :gsm7) == [77, 76]
}

test "GSM-7 has no split if it lacks even one character" {
  expect sizes_of("a".repeat(200) + "’", :gsm7) is none
}

test "a split has at most 255 parts" {
  (char, most, alphabet) = each(
    ("a", 39_015, Alphabet.gsm7),
    ("[", 19_380, Alphabet.gsm7),
    ("a", 17_085, Alphabet.ucs2),
    ("\u{1f600}", 8415, Alphabet.ucs2),
  )
  expect sizes_of(char.repeat(most), alphabet)?.size == 255
  expect sizes_of(char.repeat(most + 1), alphabet) is none
}

// Words of these lengths, with one space between each and the next.
fn words(lengths: [Int]) -> Text { lengths.map(count => "a".repeat(count)).join(" ") }

test "gaps before a moved word stay in the earlier part, and a run of gaps is cut where it fills" {
  expect sizes_of("a".repeat(145) + " \r\n " + "b".repeat(20), :gsm7) == [149, 20]
  expect sizes_of("a".repeat(150) + " ".repeat(10) + "b", :gsm7) == [153, 8]
  expect sizes_of(" ".repeat(161), :gsm7) == [153, 8]
}

test "a word is measured in units, with its punctuation" {
  expect sizes_of("Hi there " + "€".repeat(76) + ".", :gsm7) == [9, 77]
  expect sizes_of("Hi there " + "€".repeat(76) + "?!", :gsm7) == [81, 6]
}

test "a word is kept whole after one that had to be cut" {
  expect sizes_of(words([5, 290, 20]), :gsm7) == [153, 144, 20]
}

test "words are kept whole only if that takes no more parts" {
  expect sizes_of(words([100, 100, 52]), :gsm7) == [101, 153]
  expect sizes_of(words([100, 100, 53]), :gsm7) == [153, 102]
  expect sizes_of(words([100, 100, 100]), :gsm7) == [153, 149]

  // The first cut alone could be moved for nothing, but it's all of them or none.
  expect sizes_of(words([150, 100, 100, 100]), :gsm7) == [153, 153, 147]
}

test "keeping words whole never makes a text too long" {
  expect sizes_of(words([150] + List.filled(254, 152)), :gsm7)
    == [151] + List.filled(253, 153) + [152]
  expect sizes_of(words(List.filled(255, 151)), :gsm7) == List.filled(253, 153) + [50]
  expect sizes_of(words(List.filled(256, 151)), :gsm7) == List.filled(254, 153) + [49]
  expect sizes_of(words(List.filled(257, 151)), :gsm7) is none
}
