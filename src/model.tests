// Compares the whole path, from CSV text and a datagram to the reply, with a plain reading of the
// spec. Each type has few values, so that rows and lookups often meet.
import json
import ./data_files { Files }
import ./directory
import ./protocol
import ./samples { Lookup, TextLookup }

table Customer | digits: Str {
  amina        | "710000001"
  baraka       | "730000001"
  chebet       | "711000001"
  daudi        | "110000001"
}

// These overlap, up to the whole of a number.
table Prefix | digits: Str {
  seven      | "7"
  short      | "71"
  long       | "710"
  whole      | "710000001"
  other      | "73"
  one        | "1"
}

table Spelling  | lead_in: Str {
  local         | "0"
  bare          | ""
  international | "+254 "
  dialed        | "00254-"
}

type Carrier = safaricom | airtel
type RouteName = alpha | beta | gamma
type Label = bank | shop
type Alphabet = gsm7 | ucs2
type Few = Int where 0 <= it <= 3

data Transfer { customer: Customer, spelling: Spelling, to: Carrier, second: Few }
data Route { route: RouteName, to: Carrier, price: Few, only: Alphabet?, labels: Set<Label> }
data Allocation { prefix: Prefix, to: Carrier, has_zero: Bool }
data World { prefixes: List<Allocation>, transfers: List<Transfer>, routes: List<Route> }

// The server refuses rows that contradict each other, which directory.tests covers.
fn World.without_conflicts(self) -> World {
  World {
    prefixes: Map.of(@prefixes, row => (row.prefix, row)).values(),
    transfers: Map.of(@transfers, row => ((row.customer, row.second), row)).values(),
    routes: Map.of(@routes, row => ((row.route, row.to), row)).values(),
  }
}

fn World.files(self) -> Files {
  var files = Files {
    // Every carrier needs a prefix, and no customer has these.
    prefixes: "prefix,carrier\n0798,safaricom\n0799,airtel\n",
    transfers: "number,carrier,effective\n",
    routes: "route,carrier,price,alphabets\n",
    labels: "route,carrier,label\n",
  }

  for row in @prefixes {
    zero = if row.has_zero { "0" } else { "" }
    files.prefixes += "{zero}{row.prefix.digits},{row.to.name}\n"
  }

  for row in @transfers {
    number = "{row.spelling.lead_in}{row.customer.digits}"
    files.transfers += "{number},{row.to.name},1970-01-01T03:00:0{row.second}+03:00\n"
  }

  for row in @routes {
    alphabets = row.only?.name else "ucs2 gsm7"
    files.routes += "{row.route.name},{row.to.name},{row.price},{alphabets}\n"
    for label in row.labels {
      files.labels += "{row.route.name},{row.to.name},{label.name}\n"
    }
  }

  files
}

// Applies the prefixes from the shortest up, and then replays the transfers a second at a time.
fn World.carrier(self, customer: Customer, now: Int) -> Carrier? {
  var carrier: Carrier? = none
  for row in @prefixes.sorted_by(row => row.prefix.digits.size) {
    if customer.digits.starts_with(row.prefix.digits) { carrier = row.to }
  }

  for second in 0..=now {
    for row in @transfers {
      if row.customer == customer and row.second == second { carrier = row.to }
    }
  }

  carrier
}

fn World.offers(
  self,
  to: Carrier,
  label: Label,
  alphabet: Alphabet,
  parts: Int,
) -> List<(Text, Int, Int)> {
  able = @routes.filter(
    row => row.to == to and row.labels.has(label) and (row.only else alphabet) == alphabet
  )
  var offers = List<(Text, Int, Int)>()
  for price in 0..=3 {
    for route in RouteName.all {
      if able.any(row => row.route == route and row.price == price) {
        offers.push((route.name, price, price * parts))
      }
    }
  }

  offers
}

fn count_parts(length: Int, alphabet: Alphabet) -> Int {
  (alone, joined) = if alphabet is :gsm7 { (160, 153) } else { (70, 67) }
  var parts = 1
  while length > alone and parts * joined < length { parts += 1 }
  parts
}

type Length = Int where 0 <= it <= 1000

data Question { label: Label, alphabet: Alphabet, length: Length, now: Few }

// In the order of README.md's table of errors.
type Fault = bad_number | bad_label | bad_length | bad_alphabet | too_long

fn Question.datagram(self, customer: Customer, spelling: Spelling, faults: Set<Fault>) -> Text {
  var lookup = Lookup {
    number: "{spelling.lead_in}{customer.digits}",
    label: @label.name,
    length: @length,
    alphabet: @alphabet.name,
  }

  if faults.has(:bad_number) { lookup.number += "0" }
  if faults.has(:bad_label) { lookup.label = "" }
  if faults.has(:too_long) { lookup.length += 40_000 }
  if faults.has(:bad_length) { lookup.length = -1 - lookup.length }
  if faults.has(:bad_alphabet) { lookup.alphabet = "latin1" }
  json.encode(lookup)
}

fn refusal(error: Str) -> Text {
  json.object().put("reply_to", "a").put("error", error).finish()
}

fn World.reply(self, customer: Customer, question: Question, faults: Set<Fault>) -> Text {
  Question { label, alphabet, length, now } = question
  if Fault.all.first_where(fault => faults.has(fault)) is some(fault) { return refusal(fault.name) }
  carrier = @carrier(customer, now) else return refusal("unknown_number")
  parts = count_parts(length, alphabet)
  offers = @offers(carrier, label, alphabet, parts)
    .map(((route, price, total)) => "\{\"route\":\"{route}\",\"price\":{price},\"total\":{total}}")
  "\{\"reply_to\":\"a\",\"number\":\"+254{customer.digits}\",\"carrier\":\"{carrier.name}\","
    + "\"parts\":{parts},\"routes\":[{offers.join(",")}]}"
}

fn expect_models_replies(generated: World, question: Question, faults: Set<Fault>) {
  world = generated.without_conflicts()
  loaded = directory.parse(world.files())
  now = Moment.from_seconds(question.now)
  for customer in Customer.all {
    for spelling in Spelling.all {
      expect protocol.reply(loaded, question.datagram(customer, spelling, faults), now)
        == world.reply(customer, question, faults)
    }
  }
}

test "every spelling gets the model's answer" (world: World, question: Question) {
  expect_models_replies(world, question, Set())
}

test "every spelling gets the model's refusal" (
  world: World,
  question: Question,
  faults: Set<Fault>,
) {
  expect_models_replies(world, question, faults)
}

// Each has its units in both alphabets, where 0 means that it can't be spelled.
table Character   | text: Str   | gsm7: Int | ucs2: Int {
  plain           | "a"         | 1         | 1
  accented        | "é"         | 1         | 1
  backslash       | "\\"        | 2         | 1
  euro            | "€"         | 2         | 1
  curly           | "’"         | 0         | 1
  emoji           | "\u{1f600}" | 0         | 2
  space           | " "         | 1         | 1
  line_feed       | "\n"        | 1         | 1
  carriage_return | "\r"        | 1         | 1
  no_break_space  | "\u{a0}"    | 0         | 1
}

// For each character, where its word starts and the word's units. A gap has none.
fn words_by_character(text: [Character], units: [Int]) -> List<(Int, Int)?> {
  var words = List<(Int, Int)?>()
  for word in text.split_where(each => each is :space | :line_feed | :carriage_return) {
    start = words.size
    words.grow_by(word.size, (start, units[start..start + word.size].sum()))
    words.push(none)
  }

  words
}

// Gives each part the longest start of the remaining text that fits in it, and then moves the cut
// out of any of `words` that a part could hold.
fn cut_outside(units: [Int], joined: Int, words: [(Int, Int)?]) -> List<Int> {
  var sizes = List<Int>(), start = 0
  while start < units.size {
    var end = min(units.size, start + joined)
    while units[start..end].sum() > joined { end -= 1 }
    if end < words.size and words[end] is some((word_start, length)) and length <= joined {
      end = word_start
    }

    sizes.push(end - start)
    start = end
  }

  sizes
}

fn cut(text: [Character], alphabet: Alphabet) -> List<Int>? {
  (alone, joined) = if alphabet is :gsm7 { (160, 153) } else { (70, 67) }
  units = text.map(each => if alphabet is :gsm7 { each.gsm7 } else { each.ucs2 })
  if units.has(0) { return none }
  if units.sum() <= alone { return [text.size] }

  anywhere = cut_outside(units, joined, [])
  between_words = cut_outside(units, joined, words_by_character(text, units))
  sizes = if anywhere.size < between_words.size { anywhere } else { between_words }
  if sizes.size <= 255 { sizes } else { none }
}

// Runs of one character reach the ends of parts more often than single characters would.
type RunLength = Int where 0 <= it <= 200

data TextQuestion { label: Label, only: Alphabet?, runs: List<(Character, RunLength)>, now: Few }

fn World.text_offers(self, to: Carrier, label: Label, splits: Map<Text, List<Int>>) -> List<Text> {
  var offers = List<(Int, Text, Text)>()
  for row in @routes {
    if row.to != to or not row.labels.has(label) { continue }
    alphabet = row.only?.name else if splits.has("gsm7") { "gsm7" } else { "ucs2" }
    parts = splits.get(alphabet)?.size else continue
    offer = json.object()
      .put("route", row.route.name)
      .put("alphabet", alphabet)
      .put("parts", parts)
      .put("price", row.price)
      .put("total", row.price * parts)
    offers.push((row.price * parts, row.route.name, offer.finish()))
  }

  offers.sorted().map(((_, _, offer)) => offer)
}

fn World.text_reply(self, customer: Customer, question: TextQuestion, text: [Character]) -> Text {
  not_gsm7 = Set.of(text.filter(each => each.gsm7 == 0)).map(each => json.quote(each.text))
  if question.only == :gsm7 and not not_gsm7.is_empty() { return refusal("bad_alphabet") }

  var splits = Map<Text, List<Int>>()
  for each in Alphabet.all {
    if (question.only else each) == each and cut(text, each) is some(sizes) {
      splits[each.name] = sizes
    }
  }

  alphabet = if splits.has("gsm7") { "gsm7" } else { "ucs2" }
  parts = splits.get(alphabet)?.size else return refusal("too_long")
  carrier = @carrier(customer, question.now) else return refusal("unknown_number")
  offers = @text_offers(carrier, question.label, splits)
  "\{\"reply_to\":\"a\",\"number\":\"+254{customer.digits}\",\"carrier\":\"{carrier.name}\","
    + "\"alphabet\":\"{alphabet}\",\"parts\":{parts},\"splits\":{json.encode(splits)},"
    + "\"not_gsm7\":[{not_gsm7.join(",")}],\"routes\":[{offers.join(",")}]}"
}

// The longer ones leave a text just short of 255 parts, in UCS-2 and in GSM-7.
table Preamble | size: Int {
  empty        | 0
  long         | 17_000
  longest      | 38_900
}

fn expect_models_text_replies(
  generated: World,
  question: TextQuestion,
  customer: Customer,
  spelling: Spelling,
  preamble: Preamble,
) {
  world = generated.without_conflicts()
  loaded = directory.parse(world.files())
  var text = List.filled(preamble.size, Character.plain)
  for (character, count) in question.runs {
    text.grow_by(count, character)
    lookup = TextLookup {
      number: "{spelling.lead_in}{customer.digits}",
      label: question.label.name,
      text: text.map(each => each.text).join(""),
      alphabet: question.only?.name,
    }

    expect protocol.reply(loaded, json.encode(lookup), Moment.from_seconds(question.now))
      == world.text_reply(customer, question, text)
  }
}

test "a text gets the model's reply each time that it grows" (
  world: World,
  question: TextQuestion,
  customer: Customer,
  spelling: Spelling,
  preamble: Preamble,
) {
  expect_models_text_replies(world, question, customer, spelling, preamble)
}

// Here every run is a word, and the number is always known, so that most texts have cuts to move.
test "a text gets the model's splits each time that it gains a word" (
  words: List<(Character, RunLength)>,
) {
  world = World {
    prefixes: [Allocation { prefix: :seven, to: :airtel, has_zero: true }],
    transfers: [],
    routes: [],
  }

  runs = words.flat_map(word => [word, (Character.space, RunLength(1))])
  question = TextQuestion { label: :shop, only: none, runs, now: 0 }
  expect_models_text_replies(world, question, :amina, :local, :empty)
}
