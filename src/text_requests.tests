// Requests that have a text in place of a length, from the datagram to the reply's exact bytes.
import json
import ./data_files { Files }
import ./directory
import ./protocol

const files = Files {
  prefixes: "prefix,carrier\n071,safaricom\n073,airtel",
  transfers: "number,carrier,effective\n0712345678,airtel,2025-03-01T00:00:00+03:00",
  routes: """
    route,carrier,price,alphabets
    budget,airtel,35,gsm7
    direct,airtel,60,gsm7 ucs2
    wide,airtel,30,ucs2
    """,
  labels: "route,carrier,label\nbudget,airtel,DUKA\ndirect,airtel,DUKA\nwide,airtel,DUKA",
}

const in_2027 = Moment.from_seconds(1_800_000_000)
const emoji = "\u{1f600}"

// `members` is the JSON of the fields that follow the label.
fn ask(members: Str, number: Str = "0712 345 678", label: Str = "DUKA") -> Text {
  datagram = "\{\"id\":\"1\",\"number\":\"{number}\",\"label\":\"{label}\",{members}}"
  protocol.reply(directory.parse(files), datagram, in_2027) else panic("that's a request")
}

fn text(value: Str) -> Text { "\"text\":{json.quote(value)}" }

fn text_in(alphabet: Str, value: Str) -> Text { "{text(value)},\"alphabet\":\"{alphabet}\"" }

table Route | price: Int {
  budget    | 35
  direct    | 60
  wide      | 30
}

// Each offer is a route, an alphabet, the parts and the total.
fn answer(
  alphabet: Str,
  parts: Int,
  splits: Str,
  offers: [(Route, Str, Int, Int)],
  not_gsm7: Str = "[]",
) -> Text {
  `{"reply_to":"1","number":"+254712345678","carrier":"airtel",`
    + "\"alphabet\":\"{alphabet}\",\"parts\":{parts},\"splits\":{splits},\"not_gsm7\":{not_gsm7},"
    + "\"routes\":[{offers.map(offer_json).join(",")}]}"
}

fn offer_json(offer: (Route, Str, Int, Int)) -> Text {
  (route, alphabet, parts, total) = offer
  "\{\"route\":\"{route.name}\",\"alphabet\":\"{alphabet}\",\"parts\":{parts},"
    + "\"price\":{route.price},\"total\":{total}}"
}

fn refusal(error: Str) -> Text { "\{\"reply_to\":\"1\",\"error\":\"{error}\"}" }

test "a plain text can go by a UCS-2 route, and an empty one is a part of no characters" {
  expected = `{"reply_to":"1","number":"+254712345678","carrier":"airtel","alphabet":"gsm7",`
    + `"parts":1,"splits":{"gsm7":[6],"ucs2":[6]},"not_gsm7":[],"routes":[`
    + `{"route":"wide","alphabet":"ucs2","parts":1,"price":30,"total":30},`
    + `{"route":"budget","alphabet":"gsm7","parts":1,"price":35,"total":35},`
    + `{"route":"direct","alphabet":"gsm7","parts":1,"price":60,"total":60}]}`
  expect ask(text("Habari")) == expected
  expect ask(text("")) == expected.replace("[6]", "[0]")
}

test "each route is billed in its own alphabet, and a tie of totals goes by name" {
  expect ask(text("a".repeat(100))) == answer("gsm7", 1, `{"gsm7":[100],"ucs2":[67,33]}`, [
    (:budget, "gsm7", 1, 35),
    (:direct, "gsm7", 1, 60),
    (:wide, "ucs2", 2, 60),
  ])
}

test "a request that names an alphabet gets only that one" {
  expect ask(text_in("ucs2", "a".repeat(100)))
    == answer("ucs2", 2, `{"ucs2":[67,33]}`, [(:wide, "ucs2", 2, 60), (:direct, "ucs2", 2, 120)])
  expect ask(text_in("gsm7", "a".repeat(100)))
    == answer("gsm7", 1, `{"gsm7":[100]}`, [(:budget, "gsm7", 1, 35), (:direct, "gsm7", 1, 60)])
}

test "153 euro signs take three parts" {
  expect ask(text("€".repeat(153))) == answer("gsm7", 3, `{"gsm7":[76,76,1],"ucs2":[67,67,19]}`, [
    (:wide, "ucs2", 3, 90),
    (:budget, "gsm7", 3, 105),
    (:direct, "gsm7", 3, 180),
  ])
}

test "a text is ignored if there's a length" {
  ignored = each(text("€".repeat(153)), text(emoji), `"text":null`)
  expect ask(ignored + `,"length":306,"alphabet":"gsm7"`)
    == `{"reply_to":"1","number":"+254712345678","carrier":"airtel","parts":2,"routes":[`
      + `{"route":"budget","price":35,"total":70},{"route":"direct","price":60,"total":120}]}`
}

test "an emoji costs another part only if it falls on a boundary" {
  (before, after, parts, sizes) = each((66, 66, 3, "[66,66,1]"), (65, 67, 2, "[66,67]"))
  expect ask(text("a".repeat(before) + emoji + "a".repeat(after))) == answer(
    "ucs2",
    parts,
    "\{\"ucs2\":{sizes}}",
    [(:wide, "ucs2", parts, 30 * parts), (:direct, "ucs2", parts, 60 * parts)],
    not_gsm7: "[\"{emoji}\"]",
  )
}

test "the characters that rule out GSM-7 are named, even if there are no routes" {
  curly = "Wanjir\u{169}\u{2019}s caf\u{e9} \u{2013} it\u{2019}s open"
  not_gsm7 = `["ũ","’","–"]`
  expect ask(text(curly)) == answer(
    "ucs2",
    1,
    `{"ucs2":[26]}`,
    [(:wide, "ucs2", 1, 30), (:direct, "ucs2", 1, 60)],
    not_gsm7,
  )
  expect ask(text(curly), label: "duka") == answer("ucs2", 1, `{"ucs2":[26]}`, [], not_gsm7)
  expect ask(text_in("gsm7", curly)) == refusal("bad_alphabet")
}

test "a surrogate pair is one character, half of one is U+FFFD, and nothing is trimmed or combined" {
  (written, splits, not_gsm7) = each(
    (`\ud83d\ude00`, `{"ucs2":[1]}`, "\"\u{1f600}\""),
    (`\ud83d`, `{"ucs2":[1]}`, "\"\u{fffd}\""),
    (`\ude00\ud83d\u0041`, `{"ucs2":[3]}`, "\"\u{fffd}\""),
    (`\ud83d\ud83d\ude00`, `{"ucs2":[2]}`, "\"\u{fffd}\",\"\u{1f600}\""),
    (`\ufeffe\u0301\u0000`, `{"ucs2":[4]}`, "\"\u{feff}\",\"\u{301}\",\"\\u0000\""),
    (` a\r\n `, `{"gsm7":[5],"ucs2":[5]}`, ""),
  )
  expect ask("\"text\":\"{written}\"").contains("\"splits\":{splits},\"not_gsm7\":[{not_gsm7}],")
}

test "a pickup code isn't cut in two" {
  sent = "Asante! Your order’s ready at Duka Letu. Your pickup code is QK7H2M9XTP. Karibu tena."
  expect ask(text(sent))
    == `{"reply_to":"1","number":"+254712345678","carrier":"airtel","alphabet":"ucs2","parts":2,`
      + `"splits":{"ucs2":[61,24]},"not_gsm7":["’"],"routes":[`
      + `{"route":"wide","alphabet":"ucs2","parts":2,"price":30,"total":60},`
      + `{"route":"direct","alphabet":"ucs2","parts":2,"price":60,"total":120}]}`
}

// The JSON of the reply's `splits`.
fn splits_for(members: Str) -> Text {
  reply = ask(members)
  rest = reply.cut_text(`"splits":`).1 else panic("the text was refused")
  rest.cut_text(`,"not_gsm7"`).0
}

test "a cut inside a word moves back to a gap, but not to a hyphen" {
  (before, after) = ("a".repeat(150), "b".repeat(20))
  expect splits_for(text(before + each(" ", "\n", "\r") + after))
    == `{"gsm7":[151,20],"ucs2":[67,67,37]}`
  expect splits_for(text(before + "-" + after)) == `{"gsm7":[153,18],"ucs2":[67,67,37]}`
}

test "a cut on either side of a gap stays where it is" {
  (count, splits) =
    each((52, `{"gsm7":[153,11],"ucs2":[67,34,63]}`), (51, `{"gsm7":[153,10],"ucs2":[67,34,62]}`))
  expect splits_for(text("{"a".repeat(100)} {"b".repeat(count)} {"c".repeat(10)}")) == splits
}

test "a word that no part could hold is cut where the part fills up" {
  expect splits_for(text("Hi there " + "a".repeat(153))) == `{"gsm7":[9,153],"ucs2":[67,67,28]}`
  expect splits_for(text("Hi there " + "a".repeat(154))) == `{"gsm7":[153,10],"ucs2":[67,67,29]}`
  expect splits_for(text("aaaaaaaaaa " + emoji.repeat(33))) == `{"ucs2":[11,33]}`
  expect splits_for(text("aaaaaaaaaa " + emoji.repeat(34))) == `{"ucs2":[39,6]}`
}

test "a no-break space doesn't end a word" {
  (space, splits) = each((" ", `{"ucs2":[61,9]}`), ("\u{a0}", `{"ucs2":[64,6]}`))
  expect splits_for(text("a".repeat(60) + space + emoji.repeat(4) + "bbbbb")) == splits
}

test "each alphabet's words are placed on their own" {
  sent = "karibu ".repeat(22) + "karibu"
  expect splits_for(text(sent)) == `{"gsm7":[160],"ucs2":[63,63,34]}`
  expect splits_for(text_in("ucs2", sent)) == `{"ucs2":[63,63,34]}`
}

test "a word is divided in just the alphabet where keeping it would cost another part" {
  // Between words, UCS-2 would take four parts.
  sent = ("a".repeat(44) + " ").repeat(4)
  expect ask(text(sent)) == answer("gsm7", 2, `{"gsm7":[135,45],"ucs2":[67,67,46]}`, [
    (:budget, "gsm7", 2, 70),
    (:wide, "ucs2", 3, 90),
    (:direct, "gsm7", 2, 120),
  ])
}

test "UCS-2 is dropped once it needs more than 255 parts" {
  gsm7 = `"gsm7":[` + "153,".repeat(111)
  ucs2 = `"ucs2":[` + "67,".repeat(254)
  expect ask(text("a".repeat(17_085))) == answer("gsm7", 112, "\{{gsm7}102],{ucs2}67]}", [
    (:budget, "gsm7", 112, 3920),
    (:direct, "gsm7", 112, 6720),
    (:wide, "ucs2", 255, 7650),
  ])
  expect ask(text("a".repeat(17_086))) == answer("gsm7", 112, "\{{gsm7}103]}", [
    (:budget, "gsm7", 112, 3920),
    (:direct, "gsm7", 112, 6720),
  ])
  expect ask(text_in("ucs2", "a".repeat(17_086))) == refusal("too_long")
  expect ask(text("a".repeat(17_085) + "’")) == refusal("too_long")
}

test "a text is too long once GSM-7 needs more than 255 parts" {
  (char, most) = each(("a", 39_015), ("[", 19_380))
  expect ask(text(char.repeat(most))).contains(`"alphabet":"gsm7","parts":255,"splits"`)
  expect ask(text(char.repeat(most + 1))) == refusal("too_long")
}

test "a field that's null is present, and invalid" {
  (members, error) = each(
    (`"text":null`, "bad_text"),
    (`"text":"Habari","alphabet":null`, "bad_alphabet"),
    (`"text":"Habari","length":null`, "bad_length"),
  )
  expect ask(members) == refusal(error)
}

test "a request with neither a text nor a length lacks its length" {
  expect ask(`"alphabet":"gsm7"`) == refusal("bad_length")
}

test "a text request's faults are named in the order of README.md's table" {
  not_text = "\"text\":{each("null", "5")}{each("", `,"alphabet":"latin"`)}"
  long = "a".repeat(39_016)
  unknown = "0799000000"
  expect ask(not_text, "0799", label: "") == refusal("bad_number")
  expect ask(not_text, unknown, label: "") == refusal("bad_label")
  expect ask(not_text, unknown) == refusal("bad_text")
  expect ask(text_in("latin", long), unknown) == refusal("bad_alphabet")
  expect ask(text_in("gsm7", long + "’"), unknown) == refusal("bad_alphabet")
  expect ask(text(long), unknown) == refusal("too_long")
  expect ask(text("Habari"), unknown) == refusal("unknown_number")
}
