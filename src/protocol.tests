import ./data_files { Files }
import ./directory
import ./samples { Lookup, TextLookup }

// Returns the reply to a valid request in which one field's JSON is replaced, or left out if none.
fn reply_with(field: Str, value: Str?) -> Text? {
  usual = [
    ("id", `"a"`),
    ("number", `"0712345678"`),
    ("label", `"DUKA"`),
    ("length", "161"),
    ("alphabet", `"gsm7"`),
  ]
  var members =
    usual.filter(((name, _)) => name != field).map(((name, text)) => "\"{name}\":{text}")
  if value is some(text) { members.push("\"{field}\":{text}") }
  reply(directory.parse(samples.files()), "\{{members.join(",")}}", Clock.now())
}

test "a refusal says which field is wrong" {
  (field, value, error) = each(
    ("number", `"0712"`, "bad_number"),
    ("number", "712345678", "bad_number"),
    ("number", `"0799000000"`, "unknown_number"),
    ("label", `""`, "bad_label"),
    ("length", "-1", "bad_length"),
    ("length", "1.5", "bad_length"),
    ("length", "161.0", "bad_length"),
    ("length", "99999999999999999999", "bad_length"),
    ("length", "39016", "too_long"),
    ("alphabet", `"latin1"`, "bad_alphabet"),
  )
  expect reply_with(field, value) == "\{\"reply_to\":\"a\",\"error\":\"{error}\"}"
}

test "a request's faults are named one at a time, in the order of README.md's table" {
  loaded = directory.parse(samples.files())
  var lookup = Lookup { number: "0799", label: "", length: -1, alphabet: "latin1" }
  expect error_for(loaded, lookup) == "bad_number"
  lookup.number = "0799000000"
  expect error_for(loaded, lookup) == "bad_label"
  lookup.label = "DUKA"
  expect error_for(loaded, lookup) == "bad_length"
  lookup.length = 39_016
  expect error_for(loaded, lookup) == "bad_alphabet"
  lookup.alphabet = "gsm7"
  expect error_for(loaded, lookup) == "too_long"
  lookup.length = 39_015
  expect error_for(loaded, lookup) == "unknown_number"
}

fn error_for(loaded: Directory, lookup: Lookup) -> Text {
  text = reply(loaded, json.encode(lookup), Clock.now()) else panic("that's a request")
  json.parse(text).at("error").text()
}

test "no field has a default" {
  field = each("number", "label", "length", "alphabet")
  expect reply_with(field, none) == "\{\"reply_to\":\"a\",\"error\":\"bad_{field}\"}"
}

test "a datagram is a request only if its id is a string of up to 256 bytes" {
  expect reply_with("id", none) is none
  expect reply_with("id", "7") is none
  expect reply_with("id", json.quote("x".repeat(256))) is not none
  expect reply_with("id", json.quote("x".repeat(257))) is none
}

test "a repeated name gets no reply, even inside an unknown field" {
  expect reply_with("label", `"DUKA","label":"BENKI"`) is none
  expect reply_with("campaign", `{"week":1,"week":2}`) is none
}

test "an unknown field is ignored" {
  expect reply_with("campaign", "7") == reply_with("campaign", none)
}

// JSON writes each of these control characters as six bytes.
fn widest(size: Size) -> Text { "\u{1}".repeat(size) }

fn widest_files() -> Files {
  carrier = widest(64)
  var files = samples.files()
  files.prefixes += "079,{carrier}\n"
  for index in 0..routes.max_per_carrier {
    name = widest(57) + index.to_radix(2, 7).replace("0", "\u{2}").replace("1", "\u{3}")
    files.routes += "{name},{carrier},1000000000000,gsm7\n"
    files.labels += "{name},{carrier},DUKA\n"
  }

  files
}

test "the largest reply fits in a datagram, and one more route is refused" {
  var files = widest_files()
  lookup = Lookup { id: widest(max_id_size), number: "0799000000", length: 39_015 }
  largest =
    reply(directory.parse(files), json.encode(lookup), Clock.now()) else panic("that's a request")
  expect largest.count(`"total":255000000000000}`) == routes.max_per_carrier
  expect largest.size <= max_datagram_size

  files.routes += "extra,{widest(64)},1,gsm7\n"
  expect directory.parse(files) fails _
}

test "the largest replies to a text fit in a datagram" {
  // These have the most parts, the longest two splits, and the longest `not_gsm7`.
  (text, alphabets) = each(
    ("a".repeat(39_015), "gsm7"),
    ("[".repeat(17_085), "ucs2"),
    ("\u{1}\u{2}\u{3}\u{4}\u{5}\u{6}\u{7}\u{e}\u{f}\u{10}" + "a".repeat(17_075), "ucs2"),
  )
  var files = widest_files()
  files.routes = files.routes.replace(",gsm7\n", ",{alphabets}\n")
  lookup = TextLookup { id: widest(max_id_size), number: "0799000000", text }
  largest =
    reply(directory.parse(files), json.encode(lookup), Clock.now()) else panic("that's a request")
  expect largest.count(`"total":255000000000000}`) == routes.max_per_carrier
  expect largest.size <= max_datagram_size
}
