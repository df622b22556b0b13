import ./carriers { Carrier }
import ./samples

data PrefixRow is csv.Csv { prefix: Text, carrier: Carrier }

fn read_prefixes(text: Str) -> List<Text> {
  var found = List<Text>()
  files = Files { ..samples.files(), prefixes: text }
  each_row<PrefixRow>(files, :prefixes, row => found.push(row.prefix))
  found
}

fn problem_with(text: Str) -> Text {
  _ = read_prefixes(text) catch e { return "{e}" }
  "none"
}

// What someone might type in a column of notes, and whether that's a cell on one line.
table Note        | text: Str         | is_whole: Bool {
  plain           | "ported"          | true
  empty           | `""`              | true
  comma           | `"ported, twice"` | true
  quotes          | `"said ""now"""`  | true
  ditto           | `"`               | false
  unclosed        | `"ported`         | false
  unopened        | `twice"`          | false
  line_feed       | "\"a\nb\""        | false
  carriage_return | "\"a\rb\""        | false
  only_line_end   | "\"\r\n\""        | false
  bare_return     | "a\rb"            | false
}

data NotedLine { note: Note, follows_blank_line: Bool, ends_in_cr_lf: Bool }

// The first line is the header.
fn expect_row_per_line(lines: [NotedLine], is_note_first: Bool) {
  var text = "", written = List<Text>(), bad_lines = List<Int>()
  for index, line in lines {
    ending = if line.ends_in_cr_lf { "\r\n" } else { "\n" }
    if line.follows_blank_line { text += ending }
    if not line.note.is_whole { bad_lines.push(text.count("\n") + 1) }
    if index > 0 { written.push("{index}") }
    cells = if index == 0 { "prefix,carrier" } else { "{index},airtel" }
    text += if is_note_first { "{line.note.text},{cells}" } else { "{cells},{line.note.text}" }
    text += ending
  }

  found = read_prefixes(text) catch e {
    (_, after) = "{e}".cut_text("line ")
    expect bad_lines.first() is some(first)
      and after?.split_in(ascii_set(": ")).first() == "{first}"
    return
  }

  expect bad_lines == [] and found == written
}

test "each line is read as its own row, or the file is refused at the first that isn't one" (
  header: NotedLine,
  rows: List<NotedLine>,
  is_note_first: Bool,
) {
  good_header = NotedLine { ..header, note: :plain }
  expect_row_per_line([good_header] + rows.filter(row => row.note.is_whole), is_note_first)
  expect_row_per_line([good_header] + rows, is_note_first)
  expect_row_per_line([header] + rows, is_note_first)
}

test "a line break in a cell is reported where its row begins" {
  (prefixes, line) = each(
    ("prefix,carrier,note\n071,safaricom,\"a\rb\"\n", 2),
    ("prefix,carrier\n071,\"safaricom\n\"\n", 2),
    ("prefix,carrier,note\n\n071,safaricom,\"\n073,airtel,\n077,telkom,\"new\"\n", 3),
    ("\nprefix,carrier,\"\r\n\"\n071,safaricom,a\rb\n", 2),
  )
  expect problem_with(prefixes) == "prefixes.csv: line {line}: {line_break_message}"
}
