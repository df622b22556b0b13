import ./samples

fn problem_with(files: Files) -> Text {
  _ = parse(files) catch e { return "{e}" }
  "none"
}

test "a spreadsheet's export is read" {
  prefixes = "\u{feff}carrier,note,prefix\r\n airtel ,\"new, 2019\",10\r\n\r\n"
  expect parse(Files { prefixes }).carriers.by_prefix("100000000") == "airtel"
}

test "a bad prefix is refused, with its line" {
  (row, problem) = each(
    ("020,telkom", "must be the start of a mobile number"),
    ("07x,telkom", "must be the start of a mobile number"),
    ("0,telkom", "must be the start of a mobile number"),
    ("07123456789,telkom", "must be the start of a mobile number"),
    ("71,airtel", "already listed"),
    ("072,", "1 to 64 bytes"),
    ("072", "cells"),
  )
  message = problem_with(Files { ..samples.files(), prefixes: samples.prefixes + row })
  expect message.starts_with("prefixes.csv: ") and message.contains("line 5")
  expect message.contains(problem)
}

test "a file needs its header, even if it has no rows" {
  message = problem_with(Files { ..samples.files(), prefixes: each("", "071,safaricom") })
  expect message == "prefixes.csv: the header has no column named prefix"
}
