import ./samples

fn problem_with(files: Files) -> Text {
  _ = parse(files) catch e { return "{e}" }
  "none"
}

test "a spreadsheet's export is read" {
  prefixes = "\u{feff}carrier,note,prefix\r\n airtel ,\"new, 2019\",10\r\n\r\n"
  loaded = parse(Files { ..samples.files(), prefixes: prefixes + "telkom,,77\nsafaricom,,71" })
  expect loaded.carriers.carrier_at("100000000", Clock.now()) == "airtel"
}

test "spaces around a cell are ignored, even inside its quotes" {
  loaded = parse(Files { ..samples.files(), prefixes: samples.prefixes + `" 072 "," airtel "` })
  expect loaded.carriers.carrier_at("720000000", Clock.now()) == "airtel"
}

test "a bad prefix is refused, with its line" {
  (row, problem) = each(
    ("020,telkom", "must be the start of a mobile number"),
    ("07x,telkom", "must be the start of a mobile number"),
    ("0,telkom", "must be the start of a mobile number"),
    ("07123456789,telkom", "must be the start of a mobile number"),
    ("71,airtel", "already listed"),
    ("072,", "1 to 64 bytes"),
    ("072", "cells"),
  )
  message = problem_with(Files { ..samples.files(), prefixes: samples.prefixes + row })
  expect message.starts_with("prefixes.csv: ") and message.contains("line 5")
  expect message.contains(problem)
}

test "a file needs its header, even if it has no rows" {
  message = problem_with(Files { ..samples.files(), prefixes: each("", "071,safaricom") })
  expect message == "prefixes.csv: the header has no column named prefix"
}

test "a transfer's time is read with its offset" {
  loaded = parse(samples.files())
  midnight_in_nairobi = time.parse("2020-02-29T21:00:00Z") else panic("that's a time")
  expect loaded.carriers.carrier_at("710000001", midnight_in_nairobi - 1us) == "safaricom"
  expect loaded.carriers.carrier_at("710000001", midnight_in_nairobi) == "airtel"
}

test "a bad transfer is refused, with its line" {
  (row, problem) = each(
    ("071000000,airtel,2021-01-01T00:00:00Z", RowProblem.bad_number),
    ("0710000002,airtell,2021-01-01T00:00:00Z", RowProblem.unknown_carrier),
    ("0710000002,airtel,2021-01-01T00:00:00", RowProblem.bad_time),
    ("0710000002,airtel,2021-02-30T00:00:00Z", RowProblem.bad_time),
    ("710000001,telkom,2020-02-29T21:00:00Z", RowProblem.conflicting_transfer),
  )
  message = problem_with(Files { ..samples.files(), transfers: samples.transfers + row })
  expect message == "transfers.csv: line 4: {problem.message}"
}

test "a bad route is refused, with its line" {
  (row, problem) = each(
    ("hub,safaricm,10,gsm7", RowProblem.unknown_carrier),
    ("hub,safaricom,10,", RowProblem.bad_alphabets),
    ("hub,safaricom,10,gsm7 latin1", RowProblem.bad_alphabets),
    ("budget,safaricom,10,ucs2", RowProblem.repeated_route),
  )
  message = problem_with(Files { ..samples.files(), routes: samples.routes + row })
  expect message == "routes.csv: line 5: {problem.message}"
}

test "a price is never rounded or guessed" {
  price = each("", "-1", "0.8", "free", "1000000000001")
  message =
    problem_with(Files { ..samples.files(), routes: samples.routes + "hub,airtel,{price},gsm7" })
  expect message.starts_with("routes.csv: ")
    and message.contains("price")
    and message.contains("line 5")
}

test "a label needs a route to its carrier" {
  row = each("budget,airtel,DUKA", "direct,telkom,DUKA", "hub,safaricom,DUKA")
  message = problem_with(Files { ..samples.files(), labels: samples.labels + row })
  expect message == "labels.csv: line 5: {RowProblem.unknown_route.message}"
}

test "a million repeats of a transfer load in good time" {
  repeats = "0710000002,airtel,2021-01-01T00:00:00Z\n".repeat(1_000_000)
  loaded = parse(Files { ..samples.files(), transfers: samples.transfers + repeats })
  moved = time.parse("2021-01-01T00:00:00Z") else panic("that's a time")
  expect loaded.carriers.carrier_at("710000002", moved) == "airtel"
}
