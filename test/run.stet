// Tries the built server over real sockets, with a million transfers, the largest datagrams, and
// senders that keep asking during an edit and during a swap of the data's link. Then it tries edits
// that don't fit in the server's memory, and a pipe in place of a file.
import exec
import file_details
import io
import json { Json }
import tasks
import ./built_server { Client, Server, max_datagram_size }

const transfer_count = 1_000_000
const route_count = 128

data Request is Json {
  id: Text,
  number: Text,
  label: Text = "DUKA",
  length: Int = 161,
  alphabet: Text = "gsm7",
}

data TextRequest is Json { id: Text, number: Text, label: Text = "DUKA", text: Text }

data Offer { route: Text, price: Int, total: Int }
data Reply is Json { reply_to: Text, carrier: Text, routes: List<Offer> }

data Splits { gsm7: List<Int> }
data TextReply is Json { splits: Splits }

fn nth_number(index: Int) -> Text { "07{index.zero_pad(8)}" }

fn save_transfers(folder: Path, carrier: Str) {
  var transfers = "number,carrier,effective\n"
  for index in 0..transfer_count {
    transfers += "{nth_number(index)},{carrier},2020-01-01T00:00:00Z\n"
  }

  io.save("{folder}/transfers.csv", transfers)
}

// Transferred numbers have one route, at `price`.
fn save_data(folder: Path, price: Int) {
  var routes = "route,carrier,price,alphabets\n", labels = "route,carrier,label\n"
  for index in 0..route_count {
    routes += "{index.zero_pad(64)},safaricom,{1000 - index},gsm7 ucs2\n"
    labels += "{index.zero_pad(64)},safaricom,DUKA\n"
  }

  for carrier in ["airtel", "telkom"] {
    routes += "direct,{carrier},{price},gsm7\n"
    labels += "direct,{carrier},DUKA\n"
  }

  io.make_folders(folder)
  io.save("{folder}/prefixes.csv", "prefix,carrier\n07,safaricom\n073,airtel\n077,telkom\n")
  io.save("{folder}/routes.csv", routes)
  io.save("{folder}/labels.csv", labels)
  save_transfers(folder, "airtel")
}

fn point_link_at(folder: Path) {
  file_details.make_symlink(folder, "next")
  io.rename("next", "data")
}

fn ask(client: Client, request: Request) -> Reply {
  reply = json.decode<Reply>(client.exchange(json.encode(request)))
  if reply.reply_to != request.id { panic("the reply is to another request") }
  reply
}

fn check_largest_datagrams(server: Server) {
  var request = Request { id: "large", number: nth_number(transfer_count) }
  request.number += " ".repeat(max_datagram_size - json.encode(request).size)
  totals = ask(server.connect(), request).routes.map(offer => offer.total)
  if totals.size != route_count or not totals.is_sorted() { panic("wrong routes") }
}

fn check_largest_texts(server: Server) {
  client = server.connect()
  var request = TextRequest { id: "text", number: nth_number(transfer_count), text: "" }
  request.text = "a".repeat(max_datagram_size - json.encode(request).size)
  if json.parse(client.exchange(json.encode(request))).at("error").text() != "too_long" {
    panic("a text that fills a datagram wasn't too long")
  }

  // Each of these fills 255 parts.
  for (character, count) in [("a", 39_015), ("€", 19_380), ("’", 17_085), ("\u{1f600}", 8415)] {
    request.text = character.repeat(count)
    offers = json.decode<Reply>(client.exchange(json.encode(request))).routes
    if offers.count(offer => offer.total == 255 * offer.price) != route_count {
      panic("wrong routes for a text")
    }
  }
}

fn check_split(server: Server, text: Str, expected: [Int]) {
  request = TextRequest { id: "words", number: nth_number(transfer_count), text }
  reply = json.decode<TextReply>(server.connect().exchange(json.encode(request)))
  if reply.splits.gsm7 != expected { panic("wrong split for a text of words") }
}

fn check_largest_texts_of_words(server: Server) {
  check_split(
    server,
    "a".repeat(150) + (" " + "b".repeat(152)).repeat(254),
    [151] + List.filled(253, 153) + [152],
  )

  // With its words whole, this would take 386 parts.
  check_split(server, ("a".repeat(100) + " ").repeat(386), List.filled(254, 153) + [124])
}

// What a transferred number gets from one load of the data.
data Terms { carrier: Text, prices: List<Int> }

fn ask_until_reloaded(server: Server, sender: Int, before: Terms, after: Terms) {
  client = server.connect()
  deadline = Clock.monotonic() + 50s
  while Clock.monotonic() < deadline {
    index = Random.below(transfer_count)
    reply = ask(client, Request { id: "{sender}-{index}", number: nth_number(index) })
    terms = Terms { carrier: reply.carrier, prices: reply.routes.map(offer => offer.price) }
    if terms == after { return }
    if terms != before { panic("a reply is from neither the old data nor the new") }
  }

  panic("the new transfers were never used")
}

fn check_large_data() {
  save_data("first", 10)
  save_data("second", 20)
  point_link_at("first")
  server = Server.start("data")

  check_largest_datagrams(server)
  check_largest_texts(server)
  check_largest_texts_of_words(server)

  original = Terms { carrier: "airtel", prices: [10] }
  edited = Terms { carrier: "telkom", prices: [10] }
  save_transfers("first", "telkom")
  server.hang_up()
  _ = tasks.map_index(16, sender => ask_until_reloaded(server, sender, original, edited))

  // This changes the carrier and the price together.
  swapped = Terms { carrier: "airtel", prices: [20] }
  point_link_at("second")
  server.hang_up()
  _ = tasks.map_index(16, sender => ask_until_reloaded(server, sender, edited, swapped))

  server.stop()
}

fn save_one_transfer(carrier: Str) {
  io.save(
    "small/transfers.csv",
    "number,carrier,effective\n{nth_number(0)},{carrier},2020-01-01T00:00:00Z\n",
  )
}

fn first_carrier(client: Client) -> Text {
  ask(client, Request { id: "first", number: nth_number(0) }).carrier
}

// Reloads, and keeps asking until the log has another line with `outcome` in it. Returns the
// carriers that the replies named, in order and without repeats.
fn carriers_during_reload(server: Server, client: Client, outcome: Str) -> List<Text> {
  var carriers: List<Text> = [first_carrier(client)]
  logged = server.log().count(outcome)
  server.hang_up()
  deadline = Clock.monotonic() + 50s
  while server.log().count(outcome) == logged {
    if Clock.monotonic() > deadline { panic("the reload never ended as it should") }
    carriers.push_unique(first_carrier(client))
  }

  carriers.push_unique(first_carrier(client))
  carriers
}

fn check_edit_is_refused(server: Server, client: Client, reason: Str) {
  if carriers_during_reload(server, client, reason) != ["airtel"] {
    panic("the last good data wasn't kept")
  }
}

const small_files: List<Path> = [
  "small/prefixes.csv", "small/transfers.csv", "small/routes.csv", "small/labels.csv",
]

fn check_unloadable_edits() {
  save_data("small", 10)
  save_one_transfer("airtel")
  point_link_at("small")
  server = Server.start("data", env: [exec.Variable { name: "STET_MEMORY", value: "64M" }])
  client = server.connect()

  save_transfers("small", "telkom")
  check_edit_is_refused(server, client, "out of memory")
  save_one_transfer("airtel")

  // The first of these can't be read, and the second only grows too large as it's parsed.
  for text in ["x".repeat(100_000_000), ",".repeat(10_000_000)] {
    for path in small_files {
      good = io.read_text(path)
      io.save(path, text)
      check_edit_is_refused(server, client, "out of memory")
      io.save(path, good)
    }
  }

  // Nobody writes to this pipe, so a read of it would never end.
  io.remove("small/transfers.csv")
  file_details.make_pipe("small/transfers.csv", 0o600)
  check_edit_is_refused(server, client, "regular file")
  io.remove("small/transfers.csv")

  save_one_transfer("telkom")
  if carriers_during_reload(server, client, "reload: done").last() != "telkom" {
    panic("the mended data wasn't loaded")
  }

  server.stop()
}

fn main() {
  check_large_data()
  check_unloadable_edits()
}
