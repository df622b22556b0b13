// Tries the built server over real sockets, with a million transfers, the largest datagrams, and
// senders that keep asking during a reload.
import exec
import io
import json { Json }
import net
import settings
import tasks

const transfer_count = 1_000_000
const route_count = 128
const max_datagram_size = 65_507

data Request is Json {
  id: Text,
  number: Text,
  label: Text = "DUKA",
  length: Int = 161,
  alphabet: Text = "gsm7",
}

data Offer { route: Text, price: Int, total: Int }
data Reply is Json { reply_to: Text, carrier: Text, routes: List<Offer> }

fn nth_number(index: Int) -> Text { "07{index.zero_pad(8)}" }

fn save_transfers(carrier: Str) {
  var transfers = "number,carrier,effective\n"
  for index in 0..transfer_count {
    transfers += "{nth_number(index)},{carrier},2020-01-01T00:00:00Z\n"
  }

  io.save("data/transfers.csv", transfers)
}

fn save_data() {
  var routes = "route,carrier,price,alphabets\n", labels = "route,carrier,label\n"
  for index in 0..route_count {
    routes += "{index.zero_pad(64)},safaricom,{1000 - index},gsm7\n"
    labels += "{index.zero_pad(64)},safaricom,DUKA\n"
  }

  io.make_folders("data")
  io.save("data/prefixes.csv", "prefix,carrier\n07,safaricom\n073,airtel\n077,telkom\n")
  io.save("data/routes.csv", routes)
  io.save("data/labels.csv", labels)
  save_transfers("airtel")
}

fn connect(port: net.Port) -> net.Socket {
  :ok(socket) = Udp.connect("127.0.0.1", port) else panic("there's no socket")
  socket
}

fn ask(socket: net.Socket, request: Request) -> Reply {
  if Udp.write(socket, json.encode(request)) is not :sent { panic("couldn't send") }
  var bytes = List<u8>()
  received = tasks.limit_waits(20s, () => Udp.receive(socket, edit bytes, max_datagram_size))
  if received is not :ok(_, _) { panic("there was no reply") }
  reply = json.decode<Reply>(bytes)
  if reply.reply_to != request.id { panic("the reply is to another request") }
  reply
}

fn check_largest_datagrams(port: net.Port) {
  var request = Request { id: "large", number: nth_number(transfer_count) }
  request.number += " ".repeat(max_datagram_size - json.encode(request).size)
  totals = ask(connect(port), request).routes.map(offer => offer.total)
  if totals.size != route_count or not totals.is_sorted() { panic("wrong routes") }
}

fn ask_until_reloaded(port: net.Port, sender: Int) {
  socket = connect(port)
  deadline = Clock.monotonic() + 50s
  while Clock.monotonic() < deadline {
    index = Random.below(transfer_count)
    reply = ask(socket, Request { id: "{sender}-{index}", number: nth_number(index) })
    if reply.carrier == "telkom" { return }
    if reply.carrier != "airtel" { panic("a transfer was lost during the reload") }
  }

  panic("the new transfers were never used")
}

fn main() {
  program = Env.get("PROGRAM") else panic("PROGRAM isn't set")
  port = settings.port("PORT") else panic("PORT isn't set")
  save_data()
  command = exec.any_program(program, ["--listen", "127.0.0.1:{port}", "--data", "data"])
  :started(server) = exec.start(command, exec.Start { output: :pipe, error: :inherit })
    else panic("the server didn't start")
  if Exec.stream(server, :output)?.next() is none { panic("the server didn't start") }

  check_largest_datagrams(port)

  save_transfers("telkom")
  if Exec.signal(server, :hup, false) is not :done { panic("couldn't send SIGHUP") }
  _ = tasks.map_index(16, sender => ask_until_reloaded(port, sender))

  if exec.stop(server, :term, 10s) is not :exited(0) { panic("the server didn't stop cleanly") }
}
