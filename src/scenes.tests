// Helpers for the tests that run the real main on a simulated network, disk and clock.
import file_details
import io
import json
import system
import server/scenarios {
  CommandResult, HostProcess, run_command, start, start_command, udp_connect_to, wait, write_bytes,
  write_file,
}
import ./data_files { DataFile, Files }
import ./main
import ./samples { Lookup }

with scenarios

const usual_port = 8090
const usual_timeout = 200ms

const example_prefixes: Str = embed "../example/prefixes.csv"
const example_transfers: Str = embed "../example/transfers.csv"
const example_routes: Str = embed "../example/routes.csv"
const example_labels: Str = embed "../example/labels.csv"

pub const example = Files {
  prefixes: example_prefixes,
  transfers: example_transfers,
  routes: example_routes,
  labels: example_labels,
}

// The example's routes, with another price for `budget` to Airtel.
pub fn routes_at(price: Int) -> Text { example.routes.replace(",35,", ",{price},") }

pub const dearer_routes = routes_at(99)

pub const usual_lookup = Lookup { id: "1", number: "0712345678", length: 1 }

pub const usual_reply = `{"reply_to":"1","number":"+254712345678","carrier":"airtel","parts":1,`
  + `"routes":[{"route":"budget","price":35,"total":35},{"route":"direct","price":60,"total":60}]}`

pub const dearer_reply = `{"reply_to":"1","number":"+254712345678","carrier":"airtel","parts":1,`
  + `"routes":[{"route":"direct","price":60,"total":60},{"route":"budget","price":99,"total":99}]}`

// The scene begins with the server listening, on a copy of example/ in data/.
pub fn with_server(scene: fn()) { run(autostart: true, scene) }

// The scene begins with that copy, and no server running. Here `simulate` may pause a server's
// whole process for seconds.
pub fn with_example(scene: fn()) { run(autostart: false, scene) }

fn run(autostart: Bool, scene: fn()) {
  words = arguments("data", usual_port)
  files = DataFile.all.map(file => ("data/{file.file_name}", example.get(file)))
  scenarios.run(
    main.main,
    autostart,
    settings: words.map(word => word[..]),
    files: files.map(((path, text)) => (path[..], text.bytes)),
    scene,
  )
}

fn arguments(folder: Str, port: Int) -> List<Text> {
  ["--listen", "127.0.0.1:{port}", "--data", folder]
}

// Stops the server if it's running, starts it, and waits until it listens.
pub fn start_server(folder: Str, port: Int = usual_port) { start(arguments(folder, port)) }

// Returns at once, so that the scene can act during the first load.
pub fn spawn_server(folder: Str) -> HostProcess {
  start_command(arguments(folder, usual_port).join(" "))
}

// For a start that should fail. It has its own port, so another server may be running.
pub fn run_server_until_exit(folder: Str) -> CommandResult {
  run_command(arguments(folder, usual_port + 1).join(" "))
}

// Returns the reply, which is empty if there was none.
pub fn send(datagram: [u8], client: Str = "sender", timeout: Duration = usual_timeout) -> Text {
  udp_connect_to(client, usual_port)
  write_bytes(client, datagram, timeout).bytes().utf8_lossy()
}

pub fn look_up(
  lookup: Lookup = usual_lookup,
  client: Str = "sender",
  timeout: Duration = usual_timeout,
) -> Text {
  send(json.encode(lookup), client, timeout)
}

pub fn budget_price() -> Int? {
  reply = json.parse(look_up())
  for offer in reply.at("routes").items() {
    if offer.at("route").text() == "budget" { return offer.at("price").int() }
  }

  none
}

pub fn expect_usual_reply_for(seconds: Int) {
  for _ in 0..seconds {
    wait(1s)
    expect look_up() == usual_reply
  }
}

pub fn write_files(folder: Str, files: Files) {
  for file in DataFile.all { write_file("{folder}/{file.file_name}", files.get(file)) }
}

// The old folder is kept, so the disk can't give its files' identities to the new ones.
pub fn replace_folder(folder: Str, files: Files) {
  io.make_folders("aside")
  io.rename(system.any_path(folder), "aside/{io.list_names("aside").size}")
  write_files(folder, files)
}

// Makes the link, or swaps it in one step if it's already there.
pub fn point_link(link: Str, at: Str) {
  file_details.make_symlink(system.any_path(at), "next")
  io.rename("next", system.any_path(link))
}

// The number that's looked up comes last, so a file that's cut short loses its transfer.
pub fn many_transfers() -> Text {
  var text = "number,carrier,effective\n"
  for index in 1..=70 {
    text += "0722{index.zero_pad(6)},airtel,2025-03-01T00:00:00Z\n"
  }

  text + "0712345678,airtel,2025-03-01T00:00:00Z\n"
}

// Takes seven seconds to write the transfers, and expects no reply to come from a part of them.
pub fn expect_wait_for_slow_export(folder: Str) {
  var written = ""
  for line in many_transfers().lines() {
    written += "{line}\n"
    write_file("{folder}/transfers.csv", written)
    wait(100ms)
  }

  expect_usual_reply_for(20)
}

// Each way of reaching the data, with the link that an operator would swap.
pub table Layout      | argument: Str        | swapped: Str   | parent: Str | below: Str {
  plain               | "v0"                 | "unused"       | ""          | ""
  link                | "current"            | "current"      | ""          | ""
  link_with_slash     | "./current/"         | "current"      | ""          | ""
  absolute_link       | "/here/current"      | "current"      | ""          | ""
  below_link          | "current/data"       | "current"      | ""          | "/data"
  absolute_below_link | "/here/current/data" | "current"      | ""          | "/data"
  link_to_link        | "outer"              | "current"      | ""          | "/data"
  kubernetes          | "mount"              | "mount/..data" | "mount/"    | ""
}

pub fn Layout.folder(self, version: Int) -> Text { "{@parent}v{version}{@below}" }

pub fn Layout.swap_to(self, version: Int) { point_link(@swapped, at: "v{version}") }

// The scene begins with the server listening, on a copy of example/ in the layout's folder 0.
pub fn with_layout(layout: Layout, scene: fn()) {
  with_example(() => {
    write_files(layout.folder(0), example)
    layout.swap_to(0)
    point_link("outer", at: "current/data")
    if layout is :kubernetes {
      for name in io.list_names("mount/v0") { point_link("mount/{name}", at: "..data/{name}") }
    }

    start_server(layout.argument)
    scene()
  })
}
