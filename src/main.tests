// These tests run the real main on a simulated network, disk and clock.
import json
import server/scenarios {
  checkpoint, reload_config, remove_file, run_command, send_sigterm, start, udp_connect_to, wait,
  write_bytes, write_file,
}
import ./samples { Lookup, TextLookup }

with scenarios

fn with_server(autostart: Bool = true, scenario: fn()) {
  scenarios.run(
    main,
    autostart,
    settings: ["--listen", "127.0.0.1:8090", "--data", "data"],
    files: [
      ("data/prefixes.csv", samples.prefixes),
      ("data/transfers.csv", samples.transfers),
      ("data/routes.csv", samples.routes),
      ("data/labels.csv", samples.labels),
    ],
    scenario,
  )
}

// Returns the reply, which is empty if there was none.
fn send(datagram: [u8], client: Str = "sender") -> Text {
  udp_connect_to(client, 8090)
  write_bytes(client, datagram, 200ms).bytes().utf8_lossy()
}

fn look_up(number: Str) -> Text { send(json.encode(Lookup { number })) }

test "a lookup gives the carrier, the parts and the routes, however the number is spelled" {
  with_server(() => {
    for number in ["0712 345 678", "+254712345678"] {
      expect look_up(number)
        == `{"reply_to":"a","number":"+254712345678","carrier":"safaricom","parts":2,"routes":[`
          + `{"route":"budget","price":45,"total":90},{"route":"direct","price":80,"total":160}]}`
    }

    expect look_up("0712") == `{"reply_to":"a","error":"bad_number"}`
  })
}

test "a text isn't logged, whether it's answered, refused or unreadable" {
  with_server(() => {
    since = checkpoint()
    text = "Your code is SIRI’4821"
    expect send(json.encode(TextLookup { text })).contains(`"splits":{"ucs2":[22]}`)
    expect send(json.encode(TextLookup { text, alphabet: "gsm7" })).contains("bad_alphabet")
    expect send(json.encode(TextLookup { text }).trim_suffix("}")) == ""
    wait(1m)
    expect not since.was_logged("SIRI") and not since.output().contains("SIRI")
  })
}

test "a transferred number gets its new carrier's routes" {
  with_server(() => {
    expect look_up("0710000001").ends_with(
      `"carrier":"airtel","parts":2,"routes":[{"route":"direct","price":60,"total":120}]}`
    )
  })
}

test "noise and the server's own replies go unanswered, and the server carries on" {
  with_server(() => {
    refusal = send(`{"id":"a"}`)
    expect send(refusal) == ""
    expect send(look_up("0712345678")) == ""
    expect send([0, 1, 0xff]) == ""
    expect send("[".repeat(5000)) == ""
    expect send(`{"id":"a"}`) == `{"reply_to":"a","error":"bad_number"}`
  })
}

test "a transfer takes effect while the server runs" {
  with_server(autostart: false, () => {
    soon = Moment.from_ms(checkpoint().at) + 1m
    write_file("data/transfers.csv", samples.transfers + "+254712345678,telkom,{soon}")
    start([])
    expect look_up("0712345678").contains(`"carrier":"safaricom"`)
    wait(1m)
    expect look_up("0712345678").contains(`"carrier":"telkom"`)
  })
}

test "the server doesn't start on bad data, and says where it's bad" {
  with_server(autostart: false, () => {
    write_file("data/prefixes.csv", samples.prefixes + "071,airtel")
    result = run_command("--listen 127.0.0.1:8090 --data data")
    expect result.exit_code == 2 and result.stdout == ""
    expect result.stderr.contains("prefixes.csv: line 5: the prefix is already listed")
    expect run_command("--listen 127.0.0.1:8090 --data missing").exit_code == 1
  })
}

test "a label that a spreadsheet saved as Windows-1252 is bad data, with its line" {
  with_server(autostart: false, () => {
    write_file("data/labels.csv", concat([samples.labels, "direct,airtel,Caf", [0xe9]]))
    result = run_command("--listen 127.0.0.1:8090 --data data")
    expect result.exit_code == 2
    expect result.stderr.contains("labels.csv: line 5: the text isn't UTF-8")
  })
}

test "whatever bytes a bad row has, the server names its file and line, and exits with 2" (
  noise: List<u8>,
) {
  (name, good) = each(
    ("prefixes.csv", samples.prefixes),
    ("transfers.csv", samples.transfers),
    ("routes.csv", samples.routes),
    ("labels.csv", samples.labels),
  )
  with_server(autostart: false, () => {
    // No file allows an empty first cell.
    write_file("data/{name}", concat([good, ",", noise.filter(byte => byte != '\n')]))
    result = run_command("--listen 127.0.0.1:8090 --data data")
    expect result.exit_code == 2
    expect result.stderr.contains(name) and result.stderr.contains("line {good.count("\n") + 1}")
  })
}

fn doubled_prices() -> Text { samples.routes.replace("80", "160").replace("45", "90") }

test "an edit is picked up with no signal" {
  with_server(() => {
    wait(1m)
    write_file("data/transfers.csv", samples.transfers + "0712345678,airtel,2020-01-01T00:00:00Z")
    wait(11s)
    expect look_up("0712345678").contains(`"carrier":"airtel"`)
  })
}

test "after a bad edit, all of the last good data stays in use until it's mended" {
  with_server(() => {
    before = look_up("0712345678")
    since = checkpoint()
    reload_config([
      ("data/routes.csv", doubled_prices()),
      ("data/labels.csv", samples.labels + "hub,airtel,DUKA"),
    ])
    wait(1s)
    expect since.was_logged("labels.csv: line 5")
    expect look_up("0712345678") == before

    remove_file("data/labels.csv")
    wait(1m)
    expect look_up("0712345678") == before

    reload_config([("data/labels.csv", samples.labels)])
    wait(1s)
    expect look_up("0712345678").contains(`"price":160`)
  })
}

test "a file that keeps changing is logged, and isn't loaded until it settles or there's a SIGHUP" {
  with_server(() => {
    wait(1m)
    since = checkpoint()
    for size in 0..20 {
      write_file("data/routes.csv", doubled_prices() + "\n".repeat(size))
      wait(2s)
      expect look_up("0712345678").contains(`"price":80`)
    }

    expect since.was_logged("keeps changing")
    if each(true, false) { wait(10s) } else { reload_config([]) }
    wait(1s)
    expect look_up("0712345678").contains(`"price":160`)
  })
}

test "a failed reload is tried again about once a minute" {
  with_server(() => {
    write_file("data/labels.csv", samples.labels + "hub,airtel,DUKA")
    wait(3m)
    since = checkpoint()
    wait(4m + 30s)
    expect 4 <= since.log_lines().count(line => line.contains("labels.csv: line 5")) <= 5
  })
}

test "a file that has lost most of its rows is loaded, with a warning" {
  with_server(() => {
    wait(1m)
    since = checkpoint()
    reload_config([("data/labels.csv", "route,carrier,label\n")])
    wait(1s)
    expect look_up("0712345678").ends_with(`"routes":[]}`)
    expect since.was_logged("Was it truncated?")
  })
}

test "senders that ask during a reload each get their own answer, from the old data or the new" {
  with_server(() => {
    (replies, _) = simulate(
      only: [],
      () => tasks.all(
        () => tasks.map_index(
          3,
          i => send(json.encode(Lookup { id: "{i}" }), client: "sender-{i}"),
        ),
        () => reload_config([("data/routes.csv", doubled_prices())]),
      ),
    )
    for i, text in replies {
      reply = json.parse(text)
      prices = reply.at("routes").items().map(offer => offer.at("price").int())
      expect reply.at("reply_to").text() == "{i}"
      expect prices == [45, 80] or prices == [90, 160]
    }
  })
}

test "on port 0, the server says which port it was given" {
  with_server(autostart: false, () => {
    since = checkpoint()
    start(["--listen", "127.0.0.1:0", "--data", "data"])
    port = since.output().trim().trim_prefix("listening on 127.0.0.1:").to_int()
    expect port is some(number) and number > 0
  })
}

test "SIGTERM stops the server at once" {
  with_server(() => {
    since = checkpoint()
    send_sigterm()
    expect since.exit_codes() == [0] and checkpoint().at - since.at < 1000
  })
}
