// These tests run the real main on a simulated network, disk and clock.
import json
import server/scenarios { checkpoint, reload_config, remove_file, send_sigterm, wait, write_file }
import ./directory { DataFile }
import ./samples { Lookup, TextLookup }
import ./scenes {
  dearer_reply, dearer_routes, example, look_up, run_server_until_exit, send, start_server,
  usual_reply, with_example, with_server,
}

with scenarios

test "a lookup gives the carrier, the parts and the routes, however the number is spelled" {
  with_server(() => {
    for number in ["0712 345 678", "+254712345678"] {
      expect look_up(Lookup { number, length: 161 })
        == `{"reply_to":"a","number":"+254712345678","carrier":"airtel","parts":2,"routes":[`
          + `{"route":"budget","price":35,"total":70},{"route":"direct","price":60,"total":120}]}`
    }

    expect look_up(Lookup { number: "0712" }) == `{"reply_to":"a","error":"bad_number"}`
  })
}

test "a text isn't logged, whether it's answered, refused or unreadable" {
  with_server(() => {
    since = checkpoint()
    text = "Your code is SIRI’4821"
    expect send(json.encode(TextLookup { text })).contains(`"splits":{"ucs2":[22]}`)
    expect send(json.encode(TextLookup { text, alphabet: "gsm7" })).contains("bad_alphabet")
    expect send(json.encode(TextLookup { text }).trim_suffix("}")) == ""
    wait(1m)
    expect not since.was_logged("SIRI") and not since.output().contains("SIRI")
  })
}

test "a transferred number gets its new carrier's routes, and the next number its prefix's" {
  with_server(() => {
    expect look_up() == usual_reply
    expect look_up(Lookup { number: "0712345679" }).ends_with(
      `"carrier":"safaricom","parts":2,"routes":[{"route":"direct","price":80,"total":160}]}`
    )
  })
}

test "noise and the server's own replies go unanswered, and the server carries on" {
  with_server(() => {
    refusal = send(`{"id":"a"}`)
    expect send(refusal) == ""
    expect send(look_up()) == ""
    expect send([0, 1, 0xff]) == ""
    expect send("[".repeat(5000)) == ""
    expect send(`{"id":"a"}`) == `{"reply_to":"a","error":"bad_number"}`
  })
}

test "a transfer takes effect while the server runs" {
  with_example(() => {
    soon = Moment.from_ms(checkpoint().at) + 1m
    write_file("data/transfers.csv", example.transfers + "+254712345678,telkom,{soon}")
    start_server("data")
    expect look_up() == usual_reply
    wait(1m)
    expect look_up().contains(`"carrier":"telkom"`)
  })
}

test "the server doesn't start on bad data, and says where it's bad" {
  with_example(() => {
    write_file("data/prefixes.csv", example.prefixes + "071,airtel")
    result = run_server_until_exit("data")
    expect result.exit_code == 2 and result.stdout == ""
    expect result.stderr.contains("prefixes.csv: line 9: the prefix is already listed")
    expect run_server_until_exit("missing").exit_code == 1
  })
}

test "a label that a spreadsheet saved as Windows-1252 is bad data, with its line" {
  with_example(() => {
    write_file("data/labels.csv", concat([example.labels, "direct,airtel,Caf", [0xe9]]))
    result = run_server_until_exit("data")
    expect result.exit_code == 2
    expect result.stderr.contains("labels.csv: line 7: the text isn't UTF-8")
  })
}

test "whatever bytes a bad row has, the server names its file and line, and exits with 2" (
  noise: List<u8>,
) {
  file = each(DataFile.all)
  (name, good) = (file.file_name, example.text_of(file))
  with_example(() => {
    // No file allows an empty first cell.
    write_file("data/{name}", concat([good, ",", noise.filter(byte => byte != '\n')]))
    result = run_server_until_exit("data")
    expect result.exit_code == 2
    expect result.stderr.contains(name) and result.stderr.contains("line {good.count("\n") + 1}")
  })
}

test "an edit is picked up with no signal" {
  with_server(() => {
    wait(1m)
    write_file("data/transfers.csv", example.transfers + "0712345678,telkom,2026-01-01T00:00:00Z")
    wait(11s)
    expect look_up().contains(`"carrier":"telkom"`)
  })
}

test "after a bad edit, all of the last good data stays in use until it's mended" {
  with_server(() => {
    since = checkpoint()
    reload_config([
      ("data/routes.csv", dearer_routes),
      ("data/labels.csv", example.labels + "hub,airtel,DUKA"),
    ])
    wait(1s)
    expect since.was_logged("labels.csv: line 7")
    expect look_up() == usual_reply

    remove_file("data/labels.csv")
    wait(1m)
    expect look_up() == usual_reply

    reload_config([("data/labels.csv", example.labels)])
    wait(1s)
    expect look_up() == dearer_reply
  })
}

test "a file that keeps changing is logged, and isn't loaded until it settles or there's a SIGHUP" {
  with_server(() => {
    wait(1m)
    since = checkpoint()
    for size in 0..20 {
      write_file("data/routes.csv", dearer_routes + "\n".repeat(size))
      wait(2s)
      expect look_up() == usual_reply
    }

    expect since.was_logged("keeps changing")
    if each(true, false) { wait(10s) } else { reload_config([]) }
    wait(1s)
    expect look_up() == dearer_reply
  })
}

test "a failed reload is tried again about once a minute" {
  with_server(() => {
    write_file("data/labels.csv", example.labels + "hub,airtel,DUKA")
    wait(3m)
    since = checkpoint()
    wait(4m + 30s)
    expect 4 <= since.log_lines().count(line => line.contains("labels.csv: line 7")) <= 5
  })
}

test "a file that has lost most of its rows is loaded, with a warning" {
  with_server(() => {
    wait(1m)
    since = checkpoint()
    reload_config([("data/labels.csv", "route,carrier,label\n")])
    wait(1s)
    expect look_up().ends_with(`"routes":[]}`)
    expect since.was_logged("Was it truncated?")
  })
}

test "senders that ask during a reload each get their own answer, from the old data or the new" {
  with_server(() => {
    (replies, _) = simulate(
      only: [],
      () => tasks.all(
        () => tasks.map_index(3, i => look_up(Lookup { id: "{i}" }, client: "sender-{i}")),
        () => reload_config([("data/routes.csv", dearer_routes)]),
      ),
    )
    for i, text in replies {
      reply = json.parse(text)
      prices = reply.at("routes").items().map(offer => offer.at("price").int())
      expect reply.at("reply_to").text() == "{i}"
      expect prices == [35, 60] or prices == [60, 99]
    }
  })
}

test "on port 0, the server says which port it was given" {
  with_example(() => {
    since = checkpoint()
    start_server("data", port: 0)
    port = since.output().trim().trim_prefix("listening on 127.0.0.1:").to_int()
    expect port is some(number) and number > 0
  })
}

test "SIGTERM stops the server at once" {
  with_server(() => {
    since = checkpoint()
    send_sigterm()
    expect since.exit_codes() == [0] and checkpoint().at - since.at < 1000
  })
}
