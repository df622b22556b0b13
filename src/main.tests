// Scenes in which the server starts, answers and stops.
import json
import server/scenarios {
  checkpoint, reload_config, send_sigterm, set_disk_fault, wait, write_file,
}
import ./samples { Lookup, TextLookup }
import ./scenes {
  dearer_routes, example, look_up, send, spawn_server, start_server, usual_reply, with_example,
  with_server,
}

with scenarios

test "a lookup gives the carrier, the parts and the routes, however the number is spelled" {
  with_server(() => {
    for number in ["0712 345 678", "+254712345678"] {
      expect look_up(Lookup { number, length: 161 })
        == `{"reply_to":"a","number":"+254712345678","carrier":"airtel","parts":2,"routes":[`
          + `{"route":"budget","price":35,"total":70},{"route":"direct","price":60,"total":120}]}`
    }

    expect look_up(Lookup { number: "0712" }) == `{"reply_to":"a","error":"bad_number"}`
  })
}

test "a text isn't logged, whether it's answered, refused or unreadable" {
  with_server(() => {
    since = checkpoint()
    text = "Your code is SIRI’4821"
    expect send(json.encode(TextLookup { text })).contains(`"splits":{"ucs2":[22]}`)
    expect send(json.encode(TextLookup { text, alphabet: "gsm7" })).contains("bad_alphabet")
    expect send(json.encode(TextLookup { text }).trim_suffix("}")) == ""
    wait(1m)
    expect not since.was_logged("SIRI") and not since.output().contains("SIRI")
  })
}

test "a transferred number gets its new carrier's routes, and the next number its prefix's" {
  with_server(() => {
    expect look_up() == usual_reply
    expect look_up(Lookup { number: "0712345679" }).ends_with(
      `"carrier":"safaricom","parts":2,"routes":[{"route":"direct","price":80,"total":160}]}`
    )
  })
}

test "a free route is first, a tie goes by the names' bytes, and a label may be repeated" {
  with_example(() => {
    write_file("data/routes.csv", example.routes + "Zawadi,airtel,35,gsm7\nbure,airtel,0,gsm7\n")
    labels = "Zawadi,airtel,DUKA\nbure,airtel,DUKA\n"
    write_file("data/labels.csv", example.labels + labels.repeat(2))
    start_server("data")
    expect look_up()
      == `{"reply_to":"1","number":"+254712345678","carrier":"airtel","parts":1,"routes":[`
        + `{"route":"bure","price":0,"total":0},{"route":"Zawadi","price":35,"total":35},`
        + `{"route":"budget","price":35,"total":35},{"route":"direct","price":60,"total":60}]}`
  })
}

test "a number with a line feed is refused, and half a surrogate pair in an id becomes U+FFFD" {
  with_server(() => {
    request = `{"id":"a\ud83d","number":"0712345678\n","label":"DUKA","length":1,"alphabet":"gsm7"}`
    expect send(request) == "\{\"reply_to\":\"a\u{fffd}\",\"error\":\"bad_number\"}"
  })
}

test "noise and the server's own replies go unanswered, and the server carries on" {
  with_server(() => {
    refusal = send(`{"id":"a"}`)
    expect send(refusal) == ""
    expect send(look_up()) == ""
    expect send([0, 1, 0xff]) == ""
    expect send("[".repeat(5000)) == ""
    expect send(`{"id":"a"}`) == `{"reply_to":"a","error":"bad_number"}`
  })
}

test "a transfer takes effect while the server runs" {
  with_example(() => {
    soon = Moment.from_ms(checkpoint().at) + 1m
    write_file("data/transfers.csv", example.transfers + "+254712345678,telkom,{soon}")
    start_server("data")
    expect look_up() == usual_reply
    wait(1m)
    expect look_up().contains(`"carrier":"telkom"`)
  })
}

test "senders that ask during a reload each get their own answer, from the old data or the new" {
  with_server(() => {
    (replies, _) = simulate(
      only: [],
      () => tasks.all(
        () => tasks.map_index(3, i => look_up(Lookup { id: "{i}" }, client: "sender-{i}")),
        () => reload_config([("data/routes.csv", dearer_routes)]),
      ),
    )
    for i, text in replies {
      reply = json.parse(text)
      prices = reply.at("routes").items().map(offer => offer.at("price").int())
      expect reply.at("reply_to").text() == "{i}"
      expect prices == [35, 60] or prices == [60, 99]
    }
  })
}

test "on port 0, the server says which port it was given" {
  with_example(() => {
    since = checkpoint()
    start_server("data", port: 0)
    port = since.output().trim().trim_prefix("listening on 127.0.0.1:").to_int()
    expect port is some(number) and number > 0
  })
}

test "SIGTERM stops the server at once" {
  with_server(() => {
    since = checkpoint()
    send_sigterm()
    expect since.exit_codes() == [0] and checkpoint().at - since.at < 1000
  })
}

// Holds up the first load for two seconds, and calls `send_signal` halfway through.
fn signal_during_first_load(send_signal: concurrent fn()) {
  since = checkpoint()
  set_disk_fault(:stalled("data/transfers.csv"))
  tasks.all(
    () => start_server("data"),
    () => {
      wait(1s)
      send_signal()
    },
    () => {
      wait(2s)
      expect since.output() == "" and since.exit_codes() == []
      set_disk_fault(:ok)
    },
  )
}

test "a SIGHUP during the first load causes one reload, once the server is listening" {
  with_example(() => {
    since = checkpoint()
    signal_during_first_load(() => reload_config([]))
    wait(2m)
    expect since.log_lines() == ["reload: done"]
    expect since.exit_codes() == [] and look_up() == usual_reply
  })
}

test "a SIGTERM during the first load stops the server cleanly, once the data has loaded" {
  with_example(() => {
    since = checkpoint()
    signal_during_first_load(() => send_sigterm())
    expect since.exit_codes() == [0]
  })
}
