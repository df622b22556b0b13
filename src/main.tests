// Scenes in which the server starts, answers and stops.
import json
import server/scenarios { checkpoint, reload_config, send_sigterm, wait, write_file }
import ./samples { Lookup, TextLookup }
import ./scenes {
  dearer_routes, example, look_up, send, start_server, usual_reply, with_example, with_server,
}

with scenarios

test "a lookup gives the carrier, the parts and the routes, however the number is spelled" {
  with_server(() => {
    for number in ["0712 345 678", "+254712345678"] {
      expect look_up(Lookup { number, length: 161 })
        == `{"reply_to":"a","number":"+254712345678","carrier":"airtel","parts":2,"routes":[`
          + `{"route":"budget","price":35,"total":70},{"route":"direct","price":60,"total":120}]}`
    }

    expect look_up(Lookup { number: "0712" }) == `{"reply_to":"a","error":"bad_number"}`
  })
}

test "a text isn't logged, whether it's answered, refused or unreadable" {
  with_server(() => {
    since = checkpoint()
    text = "Your code is SIRI’4821"
    expect send(json.encode(TextLookup { text })).contains(`"splits":{"ucs2":[22]}`)
    expect send(json.encode(TextLookup { text, alphabet: "gsm7" })).contains("bad_alphabet")
    expect send(json.encode(TextLookup { text }).trim_suffix("}")) == ""
    wait(1m)
    expect not since.was_logged("SIRI") and not since.output().contains("SIRI")
  })
}

test "a transferred number gets its new carrier's routes, and the next number its prefix's" {
  with_server(() => {
    expect look_up() == usual_reply
    expect look_up(Lookup { number: "0712345679" }).ends_with(
      `"carrier":"safaricom","parts":2,"routes":[{"route":"direct","price":80,"total":160}]}`
    )
  })
}

test "noise and the server's own replies go unanswered, and the server carries on" {
  with_server(() => {
    refusal = send(`{"id":"a"}`)
    expect send(refusal) == ""
    expect send(look_up()) == ""
    expect send([0, 1, 0xff]) == ""
    expect send("[".repeat(5000)) == ""
    expect send(`{"id":"a"}`) == `{"reply_to":"a","error":"bad_number"}`
  })
}

test "a transfer takes effect while the server runs" {
  with_example(() => {
    soon = Moment.from_ms(checkpoint().at) + 1m
    write_file("data/transfers.csv", example.transfers + "+254712345678,telkom,{soon}")
    start_server("data")
    expect look_up() == usual_reply
    wait(1m)
    expect look_up().contains(`"carrier":"telkom"`)
  })
}

test "senders that ask during a reload each get their own answer, from the old data or the new" {
  with_server(() => {
    (replies, _) = simulate(
      only: [],
      () => tasks.all(
        () => tasks.map_index(3, i => look_up(Lookup { id: "{i}" }, client: "sender-{i}")),
        () => reload_config([("data/routes.csv", dearer_routes)]),
      ),
    )
    for i, text in replies {
      reply = json.parse(text)
      prices = reply.at("routes").items().map(offer => offer.at("price").int())
      expect reply.at("reply_to").text() == "{i}"
      expect prices == [35, 60] or prices == [60, 99]
    }
  })
}

test "on port 0, the server says which port it was given" {
  with_example(() => {
    since = checkpoint()
    start_server("data", port: 0)
    port = since.output().trim().trim_prefix("listening on 127.0.0.1:").to_int()
    expect port is some(number) and number > 0
  })
}

test "SIGTERM stops the server at once" {
  with_server(() => {
    since = checkpoint()
    send_sigterm()
    expect since.exit_codes() == [0] and checkpoint().at - since.at < 1000
  })
}
