// These tests run the real main on a simulated network, disk and clock.
import server/scenarios {
  checkpoint, run_command, send_sigterm, start, udp_connect_to, wait, write_bytes, write_file,
}
import ./samples

with scenarios

fn with_server(autostart: Bool = true, scenario: fn()) {
  scenarios.run(
    main,
    autostart,
    settings: ["--listen", "127.0.0.1:8090", "--data", "data"],
    files: [("data/prefixes.csv", samples.prefixes), ("data/transfers.csv", samples.transfers)],
    scenario,
  )
}

// Returns the reply, which is empty if there was none.
fn send(datagram: [u8], client: Str = "sender") -> Text {
  udp_connect_to(client, 8090)
  write_bytes(client, datagram, 200ms).bytes().utf8_lossy()
}

fn look_up(number: Str, client: Str = "sender") -> Text {
  send(
    `{"id":"a","number":"NUMBER","length":161,"alphabet":"gsm7"}`.replace("NUMBER", number),
    client,
  )
}

test "a request is answered with its id" {
  with_server(() => {
    expect send(`{"id":"a","number":"0712 345 678","length":161,"alphabet":"gsm7"}`)
      == `{"reply_to":"a","number":"+254712345678","carrier":"safaricom","parts":2}`
    expect send(`{"id":"b","number":"0712"}`) == `{"reply_to":"b","error":"bad_number"}`
  })
}

test "noise and the server's own replies go unanswered, and the server carries on" {
  with_server(() => {
    refusal = send(`{"id":"a"}`)
    expect send(refusal) == ""
    expect send([0, 1, 0xff]) == ""
    expect send("[".repeat(5000)) == ""
    expect send(`{"id":"a"}`) == `{"reply_to":"a","error":"bad_number"}`
  })
}

test "a transfer takes effect while the server runs" {
  with_server(autostart: false, () => {
    soon = Moment.from_ms(checkpoint().at) + 1m
    write_file("data/transfers.csv", samples.transfers + "+254712345678,telkom,{soon}")
    start([])
    expect look_up("0712345678").contains(`"carrier":"safaricom"`)
    wait(1m)
    expect look_up("0712345678").contains(`"carrier":"telkom"`)
  })
}

test "the server doesn't start on bad data, and says where it's bad" {
  with_server(autostart: false, () => {
    write_file("data/prefixes.csv", samples.prefixes + "071,airtel")
    result = run_command("--listen 127.0.0.1:8090 --data data")
    expect result.exit_code == 2 and result.stdout == ""
    expect result.stderr.contains("prefixes.csv: line 5: the prefix is already listed")
    expect run_command("--listen 127.0.0.1:8090 --data missing").exit_code == 1
  })
}

test "SIGTERM stops the server at once" {
  with_server(() => {
    since = checkpoint()
    send_sigterm()
    expect since.exit_codes() == [0] and checkpoint().at - since.at < 1000
  })
}
