// These tests run the real main on a simulated network, disk and clock.
import server/scenarios { checkpoint, send_sigterm, udp_connect_to, write_bytes, run_command }
import ./samples

with scenarios

fn with_server(scenario: fn()) {
  scenarios.run(
    main,
    settings: ["--listen", "127.0.0.1:8090", "--data", "data"],
    files: [("data/prefixes.csv", samples.prefixes)],
    scenario,
  )
}

// Returns the reply, which is empty if there was none.
fn send(datagram: [u8], client: Str = "sender") -> Text {
  udp_connect_to(client, 8090)
  write_bytes(client, datagram, 200ms).bytes().utf8_lossy()
}

test "a request is answered with its id" {
  with_server(() => {
    expect send(`{"id":"a","number":"0712 345 678","length":161,"alphabet":"gsm7"}`)
      == `{"reply_to":"a","number":"+254712345678","carrier":"safaricom","parts":2}`
    expect send(`{"id":"b","number":"0712"}`) == `{"reply_to":"b","error":"bad_number"}`
  })
}

test "noise and the server's own replies go unanswered, and the server carries on" {
  with_server(() => {
    refusal = send(`{"id":"a"}`)
    expect send(refusal) == ""
    expect send([0, 1, 0xff]) == ""
    expect send("[".repeat(5000)) == ""
    expect send(`{"id":"a"}`) == `{"reply_to":"a","error":"bad_number"}`
  })
}

test "the server doesn't start on bad data, and says where it's bad" {
  scenarios.run(
    main,
    autostart: false,
    files: [("data/prefixes.csv", samples.prefixes + "071,airtel")],
    () => {
      result = run_command("--listen 127.0.0.1:8090 --data data")
      expect result.exit_code == 2 and result.stdout == ""
      expect result.stderr.contains("prefixes.csv: line 5: the prefix is already listed")
      expect run_command("--listen 127.0.0.1:8090 --data missing").exit_code == 1
    },
  )
}

test "SIGTERM stops the server at once" {
  with_server(() => {
    since = checkpoint()
    send_sigterm()
    expect since.exit_codes() == [0] and checkpoint().at - since.at < 1000
  })
}
