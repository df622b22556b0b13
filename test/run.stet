// Tries the built server over a real socket.
import exec
import io
import settings

fn main() {
  program = Env.get("PROGRAM") else panic("PROGRAM isn't set")
  port = settings.port("PORT") else panic("PORT isn't set")
  io.save("prefixes.csv", "prefix,carrier\n07,safaricom\n")
  io.save("transfers.csv", "number,carrier,effective\n")
  io.save("routes.csv", "route,carrier,price,alphabets\n")
  io.save("labels.csv", "route,carrier,label\n")
  command = exec.any_program(program, ["--listen", "127.0.0.1:{port}", "--data", "."])
  :started(server) = exec.start(command, exec.Start { output: :pipe, error: :inherit })
    else panic("the server didn't start")
  if Exec.stream(server, :output)?.next() is none { panic("the server didn't start") }

  :ok(socket) = Udp.connect("127.0.0.1", port) else panic("there's no socket")
  if Udp.write(
    socket,
    `{"id":"a","number":"0712345678","label":"DUKA","length":1,"alphabet":"gsm7"}`,
  ) is not :sent {
    panic("couldn't send")
  }

  var reply = List<u8>()
  _ = Udp.receive(socket, edit reply, 65_536)
  if not reply.contains("+254712345678") { panic("wrong reply") }

  if exec.stop(server, :term, 10s) is not :exited(0) { panic("the server didn't stop cleanly") }
}
