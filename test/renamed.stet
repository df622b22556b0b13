// Renames the built server's working folder. Only a real build holds the server to package.stet,
// which denies it the folder by its new absolute path.
import exec
import io
import net
import settings
import tasks

const request = `{"id":"1","number":"0712345678","label":"DUKA","length":1,"alphabet":"gsm7"}`

const dearer_reply = `{"reply_to":"1","number":"+254712345678","carrier":"airtel","parts":1,`
  + `"routes":[{"route":"direct","price":60,"total":60},{"route":"budget","price":99,"total":99}]}`

const example = embed "../example/"

fn start_server(port: net.Port) -> exec.Child {
  program = Env.get("PROGRAM") else panic("PROGRAM isn't set")
  command = exec.any_program(program, ["--listen", "127.0.0.1:{port}", "--data", "data"])
  :started(server) = exec.start(command, exec.Start {
    folder: "app",
    output: :pipe,
    error: :file("server.log", :append),
  }) else panic("the server didn't start")

  if Exec.stream(server, :output)?.next() is none { panic("the server didn't start") }
  server
}

fn check_dearer_reply(port: net.Port) {
  :ok(socket) = Udp.connect("127.0.0.1", port) else panic("there's no socket")
  if Udp.write(socket, request) is not :sent { panic("couldn't send") }
  var bytes = List<u8>()
  _ = tasks.limit_waits(20s, () => Udp.receive(socket, edit bytes, 1000))
  if bytes.utf8_lossy() != dearer_reply { panic("the reply doesn't have the new price") }
}

// Returns the whole log, once it has `count` lines about reloads.
fn wait_for_reloads(count: Int) -> Text {
  deadline = Clock.monotonic() + 15s
  loop {
    log = io.read_text("server.log")
    if log.count("reload: ") >= count { return log }
    if Clock.monotonic() > deadline { panic("there was no reload") }
    _ = tasks.sleep(10ms)
  }
}

fn hang_up(server: exec.Child) {
  if Exec.signal(server, :hup, false) is not :done { panic("couldn't send SIGHUP") }
}

fn check_rename(port: net.Port, is_signaled: Bool) {
  io.make_folders("app/data")
  for (name, contents) in example { io.save("app/data/{name}", contents) }
  server = start_server(port)

  io.rename("app", "renamed")
  routes: Path = "renamed/data/routes.csv"
  io.save(routes, io.read(routes).replace(",35,", ",99,"))
  if is_signaled { hang_up(server) }
  if wait_for_reloads(1) != "reload: done\n" { panic("the reload didn't go cleanly") }
  check_dearer_reply(port)

  io.remove(routes)
  hang_up(server)
  log = wait_for_reloads(2)
  if not log.contains(`routes.csv": no such file`) or log.contains("changing") {
    panic("the log doesn't say why the reload failed")
  }

  check_dearer_reply(port)
  if exec.stop(server, :term, 10s) is not :exited(0) { panic("the server didn't stop cleanly") }
  io.remove_tree("renamed")
  io.remove("server.log")
}

fn main() {
  port = settings.port("PORT") else panic("PORT isn't set")
  check_rename(port, is_signaled: true)
  check_rename(port, is_signaled: false)
}
