// Renames the built server's working folder. Only a real build holds the server to package.stet,
// which denies it the folder by its new absolute path.
import file_details
import io
import system
import tasks
import ./built_server { Server }

const request = `{"id":"1","number":"0712345678","label":"DUKA","length":1,"alphabet":"gsm7"}`

const dearer_reply = `{"reply_to":"1","number":"+254712345678","carrier":"airtel","parts":1,`
  + `"routes":[{"route":"direct","price":60,"total":60},{"route":"budget","price":99,"total":99}]}`

const example = embed "../example/"

// Each way of naming the data from inside app/, and the folder there that it leads to.
table Layout     | argument: Str  | folder: Str {
  plain          | "data"         | "data"
  dotted         | "./data/"      | "data"
  working_folder | "."            | "."
  link           | "current"      | "v1"
  below_link     | "current/data" | "v1/data"
}

fn Layout.path(self, top: Str, name: Str) -> Path { system.any_path("{top}/{@folder}/{name}") }

// With `has_linked_files`, the folder is laid out as Kubernetes does it.
fn Layout.save_example(self, has_linked_files: Bool) {
  io.make_folders(@path("app", "..first"))
  file_details.make_symlink("v1", "app/current")
  file_details.make_symlink("..first", @path("app", "..data"))
  for (name, contents) in example {
    if has_linked_files {
      io.save(@path("app", "..first/{name}"), contents)
      file_details.make_symlink(system.any_path("..data/{name}"), @path("app", name))
    } else {
      io.save(@path("app", name), contents)
    }
  }
}

fn check_dearer_reply(server: Server) {
  reply = server.connect().exchange(request)
  if reply.utf8_lossy() != dearer_reply { panic("the reply doesn't have the new price") }
}

// Returns the whole log, once it has `count` lines about reloads.
fn wait_for_reloads(server: Server, count: Int) -> Text {
  deadline = Clock.monotonic() + 15s
  loop {
    log = server.log()
    if log.count("reload: ") >= count { return log }
    if Clock.monotonic() > deadline { panic("there was no reload") }
    _ = tasks.sleep(10ms)
  }
}

fn check_rename(layout: Layout, has_linked_files: Bool, is_signaled: Bool) {
  layout.save_example(has_linked_files)
  server = Server.start(layout.argument, working_folder: "app")

  io.rename("app", "renamed")
  routes = layout.path("renamed", "routes.csv")
  io.save(routes, io.read(routes).replace(",35,", ",99,"))
  if is_signaled { server.hang_up() }
  if wait_for_reloads(server, 1) != "reload: done\n" { panic("the reload didn't go cleanly") }
  check_dearer_reply(server)

  io.remove(routes)
  server.hang_up()
  log = wait_for_reloads(server, 2)
  if not log.contains(`routes.csv": no such file`) or log.contains("changing") {
    panic("the log doesn't say why the reload failed")
  }

  check_dearer_reply(server)
  server.stop()
  io.remove_tree("renamed")
}

fn main() {
  for layout in Layout.all {
    for has_linked_files in [false, true] {
      check_rename(layout, has_linked_files, is_signaled: true)
    }
  }

  check_rename(:plain, has_linked_files: false, is_signaled: false)
}
