// Scenes in which the disk hangs.
import server/scenarios { checkpoint, set_disk_fault, wait, write_file }
import ./scenes {
  dearer_reply, dearer_routes, look_up, point_link, spawn_server, usual_reply, with_example,
  with_server,
}

with scenarios

test "a disk that hangs stops neither the lookups nor a shutdown" {
  with_example(() => {
    point_link("current", at: "data")
    server = spawn_server("current")
    wait(1m)
    set_disk_fault(:stalled(each("data", "data/labels.csv")))
    if each(true, false) { server.signal(:hup) }
    wait(1m)
    expect look_up() == usual_reply
    server.signal(:term)
    expect server.wait_for_exit(1s) == 0
  })
}

test "if a disk that hangs holds back an edit, the log says so" {
  with_server(() => {
    since = checkpoint()
    write_file("data/routes.csv", dearer_routes)
    set_disk_fault(:stalled("data/labels.csv"))
    wait(90s)
    expect since.log_lines().size == 1 and since.was_logged("the disk")
    set_disk_fault(:ok)
    wait(11s)
    expect look_up() == dearer_reply
  })
}
