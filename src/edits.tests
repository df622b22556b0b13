// Scenes in which the data is edited, and is reloaded once it has stood for five seconds.
import file_details
import io
import system
import server/scenarios { checkpoint, reload_config, set_disk_fault, wait, write_file }
import ./data_files { DataFile }
import ./scenes {
  Layout, budget_price, dearer_reply, dearer_routes, example, expect_usual_reply_for,
  expect_wait_for_slow_export, look_up, many_transfers, replace_folder, routes_at, start_server,
  usual_reply, with_layout, with_server, write_files,
}

with scenarios

test "an edit is picked up with no signal" {
  with_server(() => {
    wait(1m)
    write_file("data/transfers.csv", example.transfers + "0712345678,telkom,2026-01-01T00:00:00Z")
    wait(11s)
    expect look_up().contains(`"carrier":"telkom"`)
  })
}

test "a file with a new time is reloaded once, though its text is the same" {
  with_server(() => {
    wait(1s)
    write_file("newer", "")
    newer = io.stat("newer") else panic("the file is there")
    since = checkpoint()
    file_details.set_times("data/routes.csv", newer.modified, newer.modified)
    expect_usual_reply_for(11)
    expect since.log_lines() == ["reload: done"]
    expect_usual_reply_for(90)
    expect since.log_lines() == ["reload: done"]
  })
}

test "a new mode, a backup's hard link or a link that's made again causes no reload" {
  with_layout(:link, () => {
    since = checkpoint()
    file_details.chmod("v0/routes.csv", 0o400)
    file_details.make_hard_link("v0/labels.csv", "backup")
    Layout.link.swap_to(0)
    wait(3m)
    expect since.log_lines() == []
  })
}

test "a file that keeps changing is logged, and isn't loaded until it settles or there's a SIGHUP" {
  with_server(() => {
    wait(1m)
    since = checkpoint()
    for size in 0..20 {
      write_file("data/routes.csv", dearer_routes + "\n".repeat(size))
      wait(2s)
      expect look_up() == usual_reply
    }

    expect since.was_logged("keeps changing")
    if each(true, false) { wait(10s) } else { reload_config([]) }
    wait(1s)
    expect look_up() == dearer_reply
  })
}

test "a file that's being written isn't loaded, though all four are new" {
  with_server(() => {
    write_file("data/transfers.csv", many_transfers())
    start_server("data")
    if each(true, false) {
      io.rename("data", "aside")
    } else {
      for name in io.list_names("data") { io.remove("data/{name}") }
    }

    write_files("data", example)
    expect_wait_for_slow_export("data")
  })
}

test "a file that starts to change as its reload begins isn't loaded" {
  with_server(() => {
    write_file("data/transfers.csv", many_transfers())
    wait(9s)

    // This lets the second check through a file at a time, and then the reload.
    for step in 0..each(1..20) {
      set_disk_fault(:stalled("data/{DataFile.all[step % 4].file_name}"), optional: true)
      wait(if step == 0 { 2s } else { 10ms })
    }

    write_file("data/transfers.csv", "number,carrier,effective\n")
    set_disk_fault(:ok)
    expect_usual_reply_for(4)
  })
}

// As `cp -p` does, from a file with the same time.
fn overwrite_keeping_time(path: Path, contents: [u8]) {
  before = io.stat(path) else panic("the file is there")
  io.open_to_write(path).write_at(0, contents)
  file_details.set_times(path, before.modified, before.modified)
  expect io.stat(path) == before
}

test "an edit that keeps a file's size and time is loaded, once" {
  with_server(() => {
    overwrite_keeping_time("data/routes.csv", dearer_routes)
    wait(90s)
    expect look_up() == dearer_reply

    since = checkpoint()
    wait(3m)
    expect since.log_lines() == []
  })
}

test "an edit that keeps a file's size and time starts the wait again" {
  with_server(() => {
    write_file("data/routes.csv", routes_at(36))
    wait(9s)
    overwrite_keeping_time("data/routes.csv", dearer_routes)
    expect_usual_reply_for(5)
    wait(6s)
    expect look_up() == dearer_reply
  })
}

test "in any file, a slip that keeps its size and time is logged, and its mending is loaded" {
  name = each(DataFile.all).file_name
  path = system.any_path("data/{name}")
  with_server(() => {
    // The edits come after more blank lines than one read takes in.
    padded = concat([io.read(path), "\n".repeat(300_000)])
    write_file("data/{name}", concat([padded, "\n\n"]))
    start_server("data")
    for (ending, outcome) in [("?\n", "kept: {name}"), ("\r\n", "reload: done")] {
      since = checkpoint()
      overwrite_keeping_time(path, concat([padded, ending]))
      wait(90s)
      expect since.was_logged(outcome) and look_up() == usual_reply
    }
  })
}

type Edit = in_place | renamed_over | all_rewritten | folder_replaced | same_size_and_time

fn Edit.set_price(self, folder: Str, price: Int) {
  path = system.any_path(folder)
  match self {
    :in_place => {}
    :same_size_and_time => return overwrite_keeping_time("{path}/routes.csv", routes_at(price))
    :renamed_over => io.save("{path}/routes.csv", routes_at(price))
    :all_rewritten => {
      for name in io.list_names(path) { io.remove("{path}/{name}") }
      write_files(folder, example)
    }
    :folder_replaced => replace_folder(folder, example)
  }

  io.open_to_write("{path}/routes.csv").write_at(0, routes_at(price))
}

type Pause = Int where 0 <= it <= 24

test "however the files are edited, they're loaded once they've stood for five seconds" (
  layout: Layout,
  idle: Pause,
  edits: List<(Edit, Pause)>,
) {
  with_layout(layout, () => {
    // Every price has as many digits as this.
    var price = 100_000
    reload_config([("{layout.folder(0)}/routes.csv", routes_at(price))])
    wait(1s + 3s * idle)

    var served = budget_price(), settled = price
    for (how, half_seconds) in edits {
      price += 1
      how.set_price(layout.folder(0), price)
      edited = checkpoint()
      for _ in 0..half_seconds {
        wait(500ms)
        found = budget_price()
        age = Duration.from_ms(checkpoint().at - edited.at)
        if age >= 5s { settled = price }
        expect found == served or found == settled
        expect found == price or age < 11s or how is :same_size_and_time
        served = found
      }
    }

    wait(90s - 500ms * (edits.last()?.1 else 0))
    expect budget_price() == price
    since = checkpoint()
    wait(3m)
    expect since.log_lines() == []
  })
}
