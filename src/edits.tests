// These tests run the real main on a copy of example/, and edit it as an operator would.
import file_details
import io
import system
import server/scenarios { Checkpoint, checkpoint, reload_config, set_disk_fault, wait, write_file }
import ./directory { DataFile, Files }
import ./samples { Lookup }
import ./scenes {
  Layout, budget_price, dearer_reply, dearer_routes, example, expect_usual_reply_for,
  expect_wait_for_slow_export, look_up, many_transfers, point_link, replace_folder, routes_at,
  run_server_until_exit, start_server, usual_reply, with_layout, with_server, write_files,
}

with scenarios

fn expect_refused(name: Str, contents: [u8], line: Int) {
  with_server(() => {
    since = checkpoint()
    reload_config([("data/{name}", contents)])
    wait(1s)
    expect look_up() == usual_reply
    expect since.was_logged("{name}: line {line}:")

    result = run_server_until_exit("data")
    expect result.exit_code == 2 and result.stderr.contains("{name}: line {line}:")
  })
}

fn transfers_with_notes(notes: [Str; 3]) -> Text {
  """
    number,carrier,effective,note
    0722000001,airtel,2025-03-01T00:00:00Z,{notes[0]}
    0722000002,airtel,2025-03-01T00:00:00Z,{notes[1]}
    0712345678,airtel,2025-03-01T00:00:00Z,{notes[2]}

    """
}

test "ditto marks are refused, at the first row that has one" {
  if each(true, false) {
    expect_refused("transfers.csv", transfers_with_notes(["ported", `"`, `"`]), line: 3)
  } else {
    dittoed = "route,carrier,label,note\ndirect,airtel,DUKA,\"\nbudget,airtel,DUKA,\"\n"
    expect_refused("labels.csv", dittoed, line: 2)
  }
}

test "a quoted note may have commas and quotes, or be empty" {
  with_server(() => {
    since = checkpoint()
    quoted = transfers_with_notes([`"ported, twice"`, `"said ""now"""`, `""`])
    reload_config([("data/transfers.csv", quoted.replace("\n", each("\n", "\r\n")))])
    wait(1s)
    expect since.was_logged("reload: done") and look_up() == usual_reply
  })
}

test "a quoted note may not have a line feed" {
  broken = transfers_with_notes(["\"ported\n twice\"", `"said ""now"""`, `""`])
  expect_refused("transfers.csv", broken, line: 2)
}

test "a carrier that's spelled in two cases is refused, where the second spelling first appears" {
  (prefix, line) = each(("072", 4), ("070", 3))
  expect_refused("prefixes.csv", example.prefixes.replace("{prefix},saf", "{prefix},Saf"), line)
}

fn warnings(since: Checkpoint) -> List<Text> {
  since.log_lines().filter(line => line.contains("WARNING"))
}

test "each load warns once of each carrier that has no route" {
  with_server(() => {
    expect warnings(Checkpoint {}) == []
    misspelled = example.prefixes.replace("072,safaricom", "072,safarcom")
    write_file("data/prefixes.csv", concat([misspelled, "0747,faiba\n0748,faiba\n"]))
    since = checkpoint()
    start_server("data")
    for loads in 1..=2 {
      logged = warnings(since)
      expect logged.size == 2 * loads
      expect logged.count(line => line.contains("safarcom")) == loads
      expect logged.count(line => line.contains("faiba")) == loads
      expect look_up(Lookup { number: "0747000001", length: 1 })
        .ends_with(`"carrier":"faiba","parts":1,"routes":[]}`)
      reload_config([])
      wait(2m)
    }
  })
}

// The first three have routes.
table Name    | text: Str {
  safaricom   | "safaricom"
  airtel      | "airtel"
  telkom      | "telkom"
  shouted     | "AIRTEL"
  misspelled  | "safarcom"
  faiba       | "faiba"
  capitalized | "Faiba"
  accented    | "équitel"
  not_ascii   | "Équitel"
}

test "no number is left without routes in silence, whatever carriers are added" (
  added: List<Name>,
) {
  var text = example.prefixes, seen = Set.of([Name.safaricom, :airtel, :telkom])
  for index, name in added {
    text.add("079{index.zero_pad(7)},{name.text}\n")
    seen.add(name)
    if seen.has(:shouted) or seen.has(:faiba) and seen.has(:capitalized) {
      expect_refused("prefixes.csv", text, line: 9 + index)
      return
    }
  }

  with_server(() => {
    since = checkpoint()
    write_file("data/prefixes.csv", text)
    wait(11s)
    expect warnings(since).size == seen.size - 3
    for index, name in added {
      has_no_route = look_up(Lookup { number: "079{index.zero_pad(7)}" }).ends_with(`"routes":[]}`)
      expect warnings(since).count(line => line.contains(name.text)) == Int(has_no_route)
    }
  })
}

type Obstacle = missing | unreadable | folder | link_to_nothing | link_to_itself

test "a file that can't be read is named, and isn't said to be changing" {
  with_server(() => {
    name = each("prefixes.csv", "labels.csv")
    path = system.any_path("data/{name}")
    obstacle = each(Obstacle.all)
    if obstacle is not :unreadable { io.remove(path) }
    match obstacle {
      :missing => {}
      :unreadable => file_details.chmod(path, 0)
      :folder => io.make_folders(path)
      :link_to_nothing => file_details.make_symlink("nothing", path)
      :link_to_itself => file_details.make_symlink(system.any_path(name), path)
    }

    since = checkpoint()
    reload_config([])
    wait(1s)
    expect since.was_logged("reload: failed") and since.was_logged(name)
    wait(2m)
    expect not since.was_logged("chang") and look_up() == usual_reply
  })
}

test "a file that's being written isn't loaded, though all four are new" {
  with_server(() => {
    write_file("data/transfers.csv", many_transfers())
    start_server("data")
    if each(true, false) {
      io.rename("data", "aside")
    } else {
      for name in io.list_names("data") { io.remove("data/{name}") }
    }

    write_files("data", example)
    expect_wait_for_slow_export("data")
  })
}

type Edit = in_place | renamed_over | all_rewritten | folder_replaced | same_size_and_time

fn Edit.set_price(self, folder: Str, price: Int) {
  path = system.any_path(folder)
  match self {
    :in_place => {}
    :same_size_and_time => return overwrite_keeping_time("{path}/routes.csv", routes_at(price))
    :renamed_over => io.save("{path}/routes.csv", routes_at(price))
    :all_rewritten => {
      for name in io.list_names(path) { io.remove("{path}/{name}") }
      write_files(folder, example)
    }
    :folder_replaced => replace_folder(folder, example)
  }

  io.open_to_write("{path}/routes.csv").write_at(0, routes_at(price))
}

type Pause = Int where 0 <= it <= 24

test "however the files are edited, they're loaded once they've stood for five seconds" (
  layout: Layout,
  idle: Pause,
  edits: List<(Edit, Pause)>,
) {
  with_layout(layout, () => {
    // Every price has as many digits as this.
    var price = 100_000
    reload_config([("{layout.folder(0)}/routes.csv", routes_at(price))])
    wait(1s + 3s * idle)

    var served = budget_price(), settled = price
    for (how, half_seconds) in edits {
      price += 1
      how.set_price(layout.folder(0), price)
      edited = checkpoint()
      for _ in 0..half_seconds {
        wait(500ms)
        found = budget_price()
        age = Duration.from_ms(checkpoint().at - edited.at)
        if age >= 5s { settled = price }
        expect found == served or found == settled
        expect found == price or age < 11s or how is :same_size_and_time
        served = found
      }
    }

    wait(90s - 500ms * (edits.last()?.1 else 0))
    expect budget_price() == price
    since = checkpoint()
    wait(3m)
    expect since.log_lines() == []
  })
}

test "a file that starts to change as its reload begins isn't loaded" {
  with_server(() => {
    write_file("data/transfers.csv", many_transfers())
    wait(9s)

    // This lets the second check through a file at a time, and then the reload.
    for step in 0..each(1..20) {
      set_disk_fault(:stalled("data/{DataFile.all[step % 4].file_name}"), optional: true)
      wait(if step == 0 { 2s } else { 10ms })
    }

    write_file("data/transfers.csv", "number,carrier,effective\n")
    set_disk_fault(:ok)
    expect_usual_reply_for(4)
  })
}

test "a link that's swapped often is followed, wherever it is" {
  layout = each(Layout.all[1..])

  // With two folders, every check finds the link where it was.
  folder_count = if layout.below == "" and layout.parent == "" { each(2, 100) } else { 100 }
  with_layout(layout, () => {
    wait(1s)
    for swaps in 1..=12 {
      folder = layout.folder(swaps % folder_count)
      write_files(folder, example)
      replace_folder(folder, Files { ..example, routes: routes_at(35 + swaps) })
      layout.swap_to(swaps % folder_count)
      wait(2500ms)
      expect budget_price() is some(price) and price >= 35 + swaps - 2
    }
  })
}

test "a swap doesn't excuse the edits that follow it" {
  layout = each(Layout.all[1..])
  with_layout(layout, () => {
    if each(true, false) { write_files(layout.folder(1), example) }
    layout.swap_to(1)
    if each(true, false) { wait(5s) } else { reload_config([]) }
    wait(1s)
    write_files(layout.folder(1), example)
    replace_folder(layout.folder(1), example)
    expect_wait_for_slow_export(layout.folder(1))
  })
}

test "a folder that takes a link's place isn't a swap" {
  layout = each(Layout.link, Layout.below_link)
  with_layout(layout, () => {
    io.remove("current")
    write_files(layout.argument, example)
    expect_wait_for_slow_export(layout.argument)
  })
}

test "swapping one file's link doesn't hurry the others" {
  with_server(() => {
    write_file("data/first.csv", example.routes)
    write_file("data/second.csv", example.routes)
    point_link("data/routes.csv", at: "first.csv")
    start_server("data")
    point_link("data/routes.csv", at: "second.csv")
    io.remove("data/transfers.csv")
    expect_wait_for_slow_export("data")
  })
}

test "renaming the working folder isn't a swap" {
  layout = each(Layout.all.filter(each => not each.argument.starts_with("/")))
  with_layout(layout, () => {
    io.rename("/here", "/renamed")
    expect io.real_path(".") == "/renamed"
    replace_folder(layout.folder(0), example)
    expect_wait_for_slow_export(layout.folder(0))
  })
}

// As `cp -p` does, from a file with the same time.
fn overwrite_keeping_time(path: Path, contents: [u8]) {
  before = io.stat(path) else panic("the file is there")
  io.open_to_write(path).write_at(0, contents)
  file_details.set_times(path, before.modified, before.modified)
  expect io.stat(path) == before
}

test "an edit that keeps a file's size and time is loaded, once" {
  with_server(() => {
    overwrite_keeping_time("data/routes.csv", dearer_routes)
    wait(90s)
    expect look_up() == dearer_reply

    since = checkpoint()
    wait(3m)
    expect since.log_lines() == []
  })
}

test "in any file, a slip that keeps its size and time is logged, and its mending is loaded" {
  name = each(DataFile.all).file_name
  path = system.any_path("data/{name}")
  with_server(() => {
    // The edits come after more blank lines than one read takes in.
    padded = concat([io.read(path), "\n".repeat(300_000)])
    write_file("data/{name}", concat([padded, "\n\n"]))
    start_server("data")
    for (ending, outcome) in [("?\n", "kept: {name}"), ("\r\n", "reload: done")] {
      since = checkpoint()
      overwrite_keeping_time(path, concat([padded, ending]))
      wait(90s)
      expect since.was_logged(outcome) and look_up() == usual_reply
    }
  })
}

test "a new mode, a backup's hard link or a link that's made again causes no reload" {
  with_layout(:link, () => {
    since = checkpoint()
    file_details.chmod("v0/routes.csv", 0o400)
    file_details.make_hard_link("v0/labels.csv", "backup")
    Layout.link.swap_to(0)
    wait(3m)
    expect since.log_lines() == []
  })
}

test "if a disk that hangs holds back an edit, the log says so" {
  with_server(() => {
    since = checkpoint()
    write_file("data/routes.csv", dearer_routes)
    set_disk_fault(:stalled("data/labels.csv"))
    wait(90s)
    expect since.log_lines().size == 1 and since.was_logged("the disk")
    set_disk_fault(:ok)
    wait(11s)
    expect look_up() == dearer_reply
  })
}

test "an edit that keeps a file's size and time starts the wait again" {
  with_server(() => {
    write_file("data/routes.csv", routes_at(36))
    wait(9s)
    overwrite_keeping_time("data/routes.csv", dearer_routes)
    expect_usual_reply_for(5)
    wait(6s)
    expect look_up() == dearer_reply
  })
}

test "a link is followed even if each new folder's files reuse the identities of removed ones" {
  layout = each(Layout.all[1..])
  with_layout(layout, () => {
    wait(1s)
    for swaps in 1..=12 {
      write_files(layout.folder(swaps), Files { ..example, routes: routes_at(35 + swaps) })
      layout.swap_to(swaps)
      io.remove_tree(system.any_path(layout.folder(swaps - 1)))
      wait(2500ms)
      expect budget_price() is some(price) and price >= 35 + swaps - 2
    }
  })
}
