// Scenes in which a link to the data is swapped. A swap skips the wait that an edit gets, and no
// answer mixes the two folders.
import io
import system
import tasks
import server/scenarios { reload_config, set_disk_fault, wait, write_file }
import ./data_files { DataFile, Files }
import ./scenes {
  Layout, budget_price, dearer_reply, dearer_routes, example, expect_usual_reply_for,
  expect_wait_for_slow_export, look_up, point_link, replace_folder, routes_at, spawn_server,
  start_server, with_example, with_layout, with_server, write_files,
}

with scenarios

// These differ in their transfers, routes and labels. Any mix of them is good data too, but gives
// neither of their replies.
const old_files = Files {
  ..example,
  transfers: "number,carrier,effective\n0712345678,airtel,2020-01-01T00:00:00Z",
  routes: """
    route,carrier,price,alphabets
    direct,airtel,10,gsm7
    budget,airtel,11,gsm7
    direct,telkom,12,gsm7
    budget,telkom,15,gsm7
    """,
  labels: "route,carrier,label\ndirect,airtel,DUKA\ndirect,telkom,DUKA",
}

const new_files = Files {
  ..example,
  transfers: "number,carrier,effective\n0712345678,telkom,2020-01-01T00:00:00Z",
  routes: """
    route,carrier,price,alphabets
    direct,airtel,20,gsm7
    budget,airtel,21,gsm7
    direct,telkom,22,gsm7
    budget,telkom,25,gsm7
    """,
  labels: "route,carrier,label\nbudget,airtel,DUKA\nbudget,telkom,DUKA",
}

const old_reply = `{"reply_to":"1","number":"+254712345678","carrier":"airtel","parts":1,`
  + `"routes":[{"route":"direct","price":10,"total":10}]}`

const new_reply = `{"reply_to":"1","number":"+254712345678","carrier":"telkom","parts":1,`
  + `"routes":[{"route":"budget","price":25,"total":25}]}`

// The scene begins with `current` as a link to old/, and no server running.
fn with_two_folders(scene: fn()) {
  with_example(() => {
    write_files("old", old_files)
    write_files("new", new_files)
    point_link("current", at: "old")
    scene()
  })
}

test "a swapped link is picked up with no signal" {
  with_two_folders(() => {
    _ = spawn_server("current")
    wait(1m)
    expect look_up() == old_reply
    point_link("current", at: "new")
    wait(11s)
    expect look_up() == new_reply
  })
}

test "a link that's swapped more often than it's checked is still followed" {
  with_two_folders(() => {
    _ = spawn_server("current")
    wait(1m)
    for version in 0..5 {
      write_files("v{version}", new_files)
      point_link("current", at: "v{version}")
      wait(2s)
    }

    expect look_up() == new_reply
  })
}

test "a link that's swapped often is followed, wherever it is" {
  layout = each(Layout.all[1..])

  // With two folders, every check finds the link where it was.
  folder_count = if layout.below == "" and layout.parent == "" { each(2, 100) } else { 100 }
  with_layout(layout, () => {
    wait(1s)
    for swaps in 1..=12 {
      folder = layout.folder(swaps % folder_count)
      write_files(folder, example)
      replace_folder(folder, Files { ..example, routes: routes_at(35 + swaps) })
      layout.swap_to(swaps % folder_count)
      wait(2500ms)
      expect budget_price() is some(price) and price >= 35 + swaps - 2
    }
  })
}

test "a link is followed even if each new folder's files reuse the identities of removed ones" {
  layout = each(Layout.all[1..])
  with_layout(layout, () => {
    wait(1s)
    for swaps in 1..=12 {
      write_files(layout.folder(swaps), Files { ..example, routes: routes_at(35 + swaps) })
      layout.swap_to(swaps)
      io.remove_tree(system.any_path(layout.folder(swaps - 1)))
      wait(2500ms)
      expect budget_price() is some(price) and price >= 35 + swaps - 2
    }
  })
}

test "a swap doesn't excuse the edits that follow it" {
  layout = each(Layout.all[1..])
  with_layout(layout, () => {
    if each(true, false) { write_files(layout.folder(1), example) }
    layout.swap_to(1)
    if each(true, false) { wait(5s) } else { reload_config([]) }
    wait(1s)
    write_files(layout.folder(1), example)
    replace_folder(layout.folder(1), example)
    expect_wait_for_slow_export(layout.folder(1))
  })
}

test "swapping one file's link doesn't hurry the others" {
  with_server(() => {
    write_file("data/first.csv", example.routes)
    write_file("data/second.csv", example.routes)
    point_link("data/routes.csv", at: "first.csv")
    start_server("data")
    point_link("data/routes.csv", at: "second.csv")
    io.remove("data/transfers.csv")
    expect_wait_for_slow_export("data")
  })
}

test "a folder that takes a link's place isn't a swap" {
  layout = each(Layout.link, Layout.below_link)
  with_layout(layout, () => {
    io.remove("current")
    write_files(layout.argument, example)
    expect_wait_for_slow_export(layout.argument)
  })
}

test "renaming the working folder isn't a swap" {
  layout = each(Layout.all.filter(each => not each.argument.starts_with("/")))
  with_layout(layout, () => {
    io.rename("/here", "/renamed")
    expect io.real_path(".") == "/renamed"
    replace_folder(layout.folder(0), example)
    expect_wait_for_slow_export(layout.folder(0))
  })
}

// Both versions' paths end in app/data, so the swap changes none of their last names.
fn swap_app_after_starting_on(folder: Str) {
  write_files("v1/app/data", example)
  write_files("v2/app/data", Files { ..example, routes: dearer_routes })
  point_link("current", at: "v1/app")
  start_server(folder)
  wait(1s)
  point_link("current", at: "v2/app")
}

test "with a relative path, a swap that looks like a renamed working folder waits like an edit" {
  with_example(() => {
    swap_app_after_starting_on("current/data")
    expect_usual_reply_for(5)
    wait(6s)
    expect look_up() == dearer_reply
  })
}

test "with an absolute path, a swap skips the wait even if the path's last names stay the same" {
  with_example(() => {
    swap_app_after_starting_on("/here/current/data")
    wait(5s)
    expect look_up() == dearer_reply
  })
}

// Holds up a load at one file and then at another, and swaps the link while it waits. That reaches
// both the checks of the files and the reads that follow them.
fn swap_during_load(begin_load: fn()) {
  set_disk_fault(:stalled("old/{each("prefixes", "labels")}.csv"))
  begin_load()
  wait(1s)
  set_disk_fault(:stalled("old/{each("transfers", "routes")}.csv"), optional: true)
  wait(1s)
  point_link("current", at: "new")
  set_disk_fault(:ok)
  for _ in 0..12 {
    wait(1s)
    expect [old_reply, new_reply].has(look_up())
  }

  expect look_up() == new_reply
}

test "a swap while the server starts doesn't mix the folders" {
  with_two_folders(() => swap_during_load(() => { _ = spawn_server("current") }))
}

test "a swap in the middle of a reload doesn't mix the folders" {
  with_two_folders(() => {
    server = spawn_server("current")
    wait(1m)
    swap_during_load(() => server.signal(:hup))
  })
}

test "the server doesn't start if the link is swapped each time that it reads the files" {
  with_two_folders(() => {
    set_disk_fault(:stalled("old/transfers.csv"))
    server = spawn_server("current")
    for folder in ["new", "old", "new", "old", "new"] {
      wait(1s)
      point_link("current", at: folder)
      set_disk_fault(:stalled("{folder}/transfers.csv"), optional: true)
    }

    expect server.wait_for_exit(1s) == 1 and server.stdout() == ""
    expect server.stderr().contains("the data files keep changing")
  })
}

test "senders that ask during a swap each get a whole answer from one folder" {
  with_two_folders(() => {
    server = spawn_server("current")
    wait(1s)
    (replies, _) = simulate(
      only: [],
      () => tasks.all(
        // A simulation can hold up the server for a while.
        () => tasks.map_index(3, i => look_up(client: "sender-{i}", timeout: 30s)),
        () => {
          point_link("current", at: "new")
          server.signal(:hup)
        },
      ),
    )
    expect replies.all(reply => reply == old_reply or reply == new_reply)

    // The simulation may have held up the reload, which README.md gives ten seconds.
    wait(10s)
    expect look_up() == new_reply
  })
}

table Folder | path: Str {
  earlier    | "old"
  later      | "new"
}

// The link points at `folder` until the server next touches `file` there, or for a second.
data Turn { folder: Folder, file: DataFile }

// Holds up a load, takes the turns, and leaves the link where it began.
fn expect_rollback_to_old(is_starting: Bool, turns: [Turn]) {
  with_two_folders(() => {
    if is_starting { set_disk_fault(:stalled("old/prefixes.csv")) }
    server = spawn_server("current")
    if not is_starting {
      wait(1m)
      set_disk_fault(:stalled("old/prefixes.csv"))
      server.signal(:hup)
    }

    wait(1s)
    for turn in turns {
      point_link("current", at: turn.folder.path)
      set_disk_fault(:stalled("{turn.folder.path}/{turn.file.file_name}"), optional: true)
      wait(1s)
    }

    point_link("current", at: "old")
    set_disk_fault(:ok)
    for _ in 0..12 {
      wait(1s)
      expect [old_reply, new_reply].has(look_up())
    }

    expect look_up() == old_reply
  })
}

test "a swap that's undone during a load doesn't mix the folders" {
  expect_rollback_to_old(is_starting: each(true, false), [
    Turn { folder: :earlier, file: :labels },
    Turn { folder: :earlier, file: :transfers },
    Turn { folder: :later, file: :labels },
  ])
}

// The load is let through one file at a time, for up to five passes over the four files.
test "wherever in a load a swap is made and undone, answers are whole and end up current" {
  swapped_at = each(1..20)
  undone_at = each(swapped_at + 1..=20)
  var turns = List<Turn>()
  for step in 1..undone_at {
    folder = if step < swapped_at { Folder.earlier } else { Folder.later }
    turns.push(Turn { folder, file: DataFile.all[step % 4] })
  }

  expect_rollback_to_old(is_starting: each(true, false), turns)
}

test "the server starts if the folder that it's reading is swapped out and removed" {
  with_two_folders(() => {
    set_disk_fault(:stalled("old/transfers.csv"))
    _ = spawn_server("current")
    wait(1s)
    point_link("current", at: "new")
    io.remove("old/labels.csv")
    set_disk_fault(:ok)
    wait(1s)
    expect look_up() == new_reply
  })
}
