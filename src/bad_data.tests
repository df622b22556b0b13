// Scenes in which the data is refused, can't be read, or is loaded with a warning.
import file_details
import io
import system
import server/scenarios { Checkpoint, checkpoint, reload_config, remove_file, wait, write_file }
import ./data_files { DataFile }
import ./samples { Lookup }
import ./scenes {
  dearer_reply, dearer_routes, example, expect_usual_reply_for, look_up, point_link,
  run_server_until_exit, start_server, usual_reply, with_example, with_server,
}

with scenarios

test "the server doesn't start on bad data, and says where it's bad" {
  with_example(() => {
    write_file("data/prefixes.csv", example.prefixes + "071,airtel")
    result = run_server_until_exit("data")
    expect result.exit_code == 2 and result.stdout == ""
    expect result.stderr.contains("prefixes.csv: line 9: the prefix is already listed")
    expect run_server_until_exit("missing").exit_code == 1
  })
}

test "a label that a spreadsheet saved as Windows-1252 is bad data, with its line" {
  with_example(() => {
    write_file("data/labels.csv", concat([example.labels, "direct,airtel,Caf", [0xe9]]))
    result = run_server_until_exit("data")
    expect result.exit_code == 2
    expect result.stderr.contains("labels.csv: line 7: the text isn't UTF-8")
  })
}

test "whatever bytes a bad row has, the server names its file and line, and exits with 2" (
  noise: List<u8>,
) {
  file = each(DataFile.all)
  (name, good) = (file.file_name, example.get(file))
  with_example(() => {
    // No file allows an empty first cell.
    write_file("data/{name}", concat([good, ",", noise.filter(byte => byte != '\n')]))
    result = run_server_until_exit("data")
    expect result.exit_code == 2
    expect result.stderr.contains(name) and result.stderr.contains("line {good.count("\n") + 1}")
  })
}

test "after a bad edit, all of the last good data stays in use until it's mended" {
  with_server(() => {
    since = checkpoint()
    reload_config([
      ("data/routes.csv", dearer_routes),
      ("data/labels.csv", example.labels + "hub,airtel,DUKA"),
    ])
    wait(1s)
    expect since.was_logged("labels.csv: line 7")
    expect look_up() == usual_reply

    remove_file("data/labels.csv")
    wait(1m)
    expect look_up() == usual_reply

    reload_config([("data/labels.csv", example.labels)])
    wait(1s)
    expect look_up() == dearer_reply
  })
}

test "a failed reload is tried again about once a minute" {
  with_server(() => {
    write_file("data/labels.csv", example.labels + "hub,airtel,DUKA")
    wait(3m)
    since = checkpoint()
    wait(4m + 30s)
    expect 4 <= since.log_lines().count(line => line.contains("labels.csv: line 7")) <= 5
  })
}

fn expect_refused(name: Str, contents: [u8], line: Int) {
  with_server(() => {
    since = checkpoint()
    reload_config([("data/{name}", contents)])
    wait(1s)
    expect look_up() == usual_reply
    expect since.was_logged("{name}: line {line}:")

    result = run_server_until_exit("data")
    expect result.exit_code == 2 and result.stderr.contains("{name}: line {line}:")
  })
}

fn transfers_with_notes(notes: [Str; 3]) -> Text {
  """
    number,carrier,effective,note
    0722000001,airtel,2025-03-01T00:00:00Z,{notes[0]}
    0722000002,airtel,2025-03-01T00:00:00Z,{notes[1]}
    0712345678,airtel,2025-03-01T00:00:00Z,{notes[2]}

    """
}

test "ditto marks are refused, at the first row that has one" {
  if each(true, false) {
    expect_refused("transfers.csv", transfers_with_notes(["ported", `"`, `"`]), line: 3)
  } else {
    dittoed = "route,carrier,label,note\ndirect,airtel,DUKA,\"\nbudget,airtel,DUKA,\"\n"
    expect_refused("labels.csv", dittoed, line: 2)
  }
}

test "a quoted note may have commas and quotes, or be empty" {
  with_server(() => {
    since = checkpoint()
    quoted = transfers_with_notes([`"ported, twice"`, `"said ""now"""`, `""`])
    reload_config([("data/transfers.csv", quoted.replace("\n", each("\n", "\r\n")))])
    wait(1s)
    expect since.was_logged("reload: done") and look_up() == usual_reply
  })
}

test "a quoted note may not have a line feed" {
  broken = transfers_with_notes(["\"ported\n twice\"", `"said ""now"""`, `""`])
  expect_refused("transfers.csv", broken, line: 2)
}

test "extra columns are ignored, unless two have the same name" {
  with_example(() => {
    write_file("data/transfers.csv", "number,carrier,effective,note,note\n")
    result = run_server_until_exit("data")
    expect result.exit_code == 2
    expect result.stderr.contains("transfers.csv: two columns have the same name, on line 1")

    write_file("data/transfers.csv", "number,carrier,effective,note,remark\n")
    start_server("data")
    expect look_up().ends_with(
      `"carrier":"safaricom","parts":1,"routes":[{"route":"direct","price":80,"total":80}]}`
    )
  })
}

test "a carrier that's spelled in two cases is refused, where the second spelling first appears" {
  (prefix, line) = each(("072", 4), ("070", 3))
  expect_refused("prefixes.csv", example.prefixes.replace("{prefix},saf", "{prefix},Saf"), line)
}

type Obstacle = missing | unreadable | folder | link_to_nothing | link_to_itself

test "a file that can't be read is named, and isn't said to be changing" {
  with_server(() => {
    name = each("prefixes.csv", "labels.csv")
    path = system.any_path("data/{name}")
    obstacle = each(Obstacle.all)
    if obstacle is not :unreadable { io.remove(path) }
    match obstacle {
      :missing => {}
      :unreadable => file_details.chmod(path, 0)
      :folder => io.make_folders(path)
      :link_to_nothing => file_details.make_symlink("nothing", path)
      :link_to_itself => file_details.make_symlink(system.any_path(name), path)
    }

    since = checkpoint()
    reload_config([])
    wait(1s)
    expect since.was_logged("reload: failed") and since.was_logged(name)
    wait(2m)
    expect not since.was_logged("chang") and look_up() == usual_reply
  })
}

test "a link to a file outside the data folder isn't followed" {
  with_server(() => {
    write_file("outside/dearer.csv", dearer_routes)
    point_link("data/routes.csv", at: each("../outside/dearer.csv", "/here/outside/dearer.csv"))
    since = checkpoint()
    reload_config([])
    wait(1s)
    expect since.log_lines()
      .any(line => line.contains("reload: failed") and line.contains("routes.csv"))
    expect_usual_reply_for(11)
    expect run_server_until_exit("data").exit_code == 1
  })
}

fn warnings(since: Checkpoint) -> List<Text> {
  since.log_lines().filter(line => line.contains("WARNING"))
}

test "each load warns once of each carrier that has no route" {
  with_server(() => {
    expect warnings(Checkpoint {}) == []
    misspelled = example.prefixes.replace("072,safaricom", "072,safarcom")
    write_file("data/prefixes.csv", concat([misspelled, "0747,faiba\n0748,faiba\n"]))
    since = checkpoint()
    start_server("data")
    for loads in 1..=2 {
      logged = warnings(since)
      expect logged.size == 2 * loads
      expect logged.count(line => line.contains("safarcom")) == loads
      expect logged.count(line => line.contains("faiba")) == loads
      expect look_up(Lookup { number: "0747000001", length: 1 })
        .ends_with(`"carrier":"faiba","parts":1,"routes":[]}`)
      reload_config([])
      wait(2m)
    }
  })
}

// The first three have routes.
table Name    | text: Str {
  safaricom   | "safaricom"
  airtel      | "airtel"
  telkom      | "telkom"
  shouted     | "AIRTEL"
  misspelled  | "safarcom"
  faiba       | "faiba"
  capitalized | "Faiba"
  accented    | "équitel"
  not_ascii   | "Équitel"
}

test "no number is left without routes in silence, whatever carriers are added" (
  added: List<Name>,
) {
  var text = example.prefixes, seen = Set.of([Name.safaricom, :airtel, :telkom])
  for index, name in added {
    text.add("079{index.zero_pad(7)},{name.text}\n")
    seen.add(name)
    if seen.has(:shouted) or seen.has(:faiba) and seen.has(:capitalized) {
      expect_refused("prefixes.csv", text, line: 9 + index)
      return
    }
  }

  with_server(() => {
    since = checkpoint()
    write_file("data/prefixes.csv", text)
    wait(11s)
    expect warnings(since).size == seen.size - 3
    for index, name in added {
      has_no_route = look_up(Lookup { number: "079{index.zero_pad(7)}" }).ends_with(`"routes":[]}`)
      expect warnings(since).count(line => line.contains(name.text)) == Int(has_no_route)
    }
  })
}

test "a file that has lost most of its rows is loaded, with a warning" {
  with_server(() => {
    wait(1m)
    since = checkpoint()
    reload_config([("data/labels.csv", "route,carrier,label\n")])
    wait(1s)
    expect look_up().ends_with(`"routes":[]}`)
    expect since.was_logged("Was it truncated?")
  })
}

test "a file is warned of only if it has shrunk by more than half" {
  (size, is_warned_of) = each((200, false), (199, true))
  with_example(() => {
    write_file("data/labels.csv", example.labels.pad_end(400, '\n'))
    start_server("data")
    since = checkpoint()
    reload_config([("data/labels.csv", example.labels.pad_end(size, '\n'))])
    wait(1s)
    expect since.was_logged("reload: done") and look_up() == usual_reply
    expect warnings(since).size == Int(is_warned_of)
    expect since.was_logged("labels.csv had 400 bytes and now has {size}.") == is_warned_of
  })
}
