// Tells a swapped link on the way to the data from a folder that's been replaced.
import file_details
import io

// package.stet lets the server see no link on the way to --data, but only where they all lead.
pub type Links {
  own: io.Stat? = none,       // the link that --data names, if it is one
  destination: Text? = none,  // where the links lead, if there are any
  folder: io.Stat? = none,    // what's there
}

// What can't be seen is never taken for a swap.
pub fn Links.to(folder: Path) -> Links {
  find_links(folder) catch _ { Links {} }
}

fn find_links(folder: Path) -> Links {
  var spelled = folder.display(), own: io.Stat? = none
  if io.stat_no_follow(folder) is some(stat) and stat.kind is :link {
    own = stat
    spelled = follow_last_name(spelled, file_details.link_target(folder).utf8_lossy())
  }

  reached = names_reached(spelled, io.real_path(folder))
  is_linked = own is not none or reached != last_names(spelled)
  Links {
    own,
    destination: if is_linked { reached.join("/") } else { none },
    folder: io.stat(folder),
  }
}

fn follow_last_name(path: Str, target: Str) -> Text {
  (parent, name) = path.trim_end_chars("/").cut_last('/')
  if name is none or target.starts_with("/") { target } else { "{parent}/{target}" }
}

// For a relative path, this is only the end of the real one, since the rest changes when the
// working folder is renamed.
fn names_reached(spelled: Str, real: Str) -> List<Text> {
  names = last_names(real)
  if spelled.starts_with("/") { names } else { names.last_items(last_names(spelled).size) }
}

// The names after the last `..`, if there is one.
fn last_names(path: Str) -> List<Text> {
  var names = List<Text>()
  for name in path.split('/') {
    match name {
      "" | "." => {}
      ".." => names.clear()
      else => names.push(name)
    }
  }

  names
}

pub fn Links.lead_elsewhere(self, earlier: Links) -> Bool {
  both_exist_and_differ(@destination, earlier.destination)
    and @folder != earlier.folder
    and (@own is none) == (earlier.own is none)
}

pub fn Links.is_remade_since(self, earlier: Links) -> Bool {
  both_exist_and_differ(@own, earlier.own)
}

// Something that has only appeared or vanished wasn't swapped.
pub fn both_exist_and_differ<T: Equal>(now: T?, was: T?) -> Bool {
  now is not none and was is not none and now != was
}

expect follow_last_name(each("current", "current//"), "v1") == "v1"
expect follow_last_name("/srv/current", "../v1") == "/srv/../v1"
expect follow_last_name("srv/current", "/v1") == "/v1"

expect names_reached(each("data", "./data/", "app/../data"), "/srv/data") == ["data"]
expect names_reached(".", "/srv/app") == []
expect names_reached("current/data", "/srv/app/releases/v1/data") == ["v1", "data"]
expect names_reached("/current/data", "/srv/v1/data") == ["srv", "v1", "data"]
