// Tells a swapped link on the way to the data from a folder that's been replaced.
import file_details
import io

pub type Links {
  own: io.Stat? = none,  // the link that --data names, if it is one
  // package.stet lets the server see no other link on the way, but only where they all lead.
  destination: Text? = none,
}

// What can't be seen is never taken for a swap.
pub fn Links.to(folder: Path) -> Links {
  find_links(folder) catch _ { Links {} }
}

fn find_links(folder: Path) -> Links {
  var spelled = folder.display(), own: io.Stat? = none
  if io.stat_no_follow(folder) is some(stat) and stat.kind is :link {
    own = stat
    spelled = follow_last_name(spelled, file_details.link_target(folder).utf8_lossy())
  }

  Links { own, destination: destination(spelled, io.real_path(folder)) }
}

fn follow_last_name(path: Str, target: Str) -> Text {
  (parent, name) = path.trim_end_chars("/").cut_last('/')
  if name is none or target.starts_with("/") { target } else { "{parent}/{target}" }
}

// Returns none if the path leads just where it says. For a relative path it's only the end of the
// real one, since the rest changes when the working folder is renamed.
fn destination(spelled: Str, real: Str) -> Text? {
  written = last_names(spelled)
  all = last_names(real)
  reached = all.last_items(if spelled.starts_with("/") { all.size } else { written.size })
  if reached == written { none } else { reached.join("/") }
}

// The names after the last `..`, if there is one.
fn last_names(path: Str) -> List<Text> {
  var names = List<Text>()
  for name in path.split('/') {
    match name {
      "" | "." => {}
      ".." => names.clear()
      else => names.push(name)
    }
  }

  names
}

pub fn Links.is_swapped_since(self, earlier: Links) -> Bool {
  if @own == earlier.own {
    are_different(@destination, earlier.destination)
  } else {
    are_different(@own, earlier.own)
  }
}

// Something that has only appeared or vanished wasn't swapped.
pub fn are_different<T: Equal>(now: T?, was: T?) -> Bool {
  now is not none and was is not none and now != was
}

expect follow_last_name(each("current", "current//"), "v1") == "v1"
expect follow_last_name("/srv/current", "../v1") == "/srv/../v1"
expect follow_last_name("srv/current", "/v1") == "/v1"

expect destination(each("data", "./data/", "../app/data", "/srv/app/data"), "/srv/app/data") is none
expect destination(".", "/srv/app") is none
expect destination("current/data", "/srv/app/releases/v1/data") == "v1/data"
expect destination("/current/data", "/srv/v1/app/data") == "srv/v1/app/data"
