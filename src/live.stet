// The directory that's in use. A reload builds a new one beside it, and swaps that in whole.
import cores
import error
import io
import settings
import system
import ./directory { Directory, Files }

const check_interval = 5s
const max_reads = 5

pub shared port Live = Latest { get, set }

pub type Latest { loaded: Frozen<Directory> }

fn Latest.get(self) -> Frozen<Directory> { @loaded }

fn Latest.set(edit self, take loaded: Frozen<Directory>) { @loaded = loaded }

pub fn load(folder: Path) -> Latest { Latest { loaded: load_current(folder) } }

fn load_current(folder: Path) -> Frozen<Directory> {
  for _ in 0..max_reads {
    // The link is followed just once, so a swap can't mix two folders.
    target = system.any_path(io.real_path(folder))
    before = stat_files(target)
    files = directory.read_files(target) catch e {
      // The operator may have swapped the link, and then removed the folder that was being read.
      if stat_files(folder) != before { continue }
      fail e
    }

    if stat_files(folder) == before { return parse(files) }
  }

  fail error.new(503, "the data files keep changing")
}

fn stat_files(folder: Path) -> List<io.Stat?> {
  directory.file_paths(folder).map(path => io.stat(path))
}

// Reloads after an edit or a SIGHUP, until it's canceled. A reload that fails is logged.
pub fn keep_fresh(folder: Path) {
  settings.on_reload(
    directory.file_paths(folder),
    check_interval,
    _ => load_current(folder),
    loaded => Live.set(loaded),
  )
}

fn parse(files: Files) -> Frozen<Directory> {
  // Large files take a while to parse, and lookups have to go on meanwhile.
  cores.compute(() => Frozen.of(directory.parse(files)))
    else fail error.new(503, "the load was canceled")
}
