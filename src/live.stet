// The directory that's in use. A reload builds a new one beside it, and swaps that in whole.
import cores
import error
import io
import settings
import ./directory { Directory, Files }

const check_interval = 5s
const max_reads = 5

pub shared port Live = Latest { get, set }

pub type Latest { loaded: Frozen<Directory> }

fn Latest.get(self) -> Frozen<Directory> { @loaded }

fn Latest.set(edit self, take loaded: Frozen<Directory>) { @loaded = loaded }

// The files are read one at a time, so a link that's swapped meanwhile would mix two folders.
pub fn load(folder: Path) -> Latest {
  for _ in 0..max_reads {
    before = stat_files(folder)
    files = directory.read_files(folder)
    if stat_files(folder) == before { return Latest { loaded: parse(files) } }
  }

  fail error.new(503, "the data files keep changing")
}

fn stat_files(folder: Path) -> List<io.Stat?> {
  directory.file_paths(folder).map(path => io.stat(path))
}

// Reloads after an edit or a SIGHUP, until it's canceled. A reload that fails is logged, and
// `on_reload` fails one whose files changed while they were read.
pub fn keep_fresh(folder: Path) {
  settings.on_reload(
    directory.file_paths(folder),
    check_interval,
    _ => parse(directory.read_files(folder)),
    loaded => Live.set(loaded),
  )
}

fn parse(files: Files) -> Frozen<Directory> {
  // Large files take a while to parse, and lookups have to go on meanwhile.
  cores.compute(() => Frozen.of(directory.parse(files)))
    else fail error.new(503, "the load was canceled")
}
