// The directory that's in use. A reload builds a new one beside it, and swaps that in whole.
import cores
import error
import settings
import ./directory { Directory }

const check_interval = 5s

pub shared port Live = Latest { get, set }

pub type Latest { loaded: Frozen<Directory> }

fn Latest.get(self) -> Frozen<Directory> { @loaded }

fn Latest.set(edit self, take loaded: Frozen<Directory>) { @loaded = loaded }

pub fn load(folder: Path) -> Latest { Latest { loaded: read(folder) } }

// Reloads after an edit or a SIGHUP, until it's canceled. A reload that fails is logged.
pub fn keep_fresh(folder: Path) {
  settings.on_reload(
    directory.file_paths(folder),
    check_interval,
    _ => read(folder),
    loaded => Live.set(loaded),
  )
}

fn read(folder: Path) -> Frozen<Directory> {
  files = directory.read_files(folder)

  // Large files take a while to parse, and lookups have to go on meanwhile.
  cores.compute(() => Frozen.of(directory.parse(files)))
    else fail error.new(503, "the load was canceled")
}
