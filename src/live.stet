// The directory that's in use. A reload builds a new one beside it, and swaps that in whole.
import cores
import error
import tasks
import ./data_files { Files }
import ./data_folder { Checksums, Version }
import ./directory { Directory }

pub shared port Live = Latest { get, version, set }

pub type Latest { loaded: Frozen<Directory>, source: Version }

fn Latest.get(self) -> Frozen<Directory> { @loaded }

fn Latest.version(self) -> Version { @source }

fn Latest.set(edit self, take latest: Latest) { self = latest }

// The wait that keeps a file from being loaded while it's still being written.
pub type Wait =
  | skipped              // The files are taken as finished.
  | began_with(Version)  // They're loaded only if they've settled since this version.

// Data that's too large for memory only fails the load, and doesn't end the server.
pub fn load(folder: Path, wait: Wait) -> Latest {
  tasks.isolated(() => read_and_parse(folder, wait)) catch tasks.StopReport(stop) {
    fail error.new(503, "the load was stopped: {stop.reason}")
  }
}

fn read_and_parse(folder: Path, wait: Wait) -> Latest {
  (files, source) = cores.without_blocking(() => data_folder.read_one_version(folder))
  if wait is :began_with(earlier) and not source.is_settled_since(earlier) {
    fail error.new(503, "a data file changed again just as it was read")
  }

  loaded = parse(files)
  for carrier in loaded.value.carriers_without_routes() {
    Log.line("load: WARNING: the carrier {carrier} has no route. Is it misspelled in prefixes.csv?")
  }

  Latest { loaded, source }
}

pub fn version_of(folder: Path, checksums: Checksums) -> Version {
  cores.without_blocking(() => data_folder.version_of(folder, checksums))
}

fn parse(files: Files) -> Frozen<Directory> {
  // Large files take a while to parse, and lookups have to go on meanwhile.
  cores.compute(() => Frozen.of(directory.parse(files)))
    else fail error.new(503, "the load was canceled")
}
