// The directory that's in use. A reload builds a new one beside it, and swaps that in whole.
import cores
import error
import io
import system
import tasks
import ./directory { Directory, Files }

const max_reads = 5

pub shared port Live = Latest { get, version, set }

// The identity, size and time of each file, or none for one that can't be reached.
pub type Version = List<io.Stat?>

pub type Latest { loaded: Frozen<Directory>, source: Version }

fn Latest.get(self) -> Frozen<Directory> { @loaded }

fn Latest.version(self) -> Version { @source }

fn Latest.set(edit self, take latest: Latest) { self = latest }

// Data that's too large for memory only fails the load, and doesn't end the server.
pub fn load(folder: Path) -> Latest {
  latest = tasks.isolated(() => read_and_parse(folder)) catch tasks.StopReport(stop) {
    fail error.new(503, "the load was stopped: {stop.reason}")
  }

  for carrier in latest.loaded.value.carriers_without_routes() {
    Log.line("load: WARNING: the carrier {carrier} has no route. Is it misspelled in prefixes.csv?")
  }

  latest
}

fn read_and_parse(folder: Path) -> Latest {
  (files, source) = cores.without_blocking(() => read_one_version(folder))
  Latest { loaded: parse(files), source }
}

fn read_one_version(folder: Path) -> (Files, Version) {
  for _ in 0..max_reads {
    // The link is followed just once, so a swap can't mix two folders.
    target = system.any_path(io.real_path(folder))
    source = stat_files(target)

    // A read of a pipe or a device may never end.
    if source.any(stat => stat is some(found) and found.kind is not :file) {
      fail error.new(503, "one of the data files isn't a regular file")
    }

    files = directory.read_files(target) catch e {
      // The operator may have swapped the link, and then removed the folder that was being read.
      if stat_files(folder) != source { continue }
      fail e
    }

    if stat_files(folder) == source { return (files, source) }
  }

  fail error.new(503, "the data files keep changing")
}

pub fn version_of(folder: Path) -> Version { cores.without_blocking(() => stat_files(folder)) }

// If a file can't be reached, reading it says why.
fn stat_files(folder: Path) -> Version {
  directory.file_paths(folder).map(path => io.stat(path) catch _ { none })
}

fn parse(files: Files) -> Frozen<Directory> {
  // Large files take a while to parse, and lookups have to go on meanwhile.
  cores.compute(() => Frozen.of(directory.parse(files)))
    else fail error.new(503, "the load was canceled")
}
