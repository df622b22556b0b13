// Reads the --data folder, which is held open meanwhile so that a swap can't mix two folders. Its
// real path can't serve for that, since package.stet denies it once the working folder is renamed.
import error
import io
import ./directory { DataFile, Files }
import ./links { Links }

const max_reads = 5

// The lists have an item for each file, which is none if the file can't be reached.
pub data Version {
  stats: List<io.Stat?>,
  targets: List<Text?>,  // where in the folder each leads, or none if it's not a link
  links: Links,
}

pub fn Version.has_same_files(self, other: Version) -> Bool { @stats == other.stats }

// A file may still be being written unless it has stood since `earlier`, or a swapped link has
// brought it in whole.
pub fn Version.is_settled_since(self, earlier: Version) -> Bool {
  for index, stat in @stats {
    is_swapped = @links.is_swapped_since(earlier.links)
      or links.are_different(@targets[index], earlier.targets[index])
    is_replaced =
      stat is some(now) and earlier.stats[index] is some(was) and not now.is_same_file(was)
    has_stood = stat == earlier.stats[index]
    if not (has_stood or is_swapped and is_replaced) { return false }
  }

  true
}

pub fn read_one_version(folder: Path) -> (Files, Version) {
  for _ in 0..max_reads {
    opened = io.Folder.open_to_read(folder)
    source = version_in(folder, opened)
    files = directory.read_files(file => read_file(folder, opened, file)) catch e {
      // The operator may have swapped the link, and then removed the folder that was being read.
      if not version_of(folder).has_same_files(source) { continue }
      fail e
    }

    if version_of(folder).has_same_files(source) { return (files, source) }
  }

  fail error.new(503, "the data files keep changing")
}

fn read_file(folder: Path, opened: io.Folder, file: DataFile) -> List<u8> {
  name = link_target(folder, opened, file) else file.file_name
  opened.read(name) catch io.Error { reason: :not_file | :is_folder, .. } {
    fail error.new(503, "{file.file_name} isn't a regular file")
  }
}

// If a file can't be reached, reading it says why.
pub fn version_of(folder: Path) -> Version {
  version_in(folder, io.Folder.open_to_read(folder)) catch _ {
    Version {
      stats: DataFile.all.map(_ => none),
      targets: DataFile.all.map(_ => none),
      links: Links.to(folder),
    }
  }
}

fn version_in(folder: Path, opened: io.Folder) -> Version {
  targets = DataFile.all.map(file => link_target(folder, opened, file) catch _ { none })
  stats =
    DataFile.all.map(file => opened.stat(targets[Int(file)] else file.file_name) catch _ { none })
  Version { stats, targets, links: Links.to(folder) }
}

// An open folder follows no link by itself. Returns none if the file isn't one.
fn link_target(folder: Path, opened: io.Folder, file: DataFile) -> Text? {
  if opened.stat(file.file_name)?.kind != :link { return none }
  target = io.real_path(file.path(folder))
  target.strip_prefix("{io.real_path(folder).trim_suffix("/")}/")
    else fail opened.error(file.file_name, :denied)
}
