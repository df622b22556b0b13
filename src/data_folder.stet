// Reads the --data folder, which is held open meanwhile so that a swap can't mix two folders. Its
// real path can't serve for that, since package.stet denies it once the working folder is renamed.
import error
import io
import runtime
import xxh
import ./data_files { DataFile, Files, per_file }
import ./links { Links }

const max_reads = 5

// What's known without reading the files. Each list has an item for each file.
data Listing {
  stats: List<io.Stat?>,  // none if it can't be reached
  targets: List<Text?>,   // where in the folder it leads, if it's a link
  links: Links,
}

// An edit can keep a file's size and time, and then only its checksum differs.
pub type Version { listing: Listing, checksums: List<u64?> }

pub fn Version.has_same_files(self, other: Version) -> Bool {
  @listing.stats == other.listing.stats and @checksums == other.checksums
}

pub fn Version.size_of(self, file: DataFile) -> Int? { @listing.stats[Int(file)]?.size }

// A file may still be being written unless it has stood since `earlier`, or a swapped link has
// brought it in whole.
pub fn Version.is_settled_since(self, earlier: Version) -> Bool {
  for index, stat in @listing.stats {
    has_stood =
      stat == earlier.listing.stats[index] and @checksums[index] == earlier.checksums[index]
    if not has_stood and not @listing.is_swapped_since(earlier.listing, index) { return false }
  }

  true
}

fn Listing.is_swapped_since(self, earlier: Listing, index: Int) -> Bool {
  if @links.lead_elsewhere(earlier.links)
      or links.are_different(@targets[index], earlier.targets[index]) {
    return true
  }

  // A link may have been swapped away and back, while its folder was filled again.
  @links.is_remade_since(earlier.links)
    and @stats[index] is some(now)
    and earlier.stats[index] is some(was)
    and not now.is_same_file(was)
}

pub fn read_one_version(folder: Path) -> (Files, Version) {
  for _ in 0..max_reads {
    opened = io.Folder.open_to_read(folder)
    listing = list_in(folder, opened)
    files = per_file(file => file.decode(read_file(folder, opened, file))) catch e {
      // The operator may have swapped the link, and then removed the folder that was being read.
      if has_changed(folder, listing) { continue }
      fail e
    }

    if has_changed(folder, listing) { continue }
    checksums: List<u64?> = DataFile.all.map(file => xxh.xxh64(files.get(file)))
    return (files, Version { listing, checksums })
  }

  fail error.new(503, "the data files keep changing")
}

fn has_changed(folder: Path, since: Listing) -> Bool {
  list_in(folder, io.Folder.open_to_read(folder)).stats != since.stats
}

fn read_file(folder: Path, opened: io.Folder, file: DataFile) -> List<u8> {
  name = link_target(folder, opened, file) else file.file_name
  opened.read(name) catch io.Error { reason: :not_file | :is_folder, .. } {
    fail error.new(503, "{file.file_name} isn't a regular file")
  }
}

// Where a version's checksums come from.
pub type Checksums =
  | read_afresh
  | reuse_from(Version)  // They're still read if any file looks different from this version's.

// If a file can't be reached, loading it says why.
pub fn version_of(folder: Path, source: Checksums) -> Version {
  opened = io.Folder.open_to_read(folder) catch _ {
    listing = Listing { stats: all_none(), targets: all_none(), links: Links.to(folder) }
    return Version { listing, checksums: all_none() }
  }

  listing = list_in(folder, opened)
  if source is :reuse_from(known) and known.listing.stats == listing.stats {
    return Version { ..known, listing }
  }

  checksums = DataFile.all.map(file => checksum(folder, opened, file) catch _ { none })
  Version { listing, checksums }
}

fn all_none<T: Owned>() -> List<T?> { DataFile.all.map(_ => none) }

// Returns none for a file that's too large to load, which could take hours to read through.
fn checksum(folder: Path, opened: io.Folder, file: DataFile) -> u64? {
  contents = opened.open(link_target(folder, opened, file) else file.file_name)
  if runtime.read(:memory_limit) is some(limit) and contents.size() > limit { return none }

  var hash = xxh.Xxh64.new()
  contents.read_with(chunk => hash.add(chunk))
  hash.digest()
}

fn list_in(folder: Path, opened: io.Folder) -> Listing {
  targets = DataFile.all.map(file => link_target(folder, opened, file) catch _ { none })
  stats =
    DataFile.all.map(file => opened.stat(targets[Int(file)] else file.file_name) catch _ { none })
  Listing { stats, targets, links: Links.to(folder) }
}

// An open folder follows no link by itself. Returns none if the file isn't one.
fn link_target(folder: Path, opened: io.Folder, file: DataFile) -> Text? {
  if opened.stat(file.file_name)?.kind != :link { return none }
  target = io.real_path(file.path(folder))
  target.strip_prefix("{io.real_path(folder).trim_suffix("/")}/")
    else fail opened.error(file.file_name, :denied)
}
