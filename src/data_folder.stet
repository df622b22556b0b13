// Reads the --data folder, which is held open meanwhile so that a swap can't mix two folders. Its
// real path can't serve for that, since package.stet denies it once the working folder is renamed.
import error
import io
import runtime
import xxh
import ./data_files { DataFile, Files, PerFile, per_file }
import ./links { Links }

const max_reads = 5

// The state of the folder at one time.
pub type Version { files: PerFile<FileFacts>, links: Links }

type FileFacts {
  location: Location,
  stat: io.Stat? = none,  // none if the file can't be reached
  checksum: u64? = none,  // none if it hasn't been read
}

// Where in the folder a file's contents are.
type Location { file: DataFile, link_target: Text? = none }

fn Location.name(self) -> Str { @link_target else @file.file_name }

// An edit can keep a file's size and time, and then only its checksum differs.
fn FileFacts.is_same_as(self, other: FileFacts) -> Bool {
  @stat == other.stat and @checksum == other.checksum
}

pub fn Version.size_of(self, file: DataFile) -> Int? { @files.get(file).stat?.size }

pub fn Version.has_same_files(self, other: Version) -> Bool {
  DataFile.all.all(file => @files.get(file).is_same_as(other.files.get(file)))
}

// This goes just by what's known without reading the files.
fn Version.looks_like(self, other: Version) -> Bool {
  DataFile.all.all(file => @files.get(file).stat == other.files.get(file).stat)
}

// A file may still be being written unless it has stood since `earlier`, or a swapped link has
// brought it in whole.
pub fn Version.is_settled_since(self, earlier: Version) -> Bool {
  DataFile.all.all(file => {
    @files.get(file).is_same_as(earlier.files.get(file)) or @is_swapped_since(earlier, file)
  })
}

fn Version.is_swapped_since(self, earlier: Version, file: DataFile) -> Bool {
  now = @files.get(file)
  was = earlier.files.get(file)
  if @links.lead_elsewhere(earlier.links)
      or links.both_exist_and_differ(now.location.link_target, was.location.link_target) {
    return true
  }

  // A link may have been swapped away and back, while its folder was filled again.
  @links.is_remade_since(earlier.links)
    and now.stat is some(new_stat)
    and was.stat is some(old_stat)
    and not new_stat.is_same_file(old_stat)
}

fn Version.with_checksums(self, checksum_of: fn(DataFile) -> u64?) -> Version {
  files = per_file(file => FileFacts { ..@files.get(file), checksum: checksum_of(file) })
  Version { files, links: @links }
}

pub fn read_one_version(folder: Path) -> (Files, Version) {
  for _ in 0..max_reads {
    opened = io.Folder.open_to_read(folder)
    listed = list_in(folder, opened)
    files = per_file(file => file.decode(read_file(folder, opened, file))) catch e {
      // The operator may have swapped the link, and then removed the folder that was being read.
      if has_changed(folder, since: listed) { continue }
      fail e
    }

    if has_changed(folder, since: listed) { continue }
    version = listed.with_checksums(file => xxh.xxh64(files.get(file)))
    return (files, version)
  }

  fail error.new(503, "the data files keep changing")
}

fn has_changed(folder: Path, since: Version) -> Bool {
  not list_in(folder, io.Folder.open_to_read(folder)).looks_like(since)
}

fn read_file(folder: Path, opened: io.Folder, file: DataFile) -> List<u8> {
  location = locate(folder, opened, file)
  opened.read(location.name()) catch io.Error { reason: :not_file | :is_folder, .. } {
    fail error.new(503, "{file.file_name} isn't a regular file")
  }
}

// Where a version's checksums come from.
pub type Checksums =
  | read_afresh
  | reuse_from(Version)  // They're still read if any file looks different from this version's.

// If a file can't be reached, loading it says why.
pub fn version_of(folder: Path, checksums: Checksums) -> Version {
  opened = io.Folder.open_to_read(folder) catch _ {
    unreached = per_file(file => FileFacts { location: Location { file } })
    return Version { files: unreached, links: Links.to(folder) }
  }

  listed = list_in(folder, opened)
  if checksums is :reuse_from(known) and listed.looks_like(known) {
    return listed.with_checksums(file => known.files.get(file).checksum)
  }

  listed.with_checksums(file => read_checksum(folder, opened, file) catch _ { none })
}

// Returns none for a file that's too large to load, which could take hours to read through.
fn read_checksum(folder: Path, opened: io.Folder, file: DataFile) -> u64? {
  contents = opened.open(locate(folder, opened, file).name())
  if runtime.read(:memory_limit) is some(limit) and contents.size() > limit { return none }

  var hash = xxh.Xxh64.new()
  contents.read_with(chunk => hash.add(chunk))
  hash.digest()
}

// Reads no file, so the version has no checksums yet.
fn list_in(folder: Path, opened: io.Folder) -> Version {
  locations = per_file(file => locate(folder, opened, file) catch _ { Location { file } })
  files = per_file(file => {
    location = locations.get(file)
    FileFacts { location, stat: opened.stat(location.name()) catch _ { none } }
  })

  Version { files, links: Links.to(folder) }
}

// An open folder follows no link by itself.
fn locate(folder: Path, opened: io.Folder, file: DataFile) -> Location {
  if opened.stat(file.file_name)?.kind != :link { return Location { file } }
  real_target = io.real_path(file.path(folder))
  link_target = real_target.strip_prefix("{io.real_path(folder).trim_suffix("/")}/")
    else fail opened.error(file.file_name, :denied)
  Location { file, link_target }
}
