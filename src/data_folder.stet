// Reads the --data folder, which is held open meanwhile so that a swap can't mix two folders. Its
// real path can't serve for that, since package.stet denies it once the working folder is renamed.
import error
import io
import ./directory { DataFile, Files }

const max_reads = 5

// The identity, size and time of each file, or none for one that can't be reached.
pub type Version = List<io.Stat?>

pub fn read_one_version(folder: Path) -> (Files, Version) {
  for _ in 0..max_reads {
    opened = io.Folder.open_to_read(folder)
    source = stat_files_in(folder, opened)
    files = directory.read_files(file => read_file(folder, opened, file)) catch e {
      // The operator may have swapped the link, and then removed the folder that was being read.
      if stat_files(folder) != source { continue }
      fail e
    }

    if stat_files(folder) == source { return (files, source) }
  }

  fail error.new(503, "the data files keep changing")
}

fn read_file(folder: Path, opened: io.Folder, file: DataFile) -> List<u8> {
  opened.read(locate(folder, opened, file)) catch io.Error { reason: :not_file | :is_folder, .. } {
    fail error.new(503, "{file.file_name} isn't a regular file")
  }
}

// If a file can't be reached, reading it says why.
pub fn stat_files(folder: Path) -> Version {
  stat_files_in(folder, io.Folder.open_to_read(folder)) catch _ { DataFile.all.map(_ => none) }
}

fn stat_files_in(folder: Path, opened: io.Folder) -> Version {
  DataFile.all.map(file => opened.stat(locate(folder, opened, file)) catch _ { none })
}

// Where a file is inside the folder. An open folder follows no link by itself.
fn locate(folder: Path, opened: io.Folder, file: DataFile) -> Text {
  if opened.stat(file.file_name)?.kind != :link { return file.file_name }
  target = io.real_path(file.path(folder))
  target.strip_prefix("{io.real_path(folder).trim_suffix("/")}/")
    else fail opened.error(file.file_name, :denied)
}
