// The operator's four files: their names, and their text.
import settings
import system

pub table DataFile | file_name: Literal {
  prefixes         | "prefixes.csv"
  transfers        | "transfers.csv"
  routes           | "routes.csv"
  labels           | "labels.csv"
}

// These are spelled out so that `stet check` can see that package.stet allows them.
pub fn DataFile.path(self, folder: Path) -> Path {
  match self {
    :prefixes => "{folder}/prefixes.csv"
    :transfers => "{folder}/transfers.csv"
    :routes => "{folder}/routes.csv"
    :labels => "{folder}/labels.csv"
  }
}

// The failure for bad data in this file. At startup, it makes the exit code 2.
pub fn DataFile.invalid(self, reason: Str) -> settings.Invalid {
  settings.invalid(@file_name, system.unquoted_line(reason))
}

pub fn DataFile.invalid_at(self, line: Int, reason: Str) -> settings.Invalid {
  @invalid("line {line}: {reason}")
}

pub fn DataFile.decode(self, take bytes: List<u8>) -> Text fails settings.Invalid {
  if bytes.utf8() is none {
    fail @invalid_at(first_line_not_utf8(bytes), "the text isn't UTF-8")
  }

  // A file can be large, and this doesn't copy it.
  bytes.into_text() else panic("the bytes were just checked")
}

fn first_line_not_utf8(bytes: [u8]) -> Int {
  var line_number = 1
  for line in bytes.split('\n') {
    if line.utf8() is none { break }
    line_number += 1
  }

  line_number
}

// One value for each file.
pub data PerFile<T> { prefixes: T, transfers: T, routes: T, labels: T }

// The text of each file.
pub type Files = PerFile<Text>

pub fn per_file<T: Owned, E>(value_for: fn(DataFile) -> T fails E) -> PerFile<T> fails E {
  PerFile {
    prefixes: value_for(:prefixes),
    transfers: value_for(:transfers),
    routes: value_for(:routes),
    labels: value_for(:labels),
  }
}

pub fn PerFile.get(self, file: DataFile) -> read T {
  match file {
    :prefixes => @prefixes
    :transfers => @transfers
    :routes => @routes
    :labels => @labels
  }
}
