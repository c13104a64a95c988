// Reads the Go files in one folder.
import io
import ./golang { File }

// Go ignores a file or a folder whose name begins with a dot or an underscore.
pub fn is_ignored(name: Str) -> Bool { name.starts_with(".") or name.starts_with("_") }

fn names_in(folder: Path) -> List<Text> {
  io.list(folder)
    .filter(entry => entry.stat.kind is not :folder)
    .map(entry => entry.name)
    .filter(name => name.ends_with(".go") and not is_ignored(name))
}

pub fn read_files(folder: Path) -> List<File> {
  names_in(folder).map(name => File { name, source: io.read_text("{folder}/{name}") })
}

// Reads a package that may be broken, to see what it imports. Like Go, this follows any link. It
// leaves out only what has no text at all, since any other failure could hide an import.
pub fn skim_files(folder: Path) -> List<File> {
  var files = List<File>()
  for name in names_in(folder) {
    path: Path = "{folder}/{name}"
    stat = io.stat(path.any_links()) catch io.Error { reason: :invalid, .. } { none }
    if stat?.kind == :file {
      files.push(File { name, source: io.read(path.any_links()).utf8_lossy() })
    }
  }

  files
}
