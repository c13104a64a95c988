// Reads the folder that holds a Go package.
import io
import ./golang { File }

// Go ignores a file whose name begins with a dot or an underscore.
fn is_go_source(name: Str) -> Bool {
  name.ends_with(".go") and not name.starts_with(".") and not name.starts_with("_")
}

pub fn read_sources(folder: Path) -> List<File> {
  var files = List<File>()
  for entry in io.list(folder) {
    if entry.stat.kind is :folder or not is_go_source(entry.name) { continue }
    files.push(File { name: entry.name, source: io.read_text("{folder}/{entry.name}") })
  }

  files
}
