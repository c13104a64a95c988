// Finds what a package needs from outside its folder, by asking the user's own `go` command.
import exec { any_argument }
import file_details
import io
import system
import ./golang { Export, File, Go, Module, Needs, Surroundings }

pub data Problem { message: Text }

const archive_format = `{{.ImportPath}}:{{.Export}}`

// `methods` are the names that the user chose.
pub fn surroundings(folder: Path, files: [File], module: Module?, methods: [Text]) -> Surroundings {
  claim if succeeds { result.module == module }

  imports = Go.imports(files)
  var found = exports(folder, imports)
  if module is some(whole) {
    found += importers_exports(folder, Go.importers_needs(files, whole), known: imports)
  }

  Surroundings {
    exports: found,
    go_version: module_go_version(folder),
    module,
    mentions: mentions(folder, found.map(export => export.path), methods),
  }
}

// Any code that's imported could look for an exported method, so this finds the files that might.
fn mentions(folder: Path, imports: [Text], methods: [Text]) -> List<File> {
  exported = methods.filter(method => method.get(0) is not some('a'..='z' | '_'))
  if imports.is_empty() or exported.is_empty() { return [] }

  each_file = `{{$.ImportPath}}/{{.}}:{{$.Dir}}/{{.}}{{"\n"}}{{end}}`
  format = `{{range .GoFiles}}` + each_file + `{{range .CgoFiles}}` + each_file
  var found = List<File>()
  for line in go_list(folder, imports, format, is_deep: true).lines() {
    (name, path) = listed_file(line)
    source = io.read(path).utf8_lossy()
    if exported.any(method => source.contains(method)) { found.push(File { name, source }) }
  }

  found
}

fn importers_exports(folder: Path, needs: [Needs], known: [Text]) -> List<Export> {
  imports = Set.of(needs.flat_map(need => need.imports)).difference(Set.of(known))
  exports(folder, imports.keys()) catch Problem(problem) {
    // Go's message doesn't say whose import it was.
    for need in needs.filter(need => not need.imports.is_empty()) {
      _ = go_list(folder, need.imports, archive_format) catch Problem(own) {
        fail Problem { message: "the importer {need.importer} can't be checked: {own.message}" }
      }
    }

    fail problem
  }
}

fn exports(folder: Path, imports: [Text]) -> List<Export> {
  if imports.is_empty() { return [] }

  var found = List<Export>()
  for line in go_list(folder, imports, archive_format).lines() {
    (path, archive) = listed_file(line)
    found.push(Export { path, archive: io.read(archive) })
  }

  found
}

// Reads a line of the form NAME:FILE. The file is wherever the user keeps Go, or its caches.
fn listed_file(line: Str) -> (Text, Path) {
  (name, some(file)) = line.cut(':') else fail Problem { message: "go list printed {line}" }
  (name, system.any_path(file))
}

// Has Go compile the imports, and fill in the format for each. If it's deep, that includes theirs.
fn go_list(folder: Path, imports: [Text], format: Str, is_deep: Bool = false) -> Text {
  // With -mod=mod, Go would edit go.mod. We can't always override it, or Go would ignore vendor/.
  may_edit = run_go(folder, "env", "go env GOFLAGS").contains("-mod=mod")
  deps = Int(is_deep)
  command: Command = if may_edit {
    "go list -export -mod=readonly -deps={deps} -f={any_argument(format)} -- {any_argument(imports)}"
  } else {
    "go list -export -deps={deps} -f={any_argument(format)} -- {any_argument(imports)}"
  }

  run_go(folder, "list", command)
}

fn run_go(folder: Path, verb: Str, command: Command) -> Text {
  // GOPROXY alone wouldn't stop the download of a private module.
  start = exec.Start {
    folder,
    settings: [
      exec.EnvVar { name: "GOPROXY", value: "off" },
      exec.EnvVar { name: "GONOPROXY", value: "none" },
    ],
  }

  ran = exec.run(command, start) catch e { fail Problem { message: "{e}" } }
  output = ran.output_if_ok()
    else fail Problem { message: "go {verb} failed: {ran.error.utf8_lossy().trim()}" }

  output.utf8() else fail Problem { message: "go {verb} printed something that isn't UTF-8" }
}

pub fn find_go_mod(folder: Path) -> file_details.UpwardMatch? {
  file_details.find_upward(folder, ["go.mod"]) catch file_details.UntrustedOwner(e) {
    fail Problem { message: "{e}" }
  }
}

fn module_go_version(folder: Path) -> Text? {
  go_directive(io.read_text((try find_go_mod(folder)).path))
}

// Go takes a go.mod that has no `go` line to mean 1.16.
fn go_directive(go_mod: Str) -> Text {
  for line in go_mod.lines() {
    if line.cut_text("//").0.words().list() is ["go", version] { return version }
  }

  "1.16"
}

expect go_directive("module a\n\n// go 1.9\ngo 1.22.1// new\ntoolchain go1.24.0\n") == "1.22.1"
expect go_directive("module a\n") == "1.16"
