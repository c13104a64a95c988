// Finds what a package needs from outside its folder, by asking the user's own `go` command.
import exec
import file_details
import io
import system
import ./golang { Export, File, Go, Module, Needs, Surroundings }

pub data Problem { message: Text }

pub fn surroundings(folder: Path, files: [File], module: Module?) -> Surroundings {
  claim if succeeds { result.module == module }

  imports = Go.imports(files)
  var found = exports(folder, imports)
  if module is some(whole) {
    found += importers_exports(folder, Go.importers_needs(files, whole), known: imports)
  }

  Surroundings { exports: found, go_version: module_go_version(folder), module }
}

fn importers_exports(folder: Path, needs: [Needs], known: [Text]) -> List<Export> {
  imports = Set.of(needs.flat_map(need => need.imports)).difference(Set.of(known))
  exports(folder, imports.keys()) catch Problem(problem) {
    // Go's message doesn't say whose import it was.
    for need in needs.filter(need => not need.imports.is_empty()) {
      _ = list_archives(folder, need.imports) catch Problem(own) {
        fail Problem { message: "the importer {need.importer} can't be checked: {own.message}" }
      }
    }

    fail problem
  }
}

fn exports(folder: Path, imports: [Text]) -> List<Export> {
  if imports.is_empty() { return [] }

  var found = List<Export>()
  for line in list_archives(folder, imports).lines() {
    (path, some(archive)) = line.cut(':') else fail Problem { message: "go list printed {line}" }

    // The archives are in Go's build cache, wherever the user keeps that.
    found.push(Export { path, archive: io.read(system.any_path(archive)) })
  }

  found
}

// Has Go compile the imports, and returns a line of the form PATH:ARCHIVE for each.
fn list_archives(folder: Path, imports: [Text]) -> Text {
  // With -mod=mod, Go would edit go.mod. We can't always override it, or Go would ignore vendor/.
  may_edit = run_go(folder, "env", "go env GOFLAGS").contains("-mod=mod")
  command: Command = if may_edit {
    "go list -export -mod=readonly -f=\{\{.ImportPath}}:\{\{.Export}} -- {exec.any_argument(imports)}"
  } else {
    "go list -export -f=\{\{.ImportPath}}:\{\{.Export}} -- {exec.any_argument(imports)}"
  }

  run_go(folder, "list", command)
}

fn run_go(folder: Path, verb: Str, command: Command) -> Text {
  // GOPROXY alone wouldn't stop the download of a private module.
  start = exec.Start {
    folder,
    settings: [
      exec.EnvVar { name: "GOPROXY", value: "off" },
      exec.EnvVar { name: "GONOPROXY", value: "none" },
    ],
  }

  ran = exec.run(command, start) catch e { fail Problem { message: "{e}" } }
  output = ran.output_if_ok()
    else fail Problem { message: "go {verb} failed: {ran.error.utf8_lossy().trim()}" }

  output.utf8() else fail Problem { message: "go {verb} printed something that isn't UTF-8" }
}

pub fn find_go_mod(folder: Path) -> file_details.UpwardMatch? {
  file_details.find_upward(folder, ["go.mod"]) catch file_details.UntrustedOwner(e) {
    fail Problem { message: "{e}" }
  }
}

fn module_go_version(folder: Path) -> Text? {
  go_directive(io.read_text((try find_go_mod(folder)).path))
}

// Go takes a go.mod that has no `go` line to mean 1.16.
fn go_directive(go_mod: Str) -> Text {
  for line in go_mod.lines() {
    if line.cut_text("//").0.words().list() is ["go", version] { return version }
  }

  "1.16"
}

expect go_directive("module a\n\n// go 1.9\ngo 1.22.1// new\ntoolchain go1.24.0\n") == "1.22.1"
expect go_directive("module a\n") == "1.16"
