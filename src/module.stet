// Reads the rest of the module that holds a package, for --whole-module.
import file_details { UpwardMatch }
import io
import ./go_files
import ./golang { File, Go, Module, Neighbor }
import ./importers { Listing }
import ./toolchain { Problem }

// A module's top folder, and the path that those of its packages begin with.
data Tree { top: Path, path: Text }

// Go follows a link to a folder when it's imported, wherever that leads.
fn Tree.folder(self, below: Str) -> Path { (@top.inside(below) else @top).any_links() }

fn Tree.import_path(self, below: Str) -> Text {
  if below.is_empty() { @path } else { "{@path}/{below}" }
}

fn Tree.has_own_module(self, below: Str) -> Bool {
  io.stat("{@folder(below)}/go.mod") is some(stat) and stat.kind is not :folder
}

fn is_skipped(below: Str) -> Bool {
  name = below.split('/').last() else below
  go_files.is_ignored(name) or name is "vendor" | "testdata"
}

// The folders that `go build ./...` looks in.
fn Tree.usual_folders(self) -> Set<Text> {
  var folders = Set<Text>()
  folders.add("")
  _ = io.walk(@top, below => {
    is_entered = not is_skipped(below) and not @has_own_module(below)
    if is_entered { folders.add(below) }
    is_entered
  })

  folders
}

// The folder that an import names, if that's in this module.
fn Tree.imported_folder(self, path: Str) -> Text? {
  below = try path.strip_prefix("{@path}/")
  if @top.inside(below) is none or io.stat(@folder(below))?.kind != :folder { return none }

  names = below.split('/').list()
  for depth in 1..=names.size {
    if @has_own_module(names[..depth].join("/")) { return none }
  }

  below
}

fn without_tests(files: [File]) -> List<File> {
  files.filter(file => not file.name.ends_with("_test.go"))
}

// Lists the packages in these folders, and the module's others that they import. Go builds those
// even in a folder that it otherwise skips, but doesn't run their tests.
fn Tree.list_packages(self, usual: Set<Text>) -> List<Listing> {
  var packages = List<Listing>(), pending = usual.keys()
  var seen = Set.of(pending.map(below => @import_path(below)))
  while pending.pop() is some(below) {
    files = go_files.skim_files(@folder(below))
    dependencies = Go.dependencies(if usual.has(below) { files } else { without_tests(files) })
    for path in dependencies.passed_on + dependencies.private {
      if not seen.has(path) and @imported_folder(path) is some(other) { pending.push(other) }
      seen.add(path)
    }

    packages.push(Listing { path: @import_path(below), below, dependencies })
  }

  packages.sorted_by(package => package.below[..])
}

// The way from one of the module's folders to another, to go before a file's name.
fn way(from: Str, to: Str) -> Text {
  up = from.split('/').filter(name => not name.is_empty())
  down = to.split('/').filter(name => not name.is_empty())
  var common = 0
  while common < up.size and down.get(common) == up[common] { common += 1 }
  "../".repeat(up.size - common) + down[common..].map(name => "{name}/").join("")
}

expect way("ops", "board") == "../board/"
expect way("", "cmd/desk") == "cmd/desk/"
expect way("internal/ops", "") == "../../"
expect way("a/ops", "a/ops2/ops") == "../ops2/ops/"

// The `module` line may be quoted, or be in parentheses on a line of its own.
fn module_directive(go_mod: Str) -> Text? {
  var is_open = false
  for line in go_mod.lines() {
    match line.cut_text("//").0.words().list() {
      ["module", "("] | ["module("] => is_open = true
      ["module", path] => return unquoted(path)
      [path] if is_open => return unquoted(path)
      else => {}
    }
  }

  none
}

fn unquoted(path: Str) -> Text { path.replace("\"", "").replace("`", "") }

expect module_directive("// module old\nmodule air.example/v2 // new\ngo 1.22\n")
  == "air.example/v2"

expect module_directive("go 1.22\nmodule (\n\t\"air\"\n)\n") == "air"
expect module_directive("go 1.22\n") is none

fn read_module(found: UpwardMatch) -> Module {
  go_mod = io.read_text(found.path)
  tree = Tree {
    top: found.folder,
    path: module_directive(go_mod) else fail Problem { message: "{found.path} has no module line" },
  }

  if found.subfolder.starts_with("vendor/") {
    fail Problem { message: "{found.subfolder} is vendored, so it isn't in the module {tree.path}" }
  }

  var usual = tree.usual_folders()
  usual.add(found.subfolder)
  packages = tree.list_packages(usual)
  own_path = tree.import_path(found.subfolder)
  importing = importers.importers_of(own_path, packages)
  involved = importers.with_dependents(importing, packages)

  var neighbors = List<Neighbor>()
  for package in packages {
    if package.path == own_path or not involved.has(package.path) { continue }

    // An importer is held to the same rules as FOLDER.
    is_importer = importing.has(package.path)
    place = tree.folder(package.below)
    var files = if is_importer { go_files.read_files(place) } else { go_files.skim_files(place) }
    if not is_importer or not usual.has(package.below) { files = without_tests(files) }
    for edit file in files { file.name = way(found.subfolder, package.below) + file.name }
    neighbors.push(Neighbor { path: package.path, files, is_importer })
  }

  Module { go_mod, own_path, neighbors }
}

pub fn read_around(folder: Path) -> Module {
  found = toolchain.find_go_mod(folder)
    else fail Problem { message: "{folder} is in no module: there's no go.mod in it or above it" }
  read_module(found)
}
