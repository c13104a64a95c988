// Small Go packages for the tests. They import nothing, so they need no `go` command.
import ./golang { File, Module, Neighbor, Package, Surroundings }
import ./naming { Chosen }
import ./plan { Choices }

pub const disruptions = `
  type disruption interface{ isDisruption() }
  type delay struct{ minutes int }
  type diversion struct{ to string }

  func (delay) isDisruption()     {}
  func (diversion) isDisruption() {}
  `

pub fn file(name: Str, code: Str) -> File { File { name, source: "package ops\n\n{code}\n" } }

// A package that has the disruptions in kinds.go, and this code from line 3 of ops.go.
pub fn files_with(code: Str) -> List<File> { [file("kinds.go", disruptions), file("ops.go", code)] }

pub fn load(files: [File]) -> Package { Package.load(files, Surroundings {}) }

// A file that's only in the builds that meet the constraint.
pub fn file_for(constraint: Str, name: Str, code: Str) -> File {
  File { name, source: "//go:build {constraint}\n\n{file(name, code).source}" }
}

// A library's family, and a switch over it that's free to move.
pub const library = `
  type Disruption interface{ disruption() }
  type Delay struct{}
  type Diversion struct{}

  func (Delay) disruption()     {}
  func (Diversion) disruption() {}
  func Severity(d Disruption) { switch d.(type) { case Diversion: } }
  `

// The same, with no unexported method.
pub const open_library = library.replace("disruption()", "Code()")

// Loads the package air/ops with its importers. Each file is a path from the top of the module, and
// the code that follows its package clause, from line 2. A name with x_test in it is an external
// test.
pub fn load_module(code: Str, files: [(Str, Str)]) -> Package {
  var own: List<File> = [file("ops.go", code)]
  var others = Map<Text, List<File>>()
  for (path, text) in files {
    (folder, name) = path.cut('/')
    suffix = if path.contains("x_test") { "_test" } else { "" }
    source = "package {folder}{suffix}\n{text}\n"
    if folder == "ops" {
      own.push(File { name: name else path, source })
    } else {
      others.get_or_insert(folder, []).push(File { name: "../{path}", source })
    }
  }

  neighbors = others.map((folder, found) => Neighbor {
    path: "air/{folder}",
    files: found,
    is_importer: true,
  })

  Package.load(own, Surroundings { module: Module { go_mod: "", own_path: "air/ops", neighbors } })
}

// What `--name FUNCTION=METHOD` alone would choose.
pub fn choosing(function: Str, method: Str) -> Choices {
  Choices { names: [Chosen { function, method }] }
}
