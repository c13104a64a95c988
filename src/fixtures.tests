// Small Go packages for the tests. They import nothing, so they need no `go` command.
import ./golang { File, Package, Surroundings }

pub const disruptions = `
  type disruption interface{ isDisruption() }
  type delay struct{ minutes int }
  type diversion struct{ to string }

  func (delay) isDisruption()     {}
  func (diversion) isDisruption() {}
  `

pub fn file(name: Str, code: Str) -> File { File { name, source: "package ops\n\n{code}\n" } }

// A package that has the disruptions in kinds.go, and this code from line 3 of ops.go.
pub fn files_with(code: Str) -> List<File> { [file("kinds.go", disruptions), file("ops.go", code)] }

pub fn load(files: [File]) -> Package { Package.load(files, Surroundings {}) }

// A file that's only in the builds that meet the constraint.
pub fn file_for(constraint: Str, name: Str, code: Str) -> File {
  File { name, source: "//go:build {constraint}\n\n{file(name, code).source}" }
}
