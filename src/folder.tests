import system { FakeDisk }
import unix { FakeProcess }
import ./fixtures
import ./plan
import ./go_files

with Fs, Disk, FileInfo, FileControl = FakeDisk.new(), Process = FakeProcess {}

test "nothing is written if any file has changed since the package was checked" {
  io.make_folders("ops")
  for file in fixtures.files_with(`func f(d disruption) { switch d.(type) { case delay: } }`) {
    io.save("ops/{file.name}", file.source)
  }

  sources = read_sources("ops", whole_module: false)
  package = fixtures.load(sources.files)
  checked = trial.settle(package, package.survey(), plan.Choices {}).checked

  name = each("ops.go", "new.go")
  io.save("ops/{name}", "package ops; type strike struct\{ delay }")
  edited = go_files.read_files("ops")
  expect save("ops", sources, checked) fails Trouble.changed("the package")
  expect go_files.read_files("ops") == edited and not io.exists("ops/{journal_name}")
}

fn put(name: Str, source: Str) {
  top: Path = "."
  io.save(top.inside(name) else panic("it's a plain name"), source)
}

// Checks a move in a module where desk imports ops, and crew doesn't.
fn checked_module() -> (Sources, Checked) {
  for name in ["ops", "desk", "crew"] { io.make_folders("./{name}") }
  for file in fixtures.files_with(`func f(d disruption) { switch d.(type) { case delay: } }`) {
    put("ops/{file.name}", file.source)
  }

  put("go.mod", "module air")
  put("desk/desk.go", `package desk; import _ "air/ops"`)
  put("crew/crew.go", "package crew")
  sources = read_sources("ops", whole_module: true)
  package = golang.Package.load(sources.files, golang.Surroundings { module: sources.module })
  (sources, trial.settle(package, package.survey(), plan.Choices {}).checked)
}

test "nothing is written if the module has changed since its importers were checked" {
  (sources, checked) = checked_module()
  (name, source) = each(
    ("desk/desk.go", `package desk; import _ "air/ops" // edited`),
    ("desk/desk_test.go", "package desk"),
    ("crew/crew.go", `package crew; import _ "air/desk"`),
    ("desk/go.mod", "module desk"),
    ("go.mod", "module air\ngo 1.21"),
  )
  put(name, source)
  expect save("ops", sources, checked) fails Trouble.changed("the module")
  expect go_files.read_files("ops") == sources.on_disk and not io.exists("ops/{journal_name}")
}

test "an edit to an unrelated package doesn't stop a rewrite" {
  (sources, checked) = checked_module()
  put("crew/crew.go", "package crew; var n int = true")
  save("ops", sources, checked)
  expect go_files.read_files("ops") == checked.files and checked.files != sources.on_disk
}
