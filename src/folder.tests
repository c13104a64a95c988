import system { FakeDisk }
import ./fixtures
import ./plan
import ./go_files

with Fs, Disk, FileInfo, FileControl = FakeDisk.new()

test "nothing is written if any file has changed since the package was checked" {
  io.make_folders("ops")
  for file in fixtures.files_with(`func f(d disruption) { switch d.(type) { case delay: } }`) {
    io.save("ops/{file.name}", file.source)
  }

  sources = read_sources("ops")
  package = fixtures.load(sources.files)
  checked = trial.settle(package, package.survey(), plan.Choices {}).checked

  name = each("ops.go", "new.go")
  io.save("ops/{name}", "package ops; type strike struct\{ delay }")
  edited = go_files.read_files("ops")
  expect save("ops", sources, checked) fails Trouble.changed("the package")
  expect go_files.read_files("ops") == edited and not io.exists("ops/{journal_name}")
}
