import system { FakeDisk }

with Fs, Disk, FileInfo, FileControl = FakeDisk.new()

fn put(name: Str, source: [u8]) {
  top: Path = "air"
  io.make_folders(top.inside(name.cut_last('/').0) else panic("it's in a folder"))
  io.save(top.inside(name) else panic("it's in the module"), source)
}

// Makes a module in which ops has no importers yet.
fn start() {
  put("ops/ops.go", "package ops")
  io.save("air/go.mod", "module air\n")
}

fn importing(path: Str) -> Text { "package p\n\nimport _ \"{path}\"\n" }

fn read_for(subfolder: Str) -> Module {
  read_module(UpwardMatch { folder: "air", path: "air/go.mod", subfolder })
}

fn importers_files(subfolder: Str = "ops") -> List<Text> {
  read_for(subfolder).neighbors
    .filter(neighbor => neighbor.is_importer)
    .flat_map(neighbor => neighbor.files.map(file => file.name))
}

test "a package is an importer directly, through others, or only in its tests or another build" {
  start()
  put("board/board.go", importing("air/ops"))
  put("board/board_test.go", "package p")
  put("cmd/main.go", importing("air/ops/view"))
  put("desk/desk.go", "package p")
  put("desk/desk_test.go", importing("air/board"))
  put("ops/view/view.go", importing("air/board"))
  put("radar/radar_plan9.go", importing("air/ops"))
  expect importers_files() == [
    "../board/board.go",
    "../board/board_test.go",
    "../cmd/main.go",
    "../desk/desk.go",
    "../desk/desk_test.go",
    "view/view.go",
    "../radar/radar_plan9.go",
  ]
}

test "a package isn't an importer because of another's tests or generator" {
  start()
  (name, source) = each(
    ("desk_test.go", `package p; import _ "air/ops"`),
    ("gen.go", `package main; import _ "air/ops"`),
  )
  put("desk/{name}", source)
  put("crew/crew.go", importing("air/desk"))
  expect importers_files() == ["../desk/{name}"]
}

test "the folders that Go skips aren't read" {
  start()
  put("tools/go.mod", "module air/tools")
  put("crew/crew.go", importing("air/tools/sim"))
  for folder in ["tools", "tools/sim", "vendor/a", "a/testdata", "a/testdata/b", ".a", "a/_b"] {
    put("{folder}/sim.go", importing("air/ops"))
  }

  put("a/_sim.go", importing("air/ops"))
  expect importers_files() == []
}

test "a skipped folder is read, without its tests, if the module imports it" {
  start()
  put("desk/desk_test.go", importing("air/desk/testdata/sim"))
  put("desk/testdata/sim/sim.go", importing("air/ops"))
  put("desk/testdata/sim/sim_test.go", "package p")
  expect importers_files() == ["../desk/desk_test.go", "../desk/testdata/sim/sim.go"]
}

test "the package may be at the top of the module, or in a skipped folder" {
  start()
  put("board/board.go", importing("air"))
  put("desk/desk.go", importing("air/_old"))
  put("_old/old.go", "package old")
  expect importers_files("") == ["board/board.go"]
  expect importers_files("_old") == ["../desk/desk.go"]
}

test "other packages may be broken, but an importer is read as strictly as FOLDER" {
  start()
  put("junk/words.go", "nonsense")
  put("junk/bytes.go", [0xff])
  put("junk/imports.go", `package p; import ("air/../..", "air/"; "air/none"`)
  file_details.make_symlink("nowhere", "air/junk/dangling.go")
  file_details.make_symlink("loop.go", "air/junk/loop.go")
  expect importers_files() == []

  put("junk/more.go", importing("air/ops") + "func (")
  expect read_for("ops") fails io.Error { .. }
}

test "an importer isn't overlooked because its file is a link, or can't be read" {
  start()
  put("board/board.go", "package p")
  io.save("outside.txt", importing("air/ops"))
  file_details.make_symlink("../../outside.txt", "air/board/linked.go")
  expect read_for("ops") fails io.Error { reason: :denied, .. }

  io.remove("air/board/linked.go")
  expect importers_files() == []
  Fs.denied = ["air/board/board.go"]
  expect read_for("ops") fails io.Error { reason: :denied, .. }
}

test "go.mod has to name a module, and the package mustn't be vendored" {
  start()
  io.save("air/go.mod", "go 1.22\n")
  expect read_for("ops") fails Problem { .. }
  start()
  put("vendor/crew/crew.go", "package crew")
  expect read_for("vendor/crew") fails Problem { .. }
}
