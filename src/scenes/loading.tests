// Which files the command reads, and which packages it refuses.
import server/scenarios { CommandResult, run_command, write_file }
import /src/main { Files, make_go_list_fail, refusal, with_files }

with scenarios

test "files that Go leaves out aren't checked" {
  files: Files = [
    ("ops/a.go", "package ops"),
    ("ops/_draft.go", "nonsense"),
    ("ops/notes.txt", "nonsense"),
    ("ops/a_plan9.go", "package ops; var n int = true"),
    ("ops/a_test.go", "package ops_test; var n int = true"),
  ]
  with_files(files, () => {
    expect run_command("ops") == CommandResult { stdout: "There are no type switches.\n" }
  })
}

test "a package that Go wouldn't build is refused" {
  with_files([("ops/a_test.go", "package ops; const limit = 1")], () => {
    expect run_command("nowhere") == refusal("nowhere/: no such file or folder")
    expect run_command("ops") == refusal("there are no Go files to build")
    write_file("ops/a.go", "package ops; func")
    expect run_command("ops") == refusal("a.go:1:18: expected 'IDENT', found 'EOF'")
    write_file("ops/a.go", "package ops; var n = limit")
    expect run_command("ops") == refusal("a.go:1:22: undefined: limit")
    write_file("ops/b.go", "package other")
    expect run_command("ops") == refusal("b.go is in package other, not ops")
  })
}

test "the package is checked as the version of Go that its module names" {
  with_files([("ops/a.go", "package ops; var x any")], () => {
    write_file("go.mod", "module airline\ngo 1.17\n")
    expect run_command("ops") == refusal("a.go:1:20: predeclared any requires go1.18 or later")
  })
}

test "imports that can't be checked are reported" {
  with_files([("ops/a.go", `package ops; import _ "crew"`)], () => {
    make_go_list_fail()
    expect run_command("ops") == refusal("go list failed: package crew is not in std")
    write_file("ops/a.go", `package ops; import "C"`)
    expect run_command("ops") == refusal("a.go uses cgo, which go/types can't check")
  })
}
