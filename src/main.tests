// These tests run the real main, and the real Go code, on a simulated machine.
import exec
import server/scenarios { CommandResult, read_file, run_command, write_file }

fn with_package(files: [(Str, Str)], scene: fn()) {
  scenarios.run(main, autostart: false, () => {
    for (name, source) in files { write_file("ops/{name}", source) }
    scene()
  })
}

fn refusal(message: Str) -> CommandResult {
  CommandResult { exit_code: 1, stderr: "transpose: {message}\n" }
}

test "files that Go leaves out aren't checked" with scenarios {
  files = [
    ("a.go", "package ops"),
    ("_draft.go", "nonsense"),
    ("notes.txt", "nonsense"),
    ("a_plan9.go", "package ops; var n int = true"),
    ("a_test.go", "package ops_test; var n int = true"),
  ]
  with_package(files, () => {
    expect run_command("ops") == CommandResult { stdout: "There are no type switches.\n" }
  })
}

test "a package that Go wouldn't build is refused" with scenarios {
  with_package([("a_test.go", "package ops; const limit = 1")], () => {
    expect run_command("nowhere") == refusal("nowhere: no such file or folder")
    expect run_command("ops") == refusal("there are no Go files to build")
    write_file("ops/a.go", "package ops; func")
    expect run_command("ops") == refusal("a.go:1:18: expected 'IDENT', found 'EOF'")
    write_file("ops/a.go", "package ops; var n = limit")
    expect run_command("ops") == refusal("a.go:1:22: undefined: limit")
    write_file("ops/b.go", "package other")
    expect run_command("ops") == refusal("b.go is in package other, not ops")
  })
}

test "the package is checked as the version of Go that its module names" with scenarios {
  with_package([("a.go", "package ops; var x any")], () => {
    write_file("go.mod", "module airline\ngo 1.17\n")
    expect run_command("ops") == refusal("a.go:1:20: predeclared any requires go1.18 or later")
  })
}

test "imports that can't be checked are reported" with scenarios {
  with_package([("a.go", `package ops; import _ "crew"`)], () => {
    Exec.register("go", exec.Script { code: 1, steps: [:stderr("package crew is not in std\n")] })
    expect run_command("ops") == refusal("go list failed: package crew is not in std")
    write_file("ops/a.go", `package ops; import "C"`)
    expect run_command("ops") == refusal("a.go uses cgo, which go/types can't check")
  })
}

const exported = `
  package ops

  type Disruption interface{ isDisruption() }
  type Delay struct{}

  func (Delay) isDisruption() {}
  func Late(d Disruption) bool { switch d.(type) { case Delay: return true; default: return false } }
  func Log(d Disruption) { switch d.(type) { case Delay: println("late") } }
  func Kind(x any) { switch x.(type) { case int: } }
  `

test "the grid comes with a verdict on each switch" with scenarios {
  with_package([("ops.go", exported)], () => {
    expect run_command("ops --trust-importers --only Log").stdout.trim_end() == `
      Disruption (ops.go:3): 1 type, 2 switches

                         Delay   nil
        Late (ops.go:7)  case 1  default
        Log (ops.go:8)   case 1  -

        Late (ops.go:7) stays: --only doesn't name it
        Log (ops.go:8) moves to the method log

      Other switches

        Kind (ops.go:9) stays: any isn't a plain interface of this package, so outside types could reach the switch (ops.go:9)
      `
    expect run_command("ops").stdout.contains(
      "All of them stay: Disruption is visible to other packages, so outside types could embed it"
    )
    expect run_command("ops --only Lgo") == refusal("--only names Lgo, which has no type switch")
  })
}

test "--diff shows the changes, and makes none" with scenarios {
  with_package([("ops.go", exported), ("other.go", "package   ops")], () => {
    shown = run_command("ops --trust-importers --diff").stdout
    expect shown.contains("\n--- ops.go\n+++ ops.go\n@@") and not shown.contains("other.go")
    expect shown.contains("\n+func (Delay) late() bool \{\n+\treturn true\n+}\n")
    expect read_file("ops/ops.go") == exported
  })
}
