// These tests run the real main, and the real Go code, on a simulated machine.
import server/scenarios { CommandResult, run_command, write_file }

fn with_package(files: [(Str, Str)], scene: fn()) {
  scenarios.run(main, autostart: false, () => {
    for (name, source) in files { write_file("ops/{name}", source) }
    scene()
  })
}

fn refusal(message: Str) -> CommandResult {
  CommandResult { exit_code: 1, stderr: "transpose: {message}\n" }
}

test "files that Go leaves out aren't checked" with scenarios {
  files = [
    ("a.go", "package ops"),
    ("_draft.go", "nonsense"),
    ("notes.txt", "nonsense"),
    ("a_plan9.go", "package ops; var n int = true"),
    ("a_test.go", "package ops_test; var n int = true"),
  ]
  with_package(files, () => {
    expect run_command("ops") == CommandResult { stdout: "package ops\n" }
  })
}

test "a package that Go wouldn't build is refused" with scenarios {
  with_package([("a_test.go", "package ops; const limit = 1")], () => {
    expect run_command("nowhere") == refusal("nowhere: no such file or folder")
    expect run_command("ops") == refusal("there are no Go files to build")
    write_file("ops/a.go", "package ops; func")
    expect run_command("ops") == refusal("a.go:1:18: expected 'IDENT', found 'EOF'")
    write_file("ops/a.go", "package ops; var n = limit")
    expect run_command("ops") == refusal("a.go:1:22: undefined: limit")
    write_file("ops/b.go", "package other")
    expect run_command("ops") == refusal("b.go is in package other, not ops")
  })
}
