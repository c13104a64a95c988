// These tests run the real main, and the real Go code, on a simulated machine.
import exec
import json
import server/scenarios {
  CommandResult, check_concurrent, read_file, run_command, start_command, write_file,
}
import ./edits { Edit }
import ./fixtures
import ./golang { File }

with scenarios

// Each file has a path and a text. A later one replaces an earlier one at the same path.
type Files = List<(Text, Text)>

fn with_files(files: Files, scene: fn()) {
  scenarios.run(main, autostart: false, () => {
    write_files(files)
    scene()
  })
}

fn write_files(files: Files) {
  for (path, text) in files { write_file(path, text) }
}

fn in_folder(folder: Str, files: [File]) -> Files {
  files.map(file => ("{folder}/{file.name}", file.source))
}

const go_mod: Files = [("go.mod", "module air\n\ngo 1.22\n")]

fn make_go_list_fail() {
  failure = exec.Script { code: 1, steps: [:stderr("package crew is not in std\n")] }
  Exec.register("go", failure, ["list"])
  Exec.register("go", exec.Script {}, ["env"])
}

fn refusal(message: Str) -> CommandResult {
  CommandResult { exit_code: 1, stderr: "transpose: {message}\n" }
}

test "files that Go leaves out aren't checked" {
  files: Files = [
    ("ops/a.go", "package ops"),
    ("ops/_draft.go", "nonsense"),
    ("ops/notes.txt", "nonsense"),
    ("ops/a_plan9.go", "package ops; var n int = true"),
    ("ops/a_test.go", "package ops_test; var n int = true"),
  ]
  with_files(files, () => {
    expect run_command("ops") == CommandResult { stdout: "There are no type switches.\n" }
  })
}

test "a package that Go wouldn't build is refused" {
  with_files([("ops/a_test.go", "package ops; const limit = 1")], () => {
    expect run_command("nowhere") == refusal("nowhere/: no such file or folder")
    expect run_command("ops") == refusal("there are no Go files to build")
    write_file("ops/a.go", "package ops; func")
    expect run_command("ops") == refusal("a.go:1:18: expected 'IDENT', found 'EOF'")
    write_file("ops/a.go", "package ops; var n = limit")
    expect run_command("ops") == refusal("a.go:1:22: undefined: limit")
    write_file("ops/b.go", "package other")
    expect run_command("ops") == refusal("b.go is in package other, not ops")
  })
}

test "the package is checked as the version of Go that its module names" {
  with_files([("ops/a.go", "package ops; var x any")], () => {
    write_file("go.mod", "module airline\ngo 1.17\n")
    expect run_command("ops") == refusal("a.go:1:20: predeclared any requires go1.18 or later")
  })
}

test "imports that can't be checked are reported" {
  with_files([("ops/a.go", `package ops; import _ "crew"`)], () => {
    make_go_list_fail()
    expect run_command("ops") == refusal("go list failed: package crew is not in std")
    write_file("ops/a.go", `package ops; import "C"`)
    expect run_command("ops") == refusal("a.go uses cgo, which go/types can't check")
  })
}

const exported = `
  package ops

  type Disruption interface{ isDisruption() }
  type Delay struct{}

  func (Delay) isDisruption() {}
  func Late(d Disruption) bool { switch d.(type) { case Delay: return true; default: return false } }
  func Log(d Disruption) { switch d.(type) { case Delay: println("late") } }
  func Kind(x any) { switch x.(type) { case int: } }
  `

test "the grid comes with a verdict on each switch" {
  with_files([("ops/ops.go", exported)], () => {
    expect run_command("ops --trust-importers --only Log").stdout.trim_end() == `
      Disruption (ops.go:3): 1 type, 2 switches

                         Delay   nil
        Late (ops.go:7)  case 1  default
        Log (ops.go:8)   case 1  -

        Late (ops.go:7) stays: --only doesn't name it
        Log (ops.go:8) moves to the method log

      Other switches

        Kind (ops.go:9) stays: any isn't a plain interface of this package, so outside types could reach the switch (ops.go:9)

      Nothing was written. --write would rewrite ops.go.
      `
    expect run_command("ops").stdout.contains(
      "All of them stay: Disruption is visible to other packages, so outside types could embed it"
    )
    expect run_command("ops --only Lgo") == refusal("--only names Lgo, which has no type switch")
  })
}

test "--diff shows the changes, and makes none" {
  with_files([("ops/ops.go", exported), ("ops/other.go", "package   ops")], () => {
    shown = run_command("ops --trust-importers --diff").stdout
    expect shown.contains("\n--- ops.go\n+++ ops.go\n@@") and not shown.contains("other.go")
    expect shown.contains("\n+func (Delay) late() bool \{\n+\treturn true\n+}\n")
    expect read_file("ops/ops.go") == exported
  })
}

// A package with its types in kinds.go, and two switches in ops.go.
const two_files = fixtures.files_with(`
  func late(d disruption) { switch d.(type) { case delay: println("late") } }
  func away(d disruption) { switch d.(type) { case diversion: println("away") } }
  `)

const two_switches = in_folder("ops", two_files)

fn sources(folder: Str = "ops") -> (Text?, Text?) {
  (read_file("{folder}/kinds.go"), read_file("{folder}/ops.go"))
}

test "--write shows the grid, and then makes the moves" {
  with_files(two_switches, () => {
    first = run_command("ops --write")
    expect first.stdout.starts_with("disruption (kinds.go:3): 2 types, 2 switches\n")
    expect first.stdout.ends_with("\nRewrote kinds.go, ops.go.\n") and first.exit_code == 0
    expect read_file("ops/.transpose-journal") is none
    expect run_command("ops --write") == CommandResult { stdout: "There are no type switches.\n" }
  })
}

test "nothing is written if the grid can't be shown" {
  with_files(two_switches, () => {
    before = sources()
    process = start_command("ops --write")
    process.close_output()
    expect process.wait_for_exit(1m) == 1 and sources() == before
  })
}

test "a rewrite that was cut short is finished, unless that would lose an edit" {
  with_files(two_switches, () => {
    after = whole_rewrite()
    journal = cut_short(two_files, "", replaced: "kinds.go")
    write_file("ops/ops.go", "package ops // edited")
    expect run_command("ops --write")
      == refusal(folder.Trouble.edited_since_crash("ops.go").message())
    expect read_file("ops/ops.go") == "package ops // edited"

    write_file("ops/ops.go", two_files[1].source)
    expect run_command("ops").stdout.starts_with("An earlier rewrite was cut short")
    expect run_command("ops --write").stdout.ends_with("Rewrote ops.go.\n") and sources() == after

    // A journal isn't taken on trust, and one whose edits have all been undone is ignored.
    write_file("ops/ops.go", two_files[1].source)
    broken = [Edit { ..journal[0], before: "package ops; var n = m" }, journal[1]]
    write_file("ops/.transpose-journal", json.encode(broken))
    refused = run_command("ops --write")
    expect refused.exit_code == 1 and refused.stderr == "transpose: kinds.go:1:22: undefined: m\n"
    expect sources() == (after.0, two_files[1].source)
    write_file("ops/kinds.go", two_files[0].source)
    expect run_command("ops --write").exit_code == 0 and sources() == after

    write_file("ops/.transpose-journal", "[")
    expect run_command("ops") == refusal(folder.Trouble.damaged_journal.message())
  })
}

// Leaves ops as a run would that was killed when it had replaced just one of these files. Returns
// the journal.
fn cut_short(old_files: [File], options: Str, replaced: Str) -> List<Edit> {
  expect run_command("ops --write{options}").exit_code == 0
  journal = old_files.map(file => Edit {
    name: file.name,
    before: file.source,
    after: read_file("ops/{file.name}") else panic("it was just written"),
  })

  write_file("ops/.transpose-journal", json.encode(journal))
  write_files(in_folder("ops", old_files.filter(file => file.name != replaced)))
  journal
}

// What the two files hold after a run that nothing disturbs.
fn whole_rewrite() -> (Text?, Text?) {
  write_files(in_folder("model", two_files))
  expect run_command("model --write").exit_code == 0
  sources("model")
}

test "a type that's added after a rewrite was cut short keeps its own case" {
  with_files(two_switches, () => {
    _ = cut_short(two_files, "", replaced: "kinds.go")
    write_file("ops/storm.go", "package ops\n\ntype storm struct\{ delay }\n")
    expect run_command("ops --write").exit_code == 0
    expect read_file("ops/storm.go") is some(storm) and storm.contains("func (storm) late() \{}")
  })
}

test "a run reports and writes the same as if the one that was cut short had never begun" {
  set_time_limit(120s)
  first = each("", " --only late")
  second = each("", " --only away")
  replaced = each("kinds.go", "ops.go")
  added =
    fixtures.file("new.go", each("", `type storm struct{ delay }`, `var d disruption = &delay{}`))
  with_files(two_switches, () => {
    _ = cut_short(two_files, first, replaced)
    write_file("ops/new.go", added.source)
    files = two_files + [added]
    write_files(in_folder("model", files))

    expected = run_command("model --write{second}").stdout.cut_text("\nRewrote").0
    actual = run_command("ops --write{second}")
    expect actual.exit_code == 0 and actual.stdout.contains(expected)
    for file in files {
      expect read_file("ops/{file.name}") == read_file("model/{file.name}")
    }

    expect read_file("ops/.transpose-journal") is none
  })
}

// No disk replaces two files at once, so a kill can leave one old and one new until the next run.
test "whatever fails, no file is torn, and running it again gives the whole rewrite" {
  set_time_limit(120s)
  with_files(two_switches, () => {
    before = sources()
    after = whole_rewrite()

    first = simulate(() => run_command("ops --write"))
    left = sources()
    expect (left.0 == before.0 or left.0 == after.0) and (left.1 == before.1 or left.1 == after.1)
    if first.exit_code == 0 { expect left == after }

    expect run_command("ops --write").exit_code == 0
    expect sources() == after and read_file("ops/.transpose-journal") is none
  })
}

test "whatever fails in a second run with other options, a third gives the whole rewrite" {
  set_time_limit(120s)
  with_files(two_switches, () => {
    after = whole_rewrite()
    _ = cut_short(two_files, " --only late", replaced: "kinds.go")
    _ = simulate(() => run_command("ops --write"))
    expect run_command("ops --write").exit_code == 0
    expect sources() == after
  })
}

table Concurrent | arguments: Str {
  look           | "ops"
  move_late      | "ops --write --only late"
  move_all       | "ops --write"
  move_in_module | "ops --write --whole-module"
}

test "two runs at once act as if one ran after the other" (first: Concurrent, second: Concurrent) {
  set_time_limit(120s)
  with_files(imported, () => check_concurrent(first.arguments, second.arguments))
}

test "a case that can never run isn't dropped in silence" {
  code = `func f(d disruption) { switch d.(type) { default: case any: case delay: case nil: } }`
  with_files(in_folder("ops", fixtures.files_with(code)), () => {
    expect run_command("ops").stdout.contains(
      "method f; the default can never run, and is dropped; case 2 can never run, and is dropped\n"
    )
  })
}

// The same package, in a module where desk imports it.
const imported = go_mod + two_switches + [("desk/desk.go", `package desk; import _ "air/ops"`)]

test "--whole-module needs a module" {
  with_files(two_switches, () => {
    expect run_command("ops --whole-module --write")
      == refusal("ops is in no module: there's no go.mod in it or above it")
  })
}

test "an importer that's refused is named, and nothing is printed or written" {
  (code, why) = each(
    (`var n = m`, "../desk/more.go:1:23: undefined: m"),
    (`import _ "crew"`, "go list failed: package crew is not in std"),
  )
  with_files(imported, () => {
    make_go_list_fail()
    if each(false, true) { _ = cut_short(two_files, "", replaced: "kinds.go") }
    before = sources()
    write_file("desk/more.go", "package desk; {code}")
    expect run_command("ops --whole-module --write")
      == refusal("the importer air/desk can't be checked: {why}")
    expect sources() == before and run_command("ops").exit_code == 0
  })
}

test "a rewrite that was cut short can be finished with --whole-module" {
  with_files(imported, () => {
    after = whole_rewrite()
    _ = cut_short(two_files, each("", " --whole-module"), replaced: each("kinds.go", "ops.go"))
    finished = run_command("ops --whole-module --write")
    expect finished.exit_code == 0
      and finished.stdout.starts_with("An earlier rewrite was cut short")
    expect sources() == after
    expect read_file("ops/.transpose-journal") is none
  })
}

test "a family that's visible or open needs --whole-module, and no promise" {
  (code, reason) = each(
    (fixtures.library, "is visible to other packages, so outside types could embed it"),
    (fixtures.open_library, "has no unexported method, so outside types could implement it"),
  )
  source = fixtures.file("ops.go", code).source
  with_files([("ops/ops.go", source)], () => {
    write_file("go.mod", "module air\n")
    expect run_command("ops --write").stdout
      .ends_with(" stays: Disruption {reason} (ops.go:3); pass --whole-module to check\n")
    expect run_command("ops --whole-module --diff").stdout.contains("+func (Delay) severity()")
    expect read_file("ops/ops.go") == source
    expect run_command("ops --whole-module --write").stdout.ends_with("\nRewrote ops.go.\n")
  })
}

test "each of an importer's switches stays, and one with a generic case has no row" {
  importer = `
    package desk

    import "air/ops"

    func a(d ops.Disruption) { switch d.(type) {} }
    func b(d ops.Disruption) { switch d.(type) {} }
    func c[T any](d ops.Disruption) { switch d.(type) { case interface{ Get() T }: } }
    `
  own = fixtures.file("ops.go", fixtures.library.cut_text("func Severity").0)
  with_files(go_mod + [("ops/ops.go", own.source), ("desk/desk.go", importer)], () => {
    expect run_command("ops --whole-module{each("", " --only desk.a")}").stdout.trim_end() == `
      Disruption (ops.go:3): 2 types, 2 switches

                                    Delay  Diversion  nil
        desk.a (../desk/desk.go:5)  -      -          -
        desk.b (../desk/desk.go:6)  -      -          -

        desk.a (../desk/desk.go:5) stays: it's in another package
        desk.b (../desk/desk.go:6) stays: it's in another package

      Other switches

        desk.c (../desk/desk.go:7) stays: it's in another package
      `
  })
}

const air_ops = `
  package ops

  type Disruption interface{ disruption() }

  type Delay struct{ Minutes int }
  type Diversion struct{ To string }

  func (Delay) disruption()     {}
  func (Diversion) disruption() {}

  func Severity(d Disruption) int {
    switch d.(type) {
    case Delay:
      return 1
    case Diversion:
      return 2
    }
    return 0
  }
  `

const air_board = `
  package board

  import "air/ops"

  func Color(d ops.Disruption) string {
    switch d.(type) {
    case ops.Delay:
      return "amber"
    default:
      return "red"
    }
  }

  type Late = ops.Delay

  var Sample = Color(ops.Delay{Minutes: 5})
  `

const air_sim = `
  package sim

  import "air/board"

  type Strike struct{ board.Late }

  var Color = board.Color(Strike{})
  `

// A module whose package ops exports its family.
const airline = go_mod + [("ops/ops.go", air_ops)]

fn printed(arguments: Str) -> Text {
  ran = run_command(arguments)
  expect ran.exit_code == 0 and ran.stderr == "" and ran.stdout.ends_with("\n")
  ran.stdout.trim_suffix("\n")
}

test "an exported family moves, whatever is in the folders that don't count" {
  files: Files = [
    ("board/board.go", air_board),
    ("scratch/scratch.go", `package scratch; var n int = "broken"`),
    ("board/testdata/sim.go", air_sim),
    ("tools/go.mod", "module tools\n\ngo 1.22\n"),
    ("tools/sim.go", air_sim),
  ]
  with_files(airline + files, () => {
    expect printed("ops") == `
      Disruption (ops.go:3): 2 types, 1 switch

                              Delay   Diversion  nil
        Severity (ops.go:12)  case 1  case 2     -

        Severity (ops.go:12) stays: Disruption is visible to other packages, so outside types could embed it (ops.go:3); pass --whole-module to check
      `
    expect printed("ops --whole-module --write") == `
      Disruption (ops.go:3): 2 types, 2 switches

                                           Delay   Diversion  nil
        Severity (ops.go:12)               case 1  case 2     -
        board.Color (../board/board.go:6)  case 1  default    default

        Severity (ops.go:12) moves to the method severity
        board.Color (../board/board.go:6) stays: it's in another package

      Rewrote ops.go.
      `
    expect printed("ops --whole-module") == `
      Disruption (ops.go:3): 2 types, 1 switch

                                           Delay   Diversion  nil
        board.Color (../board/board.go:6)  case 1  default    default

        board.Color (../board/board.go:6) stays: it's in another package
      `
    for (name, source) in files { expect read_file(name) == source }
  })
}

test "what the module shows outranks --trust-importers" {
  with_files(airline + [("board/board.go", air_board), ("sim/sim.go", air_sim)], () => {
    expect printed("ops --whole-module --trust-importers --write") == `
      Disruption (ops.go:3): 2 types, 2 switches

                                           Delay   Diversion  nil
        Severity (ops.go:12)               case 1  case 2     -
        board.Color (../board/board.go:6)  case 1  default    default

        All of them stay: sim.Strike gets into the interface, and can't be given a method (../sim/sim.go:7)
      `
    expect read_file("ops/ops.go") == air_ops
  })
}

test "an external test's pointer counts" {
  external = `
    package ops_test

    import "air/ops"

    var severity = ops.Severity(&ops.Delay{})
    `
  with_files(airline + [("board/board.go", air_board), ("ops/ops_test.go", external)], () => {
    expect printed("ops --whole-module --write") == `
      Disruption (ops.go:3): 3 types, 2 switches

                                           Delay   *Delay   Diversion  nil
        Severity (ops.go:12)               case 1  -        case 2     -
        board.Color (../board/board.go:6)  case 1  default  default    default

        All of them stay: Delay is used both as a value and as a pointer, and the two would share one method (ops_test.go:5)
      `
  })
}

test "an importer that doesn't type-check is refused" {
  with_files(airline + [("board/board.go", "{air_board}\n\nvar count int = Sample\n")], () => {
    refused = run_command("ops --whole-module --write")
    expect refused.exit_code == 1 and refused.stdout == "" and refused.stderr.contains("board.go")
    expect read_file("ops/ops.go") == air_ops
  })
}

const air_open_ops = `
  package ops

  type Disruption interface{ Code() string }

  type Delay struct{ Minutes int }
  type Diversion struct{ To string }

  func (Delay) Code() string     { return "DL" }
  func (Diversion) Code() string { return "DV" }

  func Severity(d Disruption) int {
    switch d.(type) {
    case *Delay:
      return 1
    case Diversion:
      return 2
    }
    return 0
  }
  `

test "an open family moves if another type is only declared" {
  screen = `
    package main

    import "air/ops"

    type Screen struct{}

    func (Screen) Draw(d ops.Disruption, note any) {
      switch d.(type) {
      case nil, ops.Diversion:
        println("blank")
      }
      switch note.(type) {
      case string:
        println("note")
      }
    }

    type unused struct{}

    func (unused) Code() string { return "" }

    func main() { Screen{}.Draw(&ops.Delay{}, ops.Severity(ops.Diversion{})) }
    `
  with_files(airline + [("ops/ops.go", air_open_ops), ("cmd/main.go", screen)], () => {
    expect printed("ops --whole-module") == `
      Disruption (ops.go:3): 2 types, 2 switches

                                             *Delay  Diversion      nil
        Severity (ops.go:12)                 case 1  case 2         -
        main.Screen.Draw (../cmd/main.go:8)  -       case 1 shared  case 1 shared

        Severity (ops.go:12) moves to the method severity
        main.Screen.Draw (../cmd/main.go:8) stays: it's in another package

      Nothing was written. --write would rewrite ops.go.
      `
  })
}

test "an open family stays for a test's fake" {
  ops = "{air_open_ops}\n\nvar Usual Disruption = &Delay\{}\n"
  tests = `
    package desk

    import "air/ops"

    type fake struct{}

    func (fake) Code() string { return "??" }

    func check() bool {
      var d ops.Disruption = fake{}
      switch d.(type) {
      case fake:
        return ops.Severity(d) == 0
      }
      return false
    }
    `
  files: Files = [
    ("ops/ops.go", ops),
    ("desk/desk.go", "package desk\n"),
    ("desk/desk_test.go", tests),
  ]
  with_files(airline + files, () => {
    expect printed("ops --whole-module --write") == `
      Disruption (ops.go:3): 2 types, 1 switch

                              *Delay  Diversion  nil
        Severity (ops.go:12)  case 1  case 2     -

        Severity (ops.go:12) stays: desk.fake gets into the interface, and can't be given a method (../desk/desk_test.go:10)
      `
  })
}

test "a generator only keeps a family if it uses it" {
  folder = each("ops", "board")
  (code, verdict) = each(
    (`func Severity() {}; func Color() {}`, "moves to the method severity"),
    (`import "air/ops"; var d ops.Delay`, "gen.go isn't built on this platform"),
  )
  generator = "//go:build ignore\n\npackage main; {code}"
  with_files(airline + [("board/board.go", air_board), ("{folder}/gen.go", generator)], () => {
    expect printed("ops --whole-module").contains(verdict)
  })
}

test "an importer may be all for another platform, or another tag" {
  (path, header) = each(("service/main_windows.go", ""), ("service/main.go", "//go:build tool\n\n"))
  service = "{header}package main\n\nimport \"air/ops\"\n\nfunc main() \{ println(ops.Version) }\n"
  with_files(
    airline + [("ops/ops.go", "{air_ops}\n\nconst Version = 3\n"), (path, service)],
    () => {
      expect printed("ops --whole-module") == `
        Disruption (ops.go:3): 2 types, 1 switch

                                Delay   Diversion  nil
          Severity (ops.go:12)  case 1  case 2     -

          Severity (ops.go:12) moves to the method severity

        Nothing was written. --write would rewrite ops.go.
        `
      write_file(path, service.replace("Version", "Severity(nil)"))
      expect printed("ops --whole-module").contains("stays: ../{path} isn't built on this platform")
    },
  )
}

// A program with one switch in a function, and two in a method.
const air_desk = `
  package main

  type Disruption interface{ disruption() }

  type Delay struct{ Minutes int }
  type Diversion struct{ To string }

  func (Delay) disruption()     {}
  func (Diversion) disruption() {}

  func rank(d Disruption) int {
    switch d.(type) {
    case Delay:
      return 1
    }
    return 0
  }

  type Board struct{}

  func (Board) Show(d Disruption) {
    switch d.(type) {
    case Diversion:
      println("diverted")
    }
    switch d.(type) {
    case Delay:
      println("late")
    }
  }

  func main() { Board{}.Show(Diversion{}); println(rank(Delay{})) }
  `

const desk: Files = airline + [("desk/ops.go", air_desk)]

test "a method gets the name that was chosen, in the verdict and in the code" {
  with_files(desk, () => {
    expect printed("desk --name Board.Show=Show --name rank=urgency --write") == `
      Disruption (ops.go:3): 2 types, 3 switches

                                Delay   Diversion  nil
        rank (ops.go:12)        case 1  -          -
        Board.Show (ops.go:22)  -       case 1     -
        Board.Show (ops.go:26)  case 1  -          -

        rank (ops.go:12) moves to the method urgency
        Board.Show (ops.go:22) moves to the method Show
        Board.Show (ops.go:26) moves to the method show

      Rewrote ops.go.
      `
    expect read_file("desk/ops.go") is some(code)
      and code.contains("func (Diversion) Show() \{\n\tprintln(\"diverted\")")
      and code.contains("func (Delay) show() \{\n\tprintln(\"late\")")
      and code.contains("func (Delay) urgency() ")
  })
}

test "other methods give way to a chosen name" {
  with_files(desk, () => {
    expect printed("desk --name Board.Show=rank") == `
      Disruption (ops.go:3): 2 types, 3 switches

                                Delay   Diversion  nil
        rank (ops.go:12)        case 1  -          -
        Board.Show (ops.go:22)  -       case 1     -
        Board.Show (ops.go:26)  case 1  -          -

        rank (ops.go:12) moves to the method rank2
        Board.Show (ops.go:22) moves to the method rank
        Board.Show (ops.go:26) moves to the method show

      Nothing was written. --write would rewrite ops.go.
      `
  })
}

test "a switch whose name is taken stays, and the others move" {
  with_files(desk, () => {
    expect printed("desk --name rank=Minutes --write") == `
      Disruption (ops.go:3): 2 types, 3 switches

                                Delay   Diversion  nil
        rank (ops.go:12)        case 1  -          -
        Board.Show (ops.go:22)  -       case 1     -
        Board.Show (ops.go:26)  case 1  -          -

        rank (ops.go:12) stays: the name Minutes is taken
        Board.Show (ops.go:22) moves to the method show
        Board.Show (ops.go:26) moves to the method boardShow

      Rewrote ops.go.
      `
  })
}

test "a name may be exported with --whole-module" {
  with_files(airline + [("board/board.go", air_board)], () => {
    expect printed("ops --whole-module --name Severity=Severity --write") == `
      Disruption (ops.go:3): 2 types, 2 switches

                                           Delay   Diversion  nil
        Severity (ops.go:12)               case 1  case 2     -
        board.Color (../board/board.go:6)  case 1  default    default

        Severity (ops.go:12) moves to the method Severity
        board.Color (../board/board.go:6) stays: it's in another package

      Rewrote ops.go.
      `
  })
}

test "--name doesn't select a switch" {
  with_files(desk, () => {
    shown = printed("desk --only Board.Show --name rank=show")
    expect shown.contains("rank (ops.go:12) stays: --only doesn't name it\n")
    expect shown.contains("Board.Show (ops.go:22) moves to the method boardShow\n")
  })
}

test "any name that Go allows for a method is used as it is" {
  method = each("Überbuchung", "级别", "_rank", "nil", "init", "d", "Board")
  with_files(desk, () => {
    expect printed("desk --write --name rank={method}").contains("moves to the method {method}\n")
    expect read_file("desk/ops.go") is some(code) and code.contains("func (Delay) {method}() ")
  })
}

test "a --name that's wrong is refused, and nothing is printed or written" {
  (arguments, exit_code, message) = each(
    ("rank", 2, "--name rank: expected FUNCTION=METHOD"),
    ("=level", 2, "--name =level: there's no FUNCTION"),
    ("rank=", 2, `--name rank=: "" isn't a legal name for a method`),
    ("rank=range", 2, `--name rank=range: "range" isn't a legal name for a method`),
    ("rank=_", 2, `--name rank=_: "_" isn't a legal name for a method`),
    ("rank=2nd", 2, `--name rank=2nd: "2nd" isn't a legal name for a method`),
    ("rank=a=b", 2, `--name rank=a=b: "a=b" isn't a legal name for a method`),
    ("rank=level --name Board.Show=level", 2, "--name Board.Show=level: level is given twice"),
    ("rank=level --name rank=tier", 2, "--name rank=tier: rank is given twice"),
    ("rebook=again", 1, "--name names rebook, which has no type switch"),
    ("main=again", 1, "--name names main, which has no type switch"),
  )
  with_files(desk, () => {
    expect run_command("desk --name {arguments} --write")
      == CommandResult { exit_code: u8(exit_code), stderr: "transpose: {message}\n" }
    expect read_file("desk/ops.go") == air_desk
  })
}

test "a rewrite that was cut short can be finished under another name" {
  with_files(two_switches, () => {
    _ = cut_short(two_files, " --name late=Late", replaced: each("kinds.go", "ops.go"))
    expect run_command("ops --write --name early=Early")
      == refusal("--name names early, which has no type switch")

    method = each("Late", "Tardy")
    finished = printed("ops --write --name late={method}")
    expect finished.starts_with("An earlier rewrite was cut short")
      and finished.contains("moves to the method {method}\n")
    expect read_file("ops/ops.go") is some(code) and code.contains("d.{method}()")
  })
}

const events = `
  package main

  type Event interface{ isEvent() }
  type Delay struct{ Minutes int }
  type Cancel struct{}

  func (Delay) isEvent()  {}
  func (Cancel) isEvent() {}
  `

// A program that has the events in ev.go, and this code in main.go.
fn program(code: Str) -> Files { go_mod + [("ops/ev.go", events), ("ops/main.go", code)] }

test "a shared case that declares a type stays, and one type's own case moves" {
  code = `
    package main

    var seen = map[any]bool{}

    func notify(e Event, flight string) {
      switch e.(type) {
      case Delay, Cancel:
        type key struct{ flight string }
        if !seen[key{flight}] {
          seen[key{flight}] = true
          println("voucher for", flight)
        }
      }
    }

    func record(e Event) {
      switch v := e.(type) {
      case Delay:
        type row struct{ late int }
        seen[row{v.Minutes}] = true
      }
    }

    func main() {
      notify(Delay{}, "BA1")
      notify(Cancel{}, "BA1")
      record(Delay{5})
    }
    `
  with_files(program(code), () => {
    expect printed("ops --write") == `
      Event (ev.go:3): 2 types, 2 switches

                             Delay          Cancel         nil
        notify (main.go:6)   case 1 shared  case 1 shared  -
        record (main.go:17)  case 1         -              -

        notify (main.go:6) stays: key wouldn't be the same type afterward (main.go:8)
        record (main.go:17) moves to the method record

      Rewrote ev.go, main.go.
      `
  })
}

test "a type that's declared in a default, or in generic code, keeps its switch" {
  code = `
    package main

    var seen = map[any]bool{}

    func count(e Event) {
      switch e.(type) {
      case Delay:
      default:
        type other struct{}
        seen[other{}] = true
      }
    }

    func mark[T any](e Event) {
      switch e.(type) {
      case Delay:
        type key struct{}
        seen[key{}] = true
      }
    }

    func main() {
      count(Cancel{})
      count(nil)
      mark[int](Delay{})
      mark[string](Delay{})
      mark[bool](Delay{})
      println(len(seen))
    }
    `
  with_files(program(code), () => {
    expect printed("ops --write") == `
      Event (ev.go:3): 2 types, 2 switches

                           Delay   Cancel   nil
        count (main.go:6)  case 1  default  default
        mark (main.go:15)  case 1  -        -

        count (main.go:6) stays: other wouldn't be the same type afterward (main.go:9)
        mark (main.go:15) stays: key wouldn't be the same type afterward (main.go:17)
      `
  })
}

test "a switch stays if its counter is a stub in the usual build, and the others move" {
  code = `
    package main

    func delays(events []Event) int {
      var s stats
      for _, e := range events {
        switch e.(type) {
        case Delay:
          s.count()
        }
      }
      return s.total()
    }

    func cancels(events []Event) int {
      n := 0
      for _, e := range events {
        switch e.(type) {
        case Cancel:
          n++
        }
      }
      return n
    }

    func main() {
      events := []Event{Delay{}, Cancel{}, Delay{}}
      println(delays(events), cancels(events))
    }
    `
  off = `
    //go:build !debug

    package main

    type stats struct{}

    func (stats) count()     {}
    func (stats) total() int { return 0 }
    `
  on = `
    //go:build debug

    package main

    type stats struct{ n int }

    func (s *stats) count()     { s.n++ }
    func (s *stats) total() int { return s.n }
    `
  with_files(program(code) + [("ops/off.go", off), ("ops/on.go", on)], () => {
    expect printed("ops --write") == `
      Event (ev.go:3): 2 types, 2 switches

                              Delay   Cancel  nil
        delays (main.go:6)    case 1  -       -
        cancels (main.go:17)  -       case 1  -

        delays (main.go:6) stays: s doesn't have the same type in every build (main.go:8)
        cancels (main.go:17) moves to the method cancels

      Rewrote ev.go, main.go.
      `
  })
}

test "a switch stays if its counts are a map in one build and an array in another" {
  code = `
    package main

    func tally(e Event) int {
      c := counts{}
      switch e.(type) {
      case Delay:
        c[0]++
      }
      return c[0]
    }

    func main() { println(tally(Delay{}), tally(Cancel{})) }
    `
  off = `
    //go:build !debug

    package main

    type counts map[int]int
    `
  on = `
    //go:build debug

    package main

    type counts [2]int
    `
  with_files(program(code) + [("ops/off.go", off), ("ops/on.go", on)], () => {
    expect printed("ops --write") == `
      Event (ev.go:3): 2 types, 1 switch

                           Delay   Cancel  nil
        tally (main.go:5)  case 1  -       -

        tally (main.go:5) stays: c doesn't have the same type in every build (main.go:7)
      `
  })
}

test "a switch stays if its method would take an unnamed interface that embeds the family" {
  code = `
    package main

    func (d Delay) Late() int { return d.Minutes }

    func cost(e, prior Event) int {
      if p, ok := prior.(interface {
        Event
        Late() int
      }); ok {
        switch e.(type) {
        case Cancel:
          return p.Late()
        }
      }
      return 0
    }

    func code(e Event) string {
      switch e.(type) {
      case Delay:
        return "DL"
      default:
        return "XX"
      }
    }

    func main() { println(cost(Cancel{}, Delay{5}), code(Delay{})) }
    `
  with_files(program(code), () => {
    expect printed("ops --write") == `
      Event (ev.go:3): 2 types, 2 switches

                           Delay   Cancel   nil
        cost (main.go:10)  -       case 1   -
        code (main.go:19)  case 1  default  default

        cost (main.go:10) stays: interface{Late() int; Event} is a type that a method's signature couldn't name (main.go:12)
        code (main.go:19) moves to the method code

      Rewrote ev.go, main.go.
      `
  })
}

test "--diff shows where the comments of an import, a heading and a dropped case go" {
  code = `
    package main

    import (
      // Only size needs this.
      "unsafe" // for Sizeof
    )

    func size(e Event) uintptr {
      switch v := e.(type) { // in bytes
      // Nothing has this method.
      case interface{ retired() }:
        return 1
      // The usual kind.
      case Delay:
        return unsafe.Sizeof(v) // one word
      default:
        return 0
      }
    }

    func main() { println(size(Delay{})) }
    `
  with_files(program(code.replace("  ", "\t") + "\n") + [("ops/ev.go", "{events}\n")], () => {
    expect printed("ops --diff").replace("\t", "  ").replace("\n \n", "\n\n") == `
      Event (ev.go:3): 2 types, 1 switch

                          Delay   Cancel   nil
        size (main.go:9)  case 2  default  default

        size (main.go:9) moves to the method size; case 1 can never run, and is dropped

      --- ev.go
      +++ ev.go
      @@ -1,8 +1,23 @@
       package main

      -type Event interface{ isEvent() }
      +import "unsafe"
      +
      +type Event interface {
      +  isEvent()
      +  size() uintptr
      +}
       type Delay struct{ Minutes int }
      +
      +// The usual kind.
      +func (v Delay) size() uintptr {
      +  return unsafe.Sizeof(v) // one word
      +}
      +
       type Cancel struct{}

      +func (Cancel) size() uintptr {
      +  return 0
      +}
      +
       func (Delay) isEvent()  {}
       func (Cancel) isEvent() {}

      --- main.go
      +++ main.go
      @@ -1,21 +1,14 @@
       package main

      -import (
      -  // Only size needs this.
      -  "unsafe" // for Sizeof
      -)
      +// Only size needs this.
      +// for Sizeof

       func size(e Event) uintptr {
      -  switch v := e.(type) { // in bytes
      -  // Nothing has this method.
      -  case interface{ retired() }:
      -    return 1
      -  // The usual kind.
      -  case Delay:
      -    return unsafe.Sizeof(v) // one word
      -  default:
      +  // in bytes
      +  if e == nil {
           return 0
         }
      +  return e.size()
       }

       func main() { println(size(Delay{})) }

      Nothing was written. --write would rewrite ev.go, main.go.
      `
  })
}

test "each switch that stays is given its own reason" {
  code = `
    package main

    func audit(e Event) {
      switch e.(type) {
      case Cancel:
        defer println("done")
      }
    }

    func fee(e Event) int {
      const flat = 250
      switch e.(type) {
      case Cancel:
        return flat
      }
      return 0
    }

    func pair(a, b Event) {
      switch a.(type) {
      case Delay:
        switch b.(type) {
        case Cancel:
          println("both")
        }
      }
    }

    func note(x any) {
      switch x.(type) {
      case Delay:
      }
    }

    func main() {}
    `
  with_files(program(code), () => {
    expect printed("ops") == `
      Event (ev.go:3): 2 types, 4 switches

                           Delay   Cancel  nil
        audit (main.go:4)  -       case 1  -
        fee (main.go:12)   -       case 1  -
        pair (main.go:20)  case 1  -       -
        pair (main.go:22)  -       case 1  -

        audit (main.go:4) stays: defer would act on the method, and not on the function (main.go:6)
        fee (main.go:12) stays: flat can only be named inside the function (main.go:14)
        pair (main.go:20) moves to the method pair
        pair (main.go:22) stays: it's inside a switch that moves, so run this again afterward

      Other switches

        note (main.go:30) stays: any isn't a plain interface of this package, so outside types could reach the switch (main.go:30)

      Nothing was written. --write would rewrite ev.go, main.go.
      `
  })
}

test "--only may be repeated, and a move that it names can still be given up" {
  code = `
    package main

    var first = cost(Delay{})
    var rate = len(make([]int, 7))

    func cost(e Event) int {
      switch e.(type) {
      case Delay:
        return rate
      }
      return 0
    }

    func log(e Event) {
      switch e.(type) {
      case Cancel:
        println("cancelled")
      }
    }

    func skip(e Event) {
      switch e.(type) {
      case nil:
        println("none")
      }
    }

    func main() { println(first) }
    `
  with_files(program(code), () => {
    expect printed("ops --only cost --only log --write") == `
      Event (ev.go:3): 2 types, 3 switches

                           Delay   Cancel  nil
        cost (main.go:7)   case 1  -       -
        log (main.go:15)   -       case 1  -
        skip (main.go:22)  -       -       case 1

        cost (main.go:7) stays: the package's variables would be initialized in another order
        log (main.go:15) moves to the method log
        skip (main.go:22) stays: --only doesn't name it

      Rewrote ev.go, main.go.
      `
  })
}

const ranking = `
  package main

  func rank(e Event) int {
    switch e.(type) {
    case Delay:
      return 1
    }
    return 0
  }

  func main() { println(rank(Delay{})) }
  `

test "a type that only another platform has keeps its family's switches" {
  storm = "package main\n\ntype Storm struct\{ Delay }\n"
  with_files(program(ranking) + [("ops/storm_plan9.go", storm)], () => {
    expect printed(each("ops --write", "ops --whole-module --write")) == `
      Event (ev.go:3): 2 types, 1 switch

                          Delay   Cancel  nil
        rank (main.go:4)  case 1  -       -

        rank (main.go:4) stays: storm_plan9.go isn't built on this platform, so it could add a type to the family unseen (ev.go:3)
      `
  })
}

test "a chosen name stays if this build or another could notice it" {
  code = `
    package main

    var last any = Delay{}

    func show(e Event) {
      switch e.(type) {
      case Delay:
        println("late")
      }
    }

    func draw(e Event) {
      switch e.(type) {
      case Cancel:
        println("cancelled")
      }
    }

    func post(e Event) {
      switch e.(type) {
      default:
        println("posted")
      }
    }

    func main() {
      _, ok := last.(interface{ Show() })
      println(ok)
    }
    `
  paint = "package main\n\nvar _, canDraw = last.(interface\{ Draw() })\n"
  with_files(program(code) + [("ops/paint_plan9.go", paint)], () => {
    expect printed("ops --name show=Show --name draw=Draw --name post=Post") == `
      Event (ev.go:3): 2 types, 3 switches

                           Delay    Cancel   nil
        show (main.go:6)   case 1   -        -
        draw (main.go:13)  -        case 1   -
        post (main.go:20)  default  default  default

        show (main.go:6) stays: the name Show could change what matches interface{Show()} (main.go:27)
        draw (main.go:13) stays: the name Draw could make paint_plan9.go treat these types differently
        post (main.go:20) moves to the method Post

      Nothing was written. --write would rewrite ev.go, main.go.
      `
  })
}

fn ranking_files() -> List<Text?> {
  ["ev.go", "main.go", "new.go", ".transpose-journal"].map(name => read_file("ops/{name}"))
}

test "a rewrite that was cut short is mentioned before a refusal, and finished after the mending" {
  with_files(program(ranking), () => {
    old_files = [File { name: "ev.go", source: events }, File { name: "main.go", source: ranking }]
    _ = cut_short(old_files, "", replaced: "ev.go")
    write_file("ops/new.go", "package main\n\nvar n = m\n")
    before = ranking_files()
    expect run_command("ops --write") == CommandResult {
      exit_code: 1,
      stdout: "An earlier rewrite was cut short, so this starts from the text that it found.\n\n",
      stderr: "transpose: new.go:3:9: undefined: m\n",
    }

    expect ranking_files() == before

    write_file("ops/new.go", "package main\n")
    expect printed("ops --write") == `
      An earlier rewrite was cut short, so this starts from the text that it found.

      Event (ev.go:3): 2 types, 1 switch

                          Delay   Cancel  nil
        rank (main.go:4)  case 1  -       -

        rank (main.go:4) moves to the method rank

      Rewrote main.go.
      `
    expect read_file("ops/.transpose-journal") is none
  })
}
