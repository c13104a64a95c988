// --whole-module, and what importers do to a family.
import server/scenarios { read_file, run_command, write_file }
import /src/fixtures
import /src/main { Files, cut_short, go_mod, make_go_list_fail, printed, refusal, with_files }
import ./samples { air_board, air_ops, airline, imported, sources, two_files, two_switches }

with scenarios

test "--whole-module needs a module" {
  with_files(two_switches, () => {
    expect run_command("ops --whole-module --write")
      == refusal("ops is in no module: there's no go.mod in it or above it")
  })
}

test "an importer that's refused is named, and nothing is printed or written" {
  (code, why) = each(
    (`var n = m`, "../desk/more.go:1:23: undefined: m"),
    (`import _ "crew"`, "go list failed: package crew is not in std"),
  )
  with_files(imported, () => {
    make_go_list_fail()
    if each(false, true) { _ = cut_short(two_files, "", replaced: "kinds.go") }
    before = sources()
    write_file("desk/more.go", "package desk; {code}")
    expect run_command("ops --whole-module --write")
      == refusal("the importer air/desk can't be checked: {why}")
    expect sources() == before and run_command("ops").exit_code == 0
  })
}

test "an importer that doesn't type-check is refused" {
  with_files(airline + [("board/board.go", "{air_board}\n\nvar count int = Sample\n")], () => {
    refused = run_command("ops --whole-module --write")
    expect refused.exit_code == 1 and refused.stdout == "" and refused.stderr.contains("board.go")
    expect read_file("ops/ops.go") == air_ops
  })
}

test "a family that's visible or open needs --whole-module, and no promise" {
  (code, reason) = each(
    (fixtures.library, "is visible to other packages, so outside types could embed it"),
    (fixtures.open_library, "has no unexported method, so outside types could implement it"),
  )
  source = fixtures.file("ops.go", code).source
  with_files([("ops/ops.go", source)], () => {
    write_file("go.mod", "module air\n")
    expect run_command("ops --write").stdout
      .ends_with(" stays: Disruption {reason} (ops.go:3); pass --whole-module to check\n")
    expect run_command("ops --whole-module --diff").stdout.contains("+func (Delay) severity()")
    expect read_file("ops/ops.go") == source
    expect run_command("ops --whole-module --write").stdout.ends_with("\nRewrote ops.go.\n")
  })
}

test "each of an importer's switches stays, and one with a generic case has no row" {
  importer = `
    package desk

    import "air/ops"

    func a(d ops.Disruption) { switch d.(type) {} }
    func b(d ops.Disruption) { switch d.(type) {} }
    func c[T any](d ops.Disruption) { switch d.(type) { case interface{ Get() T }: } }
    `
  own = fixtures.file("ops.go", fixtures.library.cut_text("func Severity").0)
  with_files(go_mod + [("ops/ops.go", own.source), ("desk/desk.go", importer)], () => {
    expect run_command("ops --whole-module{each("", " --only desk.a")}").stdout.trim_end() == `
      Disruption (ops.go:3): 2 types, 2 switches

                                    Delay  Diversion  nil
        desk.a (../desk/desk.go:5)  -      -          -
        desk.b (../desk/desk.go:6)  -      -          -

        desk.a (../desk/desk.go:5) stays: it's in another package
        desk.b (../desk/desk.go:6) stays: it's in another package

      Other switches

        desk.c (../desk/desk.go:7) stays: it's in another package
      `
  })
}

const air_sim = `
  package sim

  import "air/board"

  type Strike struct{ board.Late }

  var Color = board.Color(Strike{})
  `

test "an exported family moves, whatever is in the folders that don't count" {
  files: Files = [
    ("board/board.go", air_board),
    ("scratch/scratch.go", `package scratch; var n int = "broken"`),
    ("board/testdata/sim.go", air_sim),
    ("tools/go.mod", "module tools\n\ngo 1.22\n"),
    ("tools/sim.go", air_sim),
  ]
  with_files(airline + files, () => {
    expect printed("ops") == `
      Disruption (ops.go:3): 2 types, 1 switch

                              Delay   Diversion  nil
        Severity (ops.go:12)  case 1  case 2     -

        Severity (ops.go:12) stays: Disruption is visible to other packages, so outside types could embed it (ops.go:3); pass --whole-module to check
      `
    expect printed("ops --whole-module --write") == `
      Disruption (ops.go:3): 2 types, 2 switches

                                           Delay   Diversion  nil
        Severity (ops.go:12)               case 1  case 2     -
        board.Color (../board/board.go:6)  case 1  default    default

        Severity (ops.go:12) moves to the method severity
        board.Color (../board/board.go:6) stays: it's in another package

      Rewrote ops.go.
      `
    expect printed("ops --whole-module") == `
      Disruption (ops.go:3): 2 types, 1 switch

                                           Delay   Diversion  nil
        board.Color (../board/board.go:6)  case 1  default    default

        board.Color (../board/board.go:6) stays: it's in another package
      `
    for (name, source) in files { expect read_file(name) == source }
  })
}

test "what the module shows outranks --trust-importers" {
  with_files(airline + [("board/board.go", air_board), ("sim/sim.go", air_sim)], () => {
    expect printed("ops --whole-module --trust-importers --write") == `
      Disruption (ops.go:3): 2 types, 2 switches

                                           Delay   Diversion  nil
        Severity (ops.go:12)               case 1  case 2     -
        board.Color (../board/board.go:6)  case 1  default    default

        All of them stay: sim.Strike gets into the interface, and can't be given a method (../sim/sim.go:7)
      `
    expect read_file("ops/ops.go") == air_ops
  })
}

test "an external test's pointer counts" {
  external = `
    package ops_test

    import "air/ops"

    var severity = ops.Severity(&ops.Delay{})
    `
  with_files(airline + [("board/board.go", air_board), ("ops/ops_test.go", external)], () => {
    expect printed("ops --whole-module --write") == `
      Disruption (ops.go:3): 3 types, 2 switches

                                           Delay   *Delay   Diversion  nil
        Severity (ops.go:12)               case 1  -        case 2     -
        board.Color (../board/board.go:6)  case 1  default  default    default

        All of them stay: Delay is used both as a value and as a pointer, and the two would share one method (ops_test.go:5)
      `
  })
}

const air_open_ops = `
  package ops

  type Disruption interface{ Code() string }

  type Delay struct{ Minutes int }
  type Diversion struct{ To string }

  func (Delay) Code() string     { return "DL" }
  func (Diversion) Code() string { return "DV" }

  func Severity(d Disruption) int {
    switch d.(type) {
    case *Delay:
      return 1
    case Diversion:
      return 2
    }
    return 0
  }
  `

test "an open family moves if another type is only declared" {
  screen = `
    package main

    import "air/ops"

    type Screen struct{}

    func (Screen) Draw(d ops.Disruption, note any) {
      switch d.(type) {
      case nil, ops.Diversion:
        println("blank")
      }
      switch note.(type) {
      case string:
        println("note")
      }
    }

    type unused struct{}

    func (unused) Code() string { return "" }

    func main() { Screen{}.Draw(&ops.Delay{}, ops.Severity(ops.Diversion{})) }
    `
  with_files(airline + [("ops/ops.go", air_open_ops), ("cmd/main.go", screen)], () => {
    expect printed("ops --whole-module") == `
      Disruption (ops.go:3): 2 types, 2 switches

                                             *Delay  Diversion      nil
        Severity (ops.go:12)                 case 1  case 2         -
        main.Screen.Draw (../cmd/main.go:8)  -       case 1 shared  case 1 shared

        Severity (ops.go:12) moves to the method severity
        main.Screen.Draw (../cmd/main.go:8) stays: it's in another package

      Nothing was written. --write would rewrite ops.go.
      `
  })
}

test "an open family stays for a test's fake" {
  ops = "{air_open_ops}\n\nvar Usual Disruption = &Delay\{}\n"
  tests = `
    package desk

    import "air/ops"

    type fake struct{}

    func (fake) Code() string { return "??" }

    func check() bool {
      var d ops.Disruption = fake{}
      switch d.(type) {
      case fake:
        return ops.Severity(d) == 0
      }
      return false
    }
    `
  files: Files = [
    ("ops/ops.go", ops),
    ("desk/desk.go", "package desk\n"),
    ("desk/desk_test.go", tests),
  ]
  with_files(airline + files, () => {
    expect printed("ops --whole-module --write") == `
      Disruption (ops.go:3): 2 types, 1 switch

                              *Delay  Diversion  nil
        Severity (ops.go:12)  case 1  case 2     -

        Severity (ops.go:12) stays: desk.fake gets into the interface, and can't be given a method (../desk/desk_test.go:10)
      `
  })
}

test "a generator only keeps a family if it uses it" {
  folder = each("ops", "board")
  (code, verdict) = each(
    (`func Severity() {}; func Color() {}`, "moves to the method severity"),
    (`import "air/ops"; var d ops.Delay`, "gen.go isn't built on this platform"),
  )
  generator = "//go:build ignore\n\npackage main; {code}"
  with_files(airline + [("board/board.go", air_board), ("{folder}/gen.go", generator)], () => {
    expect printed("ops --whole-module").contains(verdict)
  })
}

test "an importer may be all for another platform, or another tag" {
  (path, header) = each(("service/main_windows.go", ""), ("service/main.go", "//go:build tool\n\n"))
  service = "{header}package main\n\nimport \"air/ops\"\n\nfunc main() \{ println(ops.Version) }\n"
  with_files(
    airline + [("ops/ops.go", "{air_ops}\n\nconst Version = 3\n"), (path, service)],
    () => {
      expect printed("ops --whole-module") == `
        Disruption (ops.go:3): 2 types, 1 switch

                                Delay   Diversion  nil
          Severity (ops.go:12)  case 1  case 2     -

          Severity (ops.go:12) moves to the method severity

        Nothing was written. --write would rewrite ops.go.
        `
      write_file(path, service.replace("Version", "Severity(nil)"))
      expect printed("ops --whole-module").contains("stays: ../{path} isn't built on this platform")
    },
  )
}
