// The Go programs that the scenes of several features use.
import server/scenarios { read_file }
import /src/fixtures
import /src/main { Files, go_mod, in_folder }

// A package with its types in kinds.go, and two switches in ops.go.
pub const two_files = fixtures.files_with(`
  func late(d disruption) { switch d.(type) { case delay: println("late") } }
  func away(d disruption) { switch d.(type) { case diversion: println("away") } }
  `)

pub const two_switches = in_folder("ops", two_files)

// What those two files hold now.
pub fn sources(folder: Str = "ops") -> (Text?, Text?) {
  (read_file("{folder}/kinds.go"), read_file("{folder}/ops.go"))
}

// The same package, in a module where desk imports it.
pub const imported = go_mod + two_switches + [("desk/desk.go", `package desk; import _ "air/ops"`)]

pub const air_ops = `
  package ops

  type Disruption interface{ disruption() }

  type Delay struct{ Minutes int }
  type Diversion struct{ To string }

  func (Delay) disruption()     {}
  func (Diversion) disruption() {}

  func Severity(d Disruption) int {
    switch d.(type) {
    case Delay:
      return 1
    case Diversion:
      return 2
    }
    return 0
  }
  `

pub const air_board = `
  package board

  import "air/ops"

  func Color(d ops.Disruption) string {
    switch d.(type) {
    case ops.Delay:
      return "amber"
    default:
      return "red"
    }
  }

  type Late = ops.Delay

  var Sample = Color(ops.Delay{Minutes: 5})
  `

// A module whose package ops exports its family.
pub const airline = go_mod + [("ops/ops.go", air_ops)]

pub const events = `
  package main

  type Event interface{ isEvent() }
  type Delay struct{ Minutes int }
  type Cancel struct{}

  func (Delay) isEvent()  {}
  func (Cancel) isEvent() {}
  `

// A program that has the events in ev.go, and this code in main.go.
pub fn program(code: Str) -> Files { go_mod + [("ops/ev.go", events), ("ops/main.go", code)] }

pub const ranking = `
  package main

  func rank(e Event) int {
    switch e.(type) {
    case Delay:
      return 1
    }
    return 0
  }

  func main() { println(rank(Delay{})) }
  `
