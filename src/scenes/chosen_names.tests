// --name, which chooses what a method is called.
import server/scenarios { CommandResult, read_file, run_command }
import /src/main { Files, printed, with_files }
import ./samples { air_board, airline, program }

with scenarios

// A program with one switch in a function, and two in a method.
const air_desk = `
  package main

  type Disruption interface{ disruption() }

  type Delay struct{ Minutes int }
  type Diversion struct{ To string }

  func (Delay) disruption()     {}
  func (Diversion) disruption() {}

  func rank(d Disruption) int {
    switch d.(type) {
    case Delay:
      return 1
    }
    return 0
  }

  type Board struct{}

  func (Board) Show(d Disruption) {
    switch d.(type) {
    case Diversion:
      println("diverted")
    }
    switch d.(type) {
    case Delay:
      println("late")
    }
  }

  func main() { Board{}.Show(Diversion{}); println(rank(Delay{})) }
  `

const desk: Files = airline + [("desk/ops.go", air_desk)]

test "a method gets the name that was chosen, in the verdict and in the code" {
  with_files(desk, () => {
    expect printed("desk --name Board.Show=Show --name rank=urgency --write") == `
      Disruption (ops.go:3): 2 types, 3 switches

                                Delay   Diversion  nil
        rank (ops.go:12)        case 1  -          -
        Board.Show (ops.go:22)  -       case 1     -
        Board.Show (ops.go:26)  case 1  -          -

        rank (ops.go:12) moves to the method urgency
        Board.Show (ops.go:22) moves to the method Show
        Board.Show (ops.go:26) moves to the method show

      Rewrote ops.go.
      `
    expect read_file("desk/ops.go") is some(code)
      and code.contains("func (Diversion) Show() \{\n\tprintln(\"diverted\")")
      and code.contains("func (Delay) show() \{\n\tprintln(\"late\")")
      and code.contains("func (Delay) urgency() ")
  })
}

test "other methods give way to a chosen name" {
  with_files(desk, () => {
    expect printed("desk --name Board.Show=rank") == `
      Disruption (ops.go:3): 2 types, 3 switches

                                Delay   Diversion  nil
        rank (ops.go:12)        case 1  -          -
        Board.Show (ops.go:22)  -       case 1     -
        Board.Show (ops.go:26)  case 1  -          -

        rank (ops.go:12) moves to the method rank2
        Board.Show (ops.go:22) moves to the method rank
        Board.Show (ops.go:26) moves to the method show

      Nothing was written. --write would rewrite ops.go.
      `
  })
}

test "a switch whose name is taken stays, and the others move" {
  with_files(desk, () => {
    expect printed("desk --name rank=Minutes --write") == `
      Disruption (ops.go:3): 2 types, 3 switches

                                Delay   Diversion  nil
        rank (ops.go:12)        case 1  -          -
        Board.Show (ops.go:22)  -       case 1     -
        Board.Show (ops.go:26)  case 1  -          -

        rank (ops.go:12) stays: the name Minutes is taken
        Board.Show (ops.go:22) moves to the method show
        Board.Show (ops.go:26) moves to the method boardShow

      Rewrote ops.go.
      `
  })
}

test "a chosen name stays if this build or another could notice it" {
  code = `
    package main

    var last any = Delay{}

    func show(e Event) {
      switch e.(type) {
      case Delay:
        println("late")
      }
    }

    func draw(e Event) {
      switch e.(type) {
      case Cancel:
        println("cancelled")
      }
    }

    func post(e Event) {
      switch e.(type) {
      default:
        println("posted")
      }
    }

    func main() {
      _, ok := last.(interface{ Show() })
      println(ok)
    }
    `
  paint = "package main\n\nvar _, canDraw = last.(interface\{ Draw() })\n"
  with_files(program(code) + [("ops/paint_plan9.go", paint)], () => {
    expect printed("ops --name show=Show --name draw=Draw --name post=Post") == `
      Event (ev.go:3): 2 types, 3 switches

                           Delay    Cancel   nil
        show (main.go:6)   case 1   -        -
        draw (main.go:13)  -        case 1   -
        post (main.go:20)  default  default  default

        show (main.go:6) stays: the name Show could change what matches interface{Show()} (main.go:27)
        draw (main.go:13) stays: the name Draw could make paint_plan9.go treat these types differently
        post (main.go:20) moves to the method Post

      Nothing was written. --write would rewrite ev.go, main.go.
      `
  })
}

test "a name may be exported with --whole-module" {
  with_files(airline + [("board/board.go", air_board)], () => {
    expect printed("ops --whole-module --name Severity=Severity --write") == `
      Disruption (ops.go:3): 2 types, 2 switches

                                           Delay   Diversion  nil
        Severity (ops.go:12)               case 1  case 2     -
        board.Color (../board/board.go:6)  case 1  default    default

        Severity (ops.go:12) moves to the method Severity
        board.Color (../board/board.go:6) stays: it's in another package

      Rewrote ops.go.
      `
  })
}

test "--name doesn't select a switch" {
  with_files(desk, () => {
    shown = printed("desk --only Board.Show --name rank=show")
    expect shown.contains("rank (ops.go:12) stays: --only doesn't name it\n")
    expect shown.contains("Board.Show (ops.go:22) moves to the method boardShow\n")
  })
}

test "any name that Go allows for a method is used as it is" {
  method = each("Überbuchung", "级别", "_rank", "nil", "init", "d", "Board")
  with_files(desk, () => {
    expect printed("desk --write --name rank={method}").contains("moves to the method {method}\n")
    expect read_file("desk/ops.go") is some(code) and code.contains("func (Delay) {method}() ")
  })
}

test "a --name that's wrong is refused, and nothing is printed or written" {
  (arguments, exit_code, message) = each(
    ("rank", 2, "--name rank: expected FUNCTION=METHOD"),
    ("=level", 2, "--name =level: there's no FUNCTION"),
    ("rank=", 2, `--name rank=: "" isn't a legal name for a method`),
    ("rank=range", 2, `--name rank=range: "range" isn't a legal name for a method`),
    ("rank=_", 2, `--name rank=_: "_" isn't a legal name for a method`),
    ("rank=2nd", 2, `--name rank=2nd: "2nd" isn't a legal name for a method`),
    ("rank=a=b", 2, `--name rank=a=b: "a=b" isn't a legal name for a method`),
    ("rank=level --name Board.Show=level", 2, "--name Board.Show=level: level is given twice"),
    ("rank=level --name rank=tier", 2, "--name rank=tier: rank is given twice"),
    ("rebook=again", 1, "--name names rebook, which has no type switch"),
    ("main=again", 1, "--name names main, which has no type switch"),
  )
  with_files(desk, () => {
    expect run_command("desk --name {arguments} --write")
      == CommandResult { exit_code: u8(exit_code), stderr: "transpose: {message}\n" }
    expect read_file("desk/ops.go") == air_desk
  })
}
