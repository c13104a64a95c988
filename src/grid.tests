import ./fixtures

fn grid_of(code: Str) -> Text {
  draw(fixtures.load(fixtures.files_with(code)).survey().families[0]).trim_end()
}

test "the grid shows shared cases, defaults, matches by interface and nil" {
  code = `
    type cancellation struct{}
    func (*cancellation) isDisruption() {}
    type rebookable interface{ rebook() }
    func (diversion) rebook() {}
    func (*cancellation) rebook() {}
    type late = delay
    type board struct{}
    func a(d disruption) { switch d.(type) { case delay, nil: case *cancellation: } }
    func (*board) b(d disruption) { switch d.(type) { default: case rebookable: case diversion: } }
    var c = func(d disruption) { switch d.(type) { case late: } }
    `
  expect grid_of(code) == `
                           delay          diversion              *cancellation          nil
      a (ops.go:10)        case 1 shared  -                      case 2                 case 1 shared
      board.b (ops.go:11)  default        case 1 via rebookable  case 1 via rebookable  default
      c (ops.go:12)        case 1         -                      -                      -
    `
}

test "a type that embeds another doesn't take its case" {
  code = `
    type storm struct{ delay }
    func a(d disruption) { switch d.(type) { case delay: } }
    `
  expect grid_of(code) == `
                    delay   diversion  storm  nil
      a (ops.go:4)  case 1  -          -      -
    `
}

test "a wide grid is folded to fit the page, and loses no type" {
  var code = "func a(d disruption) \{ switch d.(type) \{} }\n"
  for n in 10..40 { code.add("type weather{n} struct\{ delay }\n") }
  grid = grid_of(code)
  expect grid.lines().all(line => line.size <= page_width)
  for n in 10..40 { expect grid.count("weather{n}") == 1 }
}
