import ./fixtures

fn grid_of(code: Str) -> Text {
  draw(fixtures.load(fixtures.files_with(code)).survey().families[0]).trim_end()
}

test "the grid shows shared cases, defaults, matches by interface and nil" {
  code = `
    type cancellation struct{}
    func (*cancellation) isDisruption() {}
    type rebookable interface{ rebook() }
    func (diversion) rebook() {}
    func (*cancellation) rebook() {}
    type late = delay
    type board struct{}
    func a(d disruption) { switch d.(type) { case delay, nil: case *cancellation: } }
    func (*board) b(d disruption) { switch d.(type) { default: case rebookable: case diversion: } }
    var c = func(d disruption) { switch d.(type) { case late: } }
    `
  expect grid_of(code) == `
                           delay          diversion              *cancellation          nil
      a (ops.go:10)        case 1 shared  -                      case 2                 case 1 shared
      board.b (ops.go:11)  default        case 1 via rebookable  case 1 via rebookable  default
      c (ops.go:12)        case 1         -                      -                      -
    `
}

test "a type that embeds another doesn't take its case" {
  code = `
    type storm struct{ delay }
    func a(d disruption) { switch d.(type) { case delay: } }
    `
  expect grid_of(code) == `
                    delay   diversion  storm  nil
      a (ops.go:4)  case 1  -          -      -
    `
}

test "a wide grid is folded to fit the page, and loses no type" {
  var code = "func a(d disruption) \{ switch d.(type) \{} }\n"
  for n in 10..40 { code.add("type weather{n} struct\{ delay }\n") }
  grid = grid_of(code)
  expect grid.lines().all(line => line.size <= page_width)
  for n in 10..40 { expect grid.count("weather{n}") == 1 }
}

test "importers' switches over the family come after its own, by path and then line" {
  in_test = `import "air/ops"; func inTest(d ops.Disruption) { switch d.(type) {} }`
  desk = `
    import "air/ops"
    type Desk struct{}
    func (*Desk) Show(d ops.Disruption) { switch d.(type) { case ops.Delay, nil: default: } }
    `
  board = `
    import "air/ops"
    type event = ops.Disruption
    type known interface{ ops.Disruption }
    func b(d event) { switch d.(type) { case ops.Diversion: case known: } }
    func a(d event) { switch d.(type) {} }
    func other(k known, x any) { switch k.(type) {}; switch x.(type) { case ops.Delay: } }
    `
  files = [
    ("desk/a.go", desk),
    ("desk/a_test.go", in_test),
    ("ops/x_test.go", in_test),
    ("board/z.go", board),
  ]
  survey = fixtures.load_module(fixtures.library, files).survey()
  expect survey.families.size == 1 and survey.others.is_empty()
  expect draw(survey.families[0]).trim_end() == `
                                       Delay                   Diversion  nil
      Severity (ops.go:9)              -                       case 1     -
      board.b (../board/z.go:5)        case 2 via board.known  case 1     -
      board.a (../board/z.go:6)        -                       -          -
      desk.Desk.Show (../desk/a.go:4)  case 1 shared           default    case 1 shared
    `
}

test "an importer's row is for the released program, and for the tests only where their types are" {
  library = "{fixtures.library}\nfunc (Diversion) Next() Disruption"
  tests = `func (Delay) Next() Disruption; type fake struct{ Diversion }`
  board = `
    import "air/ops"
    func f(d ops.Disruption) { switch d.(type) { case interface{ Next() ops.Disruption }: } }
    `
  family = fixtures.load_module(library, [("ops/own_test.go", tests), ("board/board.go", board)])
    .survey().families[0]
  expect family.members == ["Delay", "Diversion", "fake"]
  expect family.switches[1].clauses[0].patterns[0] is :interface(_, [1, 2])
}
