import ./fixtures
import ./golang

const a_switch = "func name(d disruption) \{ switch d.(type) \{ case diversion: } }"

fn family_of(files: [golang.File]) -> Family { fixtures.load(files).survey().families[0] }

// The code begins on line 4 of ops.go.
fn family_with(code: Str) -> Family { family_of(fixtures.files_with("{a_switch}\n{code}")) }

fn family_in(library: Str, files: [(Str, Str)]) -> Family {
  fixtures.load_module(library, files).survey().families[0]
}

fn barriers_of(family: Family) -> List<Text> {
  family.barriers.map(found => "{found.reason} {found.subject} {found.at}")
}

const open_family = `
  type Coded interface{ Code() int }
  type late int
  func (late) Code() int { return 1 }
  func name(c Coded) { switch c.(type) { case late: } }
  `

fn program(code: Str) -> golang.File {
  golang.File { name: "main.go", source: "package main\n{open_family}\n{code}" }
}

// Which types are in the grid, and whether as T or *T.

test "a pointer is in the grid however it gets into the interface" {
  way = each(
    `var d disruption = p`,
    `func f() (d disruption) { d = p; return }`,
    `func f(d disruption) { n, d := 1, p; println(n, d) }`,
    `func f() disruption { return p }`,
    `func two() (int, *delay); func f() (int, disruption) { return two() }`,
    `func f(m map[int]*delay) (d disruption, ok bool) { d, ok = m[0]; return }`,
    `func f() { name(p) }`,
    `func all(n int, ds ...disruption) { all(0, nil, p) }`,
    `var d = disruption(p)`,
    `var ds = append([]disruption{}, p)`,
    `var ds = [...]disruption{3: p}`,
    `var m = map[disruption]int{p: 1}`,
    `var m = map[int]disruption{1: p}`,
    `func f(m map[disruption]int) { m[p]++ }`,
    `type box struct{ n int; d disruption }; var b = box{1, p}`,
    `type box struct{ d disruption }; var b = []*box{{d: p}}`,
    `func f(c chan disruption) { c <- p }`,
    `func f(ps []*delay) (d disruption) { for _, d = range ps {}; return }`,
    `func f(d disruption) { _ = d.(*delay) }`,
    `type sub interface{ disruption }; var s sub = p`,
    `var x any = p; var d = x.(disruption)`,
    `func f[T disruption](t T) { name(t) }; func g() { f(p) }`,
    `func f[T any](t T) any { return &t }; var d = f(delay{}).(disruption)`,
    `func f[F ~func(disruption)](g F) { g(p) }`,
  )
  expect family_with("var p = &delay\{}\n{way}").members.has("*delay")
}

test "a pointer that stays out of the interface isn't in the grid" {
  use = each(
    `func (d *delay) extend() { d.minutes++; name(*d) }`,
    `func decode(any); func f(d delay) { decode(&d) }`,
    `var _ disruption = (*delay)(nil)`,
  )
  expect family_with(use).members == ["delay", "diversion"]
}

test "a type is listed in each form that's used" {
  expect family_with(`var d disruption = &delay{}`).members == ["*delay", "diversion"]
  expect family_with(`var ds = []disruption{&delay{}, delay{}}`).members
    == ["delay", "*delay", "diversion"]
}

test "a type that's never put in a family has the form that it has in another" {
  code = `
    type minor interface{ disruption }
    func f(m minor) { switch m.(type) {} }
    var d disruption = &delay{}
    `
  family = family_of(fixtures.files_with(code))
  expect family.members == ["*delay", "diversion"]

  unrelated = `type late interface{ late() }; func (delay) late() {}; var l late = &delay{}`
  expect family_with(unrelated).members == ["*delay", "diversion"]
}

test "what an importer may pass to one family is in the grid of another that it can get to" {
  code = `
    type Storm struct{}
    type Severe interface{ warn() }
    func (Storm) isDisruption() {}
    func (*Storm) warn() {}
    func Warn(s Severe) { switch s.(type) {}; name(s.(disruption)) }
    `
  expect family_with(code).members == ["delay", "diversion", "*Storm"]
  expect barriers_of(family_with("{code}\nvar d disruption = Storm\{}"))
    .has("both_forms Storm ops.go:4")
}

test "what an importer may pass as any is in the grid of each family that it can get to" {
  code = `
    type Storm struct{}
    type severe interface{ warn() }
    func (Storm) isDisruption() {}
    func (*Storm) warn() {}
    func Warn(x any) { s := x.(severe); switch s.(type) {}; name(s.(disruption)) }
    `
  expect family_with(code).members == ["delay", "diversion", "*Storm"]
}

test "a base that's only embedded isn't listed" {
  code = `type base struct{}; func (base) isDisruption() {}; type strike struct{ base }`
  expect family_with(code).members == ["delay", "diversion", "strike"]
  expect family_with("{code}; var d disruption = base\{}").members.has("base")
}

test "range may assign to a variable of the interface" {
  expect barriers_of(
    family_with(`func f(ds []disruption) (d disruption) { for _, d = range ds {}; return }`)
  ) == []
}

test "range puts in the interface just the type that it assigns" {
  (container, variables) = each(
    ("[]*delay", "_, d"),
    ("[2]*delay", "_, d"),
    ("*[2]*delay", "_, d"),
    ("map[*delay]*diversion", "d"),
    ("map[*diversion]*delay", "_, d"),
    ("<-chan *delay", "d"),
    ("func(func(*delay) bool)", "d"),
    ("func(func(*delay, *diversion) bool)", "d, _"),
    ("func(func(*diversion, *delay) bool)", "_, d"),
  )
  code = "type all {container}; func f(xs all, d disruption) \{ for {variables} = range xs \{} }"
  expect family_with(code).members == ["*delay", "diversion"]
    and barriers_of(family_with(code)) == []
}

test "a pointer is in the grid if generic code can assert it to a twin of the interface" {
  code = `
    type giver[T any] interface{ Code() T; seal() }
    func as[T any](x any) giver[T] { return x.(giver[T]) }
    func (late) seal() {}
    type sealed interface{ Code() int; seal() }
    func f() { switch as[int](new(late)).(sealed).(type) { case late: } }
    `
  expect fixtures.load([program(code)]).survey().families[1].members == ["late", "*late"]
}

// What keeps all of a family's switches in place.

test "a sealed family is closed until other packages can get at a type that has its seal" {
  expect barriers_of(family_with(`func Report(d disruption) {}`)) == []
  expect barriers_of(family_with(`type Storm struct{ delay }`)) == []
  expect barriers_of(family_with(`type Disruption = disruption`))
    == ["embeddable Disruption ops.go:4"]
  expect barriers_of(family_with(`func Fix(d disruption) delay`)) == ["embeddable delay kinds.go:4"]
  expect barriers_of(family_with(`func Wrap(disruption) struct{ disruption }`))
    == ["embeddable struct\{disruption} ops.go:4"]
  door = each(
    `func Report(d disruption) {}`,
    `var Hook func() []disruption`,
    `type queue struct{ In chan disruption }; func New() *queue`,
    `type inner struct{}; func (inner) Add(disruption) {}; type Outer struct{ inner }`,
    `func Report[T disruption](t T) {}`,
    `func Report[T disruption]() {}`,
    `func Report[S ~[]T, T disruption](s S) {}`,
    `func Report[S ~[]disruption](s S) {}`,
    `type Queue[T disruption] struct{ items []T }`,
    `func Report(x any) { name(x.(disruption)) }`,
  )
  expect barriers_of(family_with("type Storm struct\{ delay }; {door}"))
    == ["embeddable Storm ops.go:4"]
}

test "an open interface is safe only if nothing can bring in another type" {
  expect barriers_of(family_of([fixtures.file("ops.go", open_family)])) == ["open Coded ops.go:3"]
  expect barriers_of(family_of([program("")])) == []
  outside_test = golang.File { name: "a_test.go", source: "package main_test" }
  expect barriers_of(family_of([program(""), outside_test])) == ["open Coded main.go:2"]
  way = each(
    `func f(e error) { name(e.(Coded)) }`,
    `func f(x any) { switch c := x.(type) { case interface{ Coded; error }: name(c) } }`,
    `func as(error, any); func f(e error) { var c Coded; as(e, &c) }`,
    `func as[T any](x any) T { return x.(T) }; var c = as[Coded](1)`,
    `func foreign() interface{ Code() int }; func f() { name(foreign().(Coded)) }`,
    `type sub interface{ Coded }; func f(c interface{ Code() int }) { name(c.(sub)) }`,
  )
  expect barriers_of(family_of([program(way)])) == ["asserted Coded main.go:6"]
  expect barriers_of(family_of([
    program(`type sub interface{ Coded }; func f(c Coded) { name(c.(sub)) }`),
  ])) == []
}

test "a type that can't be given a method is a barrier" {
  expect barriers_of(family_with(`func f() { type fake struct{ delay }; name(fake{}) }`))
    == ["stray fake ops.go:4"]
  expect barriers_of(family_with(`func f() { name(struct{ delay }{}) }`))
    == ["stray struct\{delay} ops.go:4"]
  expect barriers_of(family_with(`type box[T any] struct{ delay }; func f() { name(box[int]{}) }`))
    == ["stray box[int] ops.go:4"]
  expect barriers_of(family_with(`func f[P interface{ *delay }](p P) { name(disruption(p)) }`))
    == ["stray P ops.go:4"]
  expect barriers_of(family_with(`func f() { name(delay{}); name(&delay{}) }`))
    == ["both_forms delay ops.go:4"]
  errors =
    `type problem interface{ error }; func f(e error) { var p problem = e; switch p.(type) {} }`
  expect barriers_of(family_of([fixtures.file("ops.go", errors)]))[0] == "stray error ops.go:3"
}

test "a generic type is a barrier even if it only fits once it's instantiated" {
  code = `
    type box[T any] struct{}
    func (box[T]) Code() (t T) { return }
    func boxed[T any]() giver[T] { return box[T]{} }
    type giver[T any] interface{ Code() T; seal() }
    func (box[T]) seal() {}
    func (late) seal() {}
    type sealed interface{ Code() int; seal() }
    func f() { switch boxed[int]().(sealed).(type) { case late: } }
    `
  family = fixtures.load([program(code)]).survey().families[1]
  expect family.barriers.map(found => found.subject) == ["box[T]"]
}

test "an interface that we can't add to is a barrier" {
  header = each("// Code generated by hand. DO NOT EDIT.", "//go:build !plan9")
  var files = fixtures.files_with(a_switch)
  files[0].source = "{header}\n\n{files[0].source}"
  expect barriers_of(family_of(files)) == ["fixed_file kinds.go kinds.go:5"]
  borrowed = fixtures.files_with(`type b disruption; func f(x b) { switch x.(type) {} }`)
  expect barriers_of(family_of(borrowed)) == ["borrowed_methods b ops.go:3"]
  empty = fixtures.files_with(`type b interface{ b() }; func f(x b) { switch x.(type) {} }`)
  expect barriers_of(family_of(empty)) == ["no_members b ops.go:3"]
}

// The package's own files for other builds.

test "a file for another platform is a barrier if it has to do with the family" {
  files = fixtures.files_with(a_switch)
  expect barriers_of(family_of(files + [fixtures.file("a_plan9.go", "var n int")])) == []
  code = each(`type s int; func (s) isDisruption() {}`, `type s struct{ delay }`, `var f = name`)
  expect barriers_of(family_of(files + [fixtures.file("a_plan9.go", code)]))
    == ["unbuilt a_plan9.go kinds.go:3"]
}

test "a file for another platform can also get at the family through a method" {
  board = `
    type board struct{}
    func (board) first() delay { return delay{} }
    func (board) show(d disruption) { name(d) }
    func (board) clear() {}
    `
  files = fixtures.files_with("{a_switch}\n{board}")
  expect barriers_of(
    family_of(files + [fixtures.file("a_plan9.go", `func f(b board) { b.clear() }`)])
  ) == []

  pointer = fixtures.file("a_plan9.go", `func f(b board) { d := b.first(); b.show(&d) }`)
  expect barriers_of(family_of(files + [pointer])) == ["unbuilt a_plan9.go kinds.go:3"]
}

test "a file for another platform can also get at the family through aliases" {
  files = fixtures.files_with("{a_switch}\ntype late = delay; type event = disruption; var e event")
  pointer = fixtures.file("a_plan9.go", `func init() { e = &late{} }`)
  expect barriers_of(family_of(files + [pointer])) == ["unbuilt a_plan9.go kinds.go:3"]
}

test "an external test for another platform can see into package main" {
  outside_test = golang.File { name: "a_plan9_test.go", source: "package main_test" }
  expect barriers_of(family_of([program(""), outside_test])) == ["open Coded main.go:2"]
}

// What importers do, with --whole-module.

// The library's family, when desk imports it and has this code.
fn imported_by_desk(library: Str, code: Str) -> Family {
  family_in(library, [("desk/desk.go", "import \"air/ops\"; {code}")])
}

test "an importer's type is a barrier if it gets into the interface, even in a test" {
  (path, subject, at) = each(
    ("desk/desk.go", "desk.fake", "../desk/desk.go"),
    ("desk/desk_test.go", "desk.fake", "../desk/desk_test.go"),
    ("desk/x_test.go", "desk_test.fake", "../desk/x_test.go"),
    ("ops/x_test.go", "ops_test.fake", "x_test.go"),
  )
  declared = `import "air/ops"; type fake struct{ ops.Delay }`
  way = each(
    `func f() { ops.Severity(fake{}) }`,
    `var x any = fake{}; var d = x.(ops.Disruption)`,
    `type event interface{ ops.Disruption }; var e event = fake{}`,
    `func send[T ops.Disruption](t T) { ops.Severity(t) }; var f = send[fake]`,
  )
  expect barriers_of(family_in(fixtures.library, [(path, declared)])) == []
  expect barriers_of(family_in(fixtures.library, [(path, "{declared}\n{way}")]))
    == ["stray {subject} {at}:3"]
}

test "a value may be made in one importer, and asserted in another" {
  files = [
    ("desk/desk.go", `import "air/ops"; func Take(x any) { ops.Severity(x.(ops.Disruption)) }`),
    (
      "gate/gate.go",
      `import ("air/desk"; "air/ops"); func f() { desk.Take(&struct{ ops.Delay }{}) }`,
    ),
  ]
  expect barriers_of(family_in(fixtures.library, files))
    == ["stray *struct\{Delay} ../gate/gate.go:2"]
}

test "importers' uses decide between T and *T" {
  pointer =
    ("desk/desk.go", `import "air/ops"; type late = *ops.Delay; var d ops.Disruption = late(nil)`)
  value = ("gate/x_test.go", `import "air/ops"; var d ops.Disruption = ops.Delay{}`)
  expect family_in(fixtures.library, [value]).members == ["Delay", "Diversion"]
  expect barriers_of(family_in(fixtures.library, [pointer])) == []
  expect family_in(fixtures.library, [pointer]).members == ["*Delay", "Diversion"]
  expect barriers_of(family_in(fixtures.library, [pointer, value]))
    == ["both_forms Delay ../desk/desk.go:2"]
}

test "an importer's interface that embeds the family is no barrier by itself" {
  code =
    `type event interface{ ops.Disruption }; func f(e event) { ops.Severity(e); f(ops.Delay{}) }`
  expect barriers_of(imported_by_desk(each(fixtures.library, fixtures.open_library), code)) == []
}

test "a family whose methods name its package's types is known in each version of the package" {
  library = `
    type Disruption interface{ Cause() Disruption }
    type Delay struct{}
    func (Delay) Cause() Disruption { return nil }
    func Severity(d Disruption) { switch d.(type) {} }
    `
  path = each("desk/desk.go", "ops/x_test.go")
  code = `
    import "air/ops"
    type fake struct{}
    func (fake) Cause() ops.Disruption { return fake{} }
    `
  family = family_in(library, [("ops/own_test.go", ""), (path, code)])
  expect family.barriers[0].reason == :stray and family.barriers[0].subject.ends_with(".fake")
}

test "an importer's assertion, generic code or reflection can fill an open interface" {
  code = each(
    `func f(x any) { ops.Severity(x.(ops.Disruption)) }`,
    `func f(c interface{ Code() }) { ops.Severity(c.(ops.Disruption)) }`,
    `func as[T any](x any) T { return x.(T) }; var d = as[ops.Disruption](1)`,
    `func fill(any); func f(d ops.Disruption) { fill(&d) }`,
  )
  expect barriers_of(imported_by_desk(fixtures.open_library, code))
    == ["asserted Disruption ../desk/desk.go:2"]
  expect barriers_of(imported_by_desk(fixtures.library, code)) == []
}

// Importers' files for other builds.

const desk = `
  import "air/ops"
  type Late = ops.Delay
  type Board struct{}
  func (Board) Show(ops.Disruption) {}
  func (Board) Clear() {}
  func Send[T ops.Disruption]() {}
  func send(ops.Disruption) {}
  `

// The library's family, when gate imports that desk, and a file for another build has this code.
fn with_unbuilt(library: Str, path: Str, code: Str) -> Family {
  family_in(library, [
    ("desk/desk.go", desk),
    ("gate/gate.go", `import _ "air/desk"`),
    (path, code),
  ])
}

test "an importer's file for another build is a barrier if it has to do with the family" {
  (path, place) = each(
    ("gate/a_plan9.go", "../gate/a_plan9.go"),
    ("gate/x_test_plan9_test.go", "../gate/x_test_plan9_test.go"),
    ("tower/a_plan9.go", "../tower/a_plan9.go"),
    ("tower/a_plan9_test.go", "../tower/a_plan9_test.go"),
    ("ops/x_test_plan9_test.go", "x_test_plan9_test.go"),
  )
  code = each(
    `import . "air/ops"; var f = Severity`,
    `import "air/desk"; type strike struct{ desk.Late }`,
    `import "air/desk"; var f = desk.Board{}.Show`,
    `import ("air/desk"; "far"); var f = desk.Send[far.Thing]`,
    `import "encoding/gob"; func f(x any) { gob.Register(x) }`,
  )
  expect barriers_of(with_unbuilt(each(fixtures.library, fixtures.open_library), path, code))
    == ["unbuilt {place} ops.go:3"]
}

test "such a file is no barrier if its words can't mean anything that has to do with the family" {
  code = each(
    `import "air/desk"; var f = desk.Board{}.Clear`,
    `import "air/desk"; func send(b desk.Board) {}`,
    `func Severity(disruption int) {}`,
    `import "reflect"; var same = reflect.DeepEqual`,
  )
  expect barriers_of(with_unbuilt(fixtures.library, "gate/a_plan9.go", code)) == []
  expect barriers_of(with_unbuilt(fixtures.library, "ops/a_plan9.go", `func Show() {}`)) == []
}

test "an importer with no code in this build has all its files looked at, even its tests" {
  code = ("tower/a_plan9.go", `import _ "air/ops"; func run(x any) {}`)
  (path, more) = each(
    ("tower/b_plan9.go", `import "encoding/gob"; func f(x any) { gob.Register(x) }`),
    ("tower/a_test.go", `import "air/ops"; func f() { run(ops.Severity) }`),
  )
  expect barriers_of(family_in(fixtures.library, [code])) == []
  expect barriers_of(family_in(fixtures.library, [code, (path, more)]))
    == ["unbuilt ../{path} ops.go:3"]
}

test "such a file may use its own package's names, or complete a type that has the seal" {
  expect barriers_of(with_unbuilt(fixtures.library, "desk/a_plan9.go", `var f = send`)).size == 1
  expect barriers_of(
    with_unbuilt(fixtures.open_library, "desk/a_plan9.go", `func (Board) Code() {}`)
  ).size == 1

  library = `
    type Disruption interface{ disruption(); Code() }
    type Base struct{}
    type Delay struct{ Base }
    func (Base) disruption() {}
    func (Delay) Code() {}
    func Severity(x any) { switch x.(Disruption).(type) {} }
    `
  files = [
    (
      "desk/desk.go",
      `import "air/ops"; type fake struct{ ops.Base }; func f() { ops.Severity(fake{}) }`,
    ),
    ("desk/a_plan9.go", `func (fake) Code() {}`),
  ]
  expect barriers_of(family_in(library, files)) == ["unbuilt ../desk/a_plan9.go ops.go:3"]
}
