import ./fixtures { choosing }
import ./naming { Chosen }

fn settled(files: [File], choices: Choices = Choices {}) -> Outcome {
  package = fixtures.load(files)
  settle(package, package.survey(), choices)
}

fn moved_ids(outcome: Outcome) -> List<Size> { outcome.plan.moves.map(move => move.switch_id) }

const fine = "func fine(d disruption) \{ switch d.(type) \{ case delay: println() } }"

// Moves that Go's checks refuse.

test "a move that wouldn't type-check is given up, and the others are made" {
  // Only a case that no type reaches uses n, and such a case is dropped.
  code = `
    func f(d disruption) {
      n := 1
      switch d.(type) {
      case disruption: switch d.(type) { case delay: }
      case delay: println(n)
      }
    }
    `
  outcome = settled(fixtures.files_with("{code}\n{fine}"))
  expect moved_ids(outcome) == [1, 2]
  expect outcome.plan.stays.get(0) is some(:refused(why))
    and why.contains("declared and not used: n")
}

test "a move is given up if it would let a variable be read before it's set" {
  code = `
    var first = cost(delay{})
    var rate = lookUp()
    func lookUp() int { return 7 }
    func cost(d disruption) int { switch d.(type) { case delay: return rate }; return 0 }
    `
  outcome = settled(fixtures.files_with("{code}\n{fine}"))
  expect moved_ids(outcome) == [1]
  expect outcome.plan.stays.get(0)
    == :refused("the package's variables would be initialized in another order")
}

test "a move is given up if it would break the package's tests" {
  twin = `type twin interface{ isDisruption() }; func same(t twin) disruption { return t }`
  files = fixtures.files_with(fine) + [fixtures.file("ops_test.go", twin)]
  outcome = settled(files)
  expect outcome.plan.moves.is_empty() and outcome.checked.files == files
}

test "a move is given up if it would break an importer, and the others are made" {
  path = each("desk/desk.go", "desk/desk_test.go", "desk/x_test.go", "ops/x_test.go")
  code = `
    type Notice interface{ notice() }
    type Memo struct{}
    func (Memo) notice() {}
    func Post(n Notice) { switch n.(type) { case Memo: } }
    type Sealed interface{ disruption() }
    `
  twin = `import "air/ops"; func f(s ops.Sealed) { ops.Severity(s) }`
  package = fixtures.load_module("{fixtures.library}\n{code}", [(path, twin)])
  outcome = settle(package, package.survey(), Choices {})
  expect moved_ids(outcome) == [1]
  expect outcome.plan.stays.get(0) is some(:refused(why))
    and why.starts_with("the new package wouldn't pass type checking: ")
    and why.contains("{path.trim_prefix("ops/")}:2:")
}

test "exactly the moves that are at fault are given up" (faults: [Bool; 5]) {
  var code = "", expected = List<Size>()
  for id, is_faulty in faults {
    reached = if is_faulty { "" } else { "println(n)" }
    code.add(
      "func f{id}(d disruption) \{ n := 1; switch d.(type) \{ case any: {reached}; case delay: println(n) } }\n"
    )
    if not is_faulty { expected.push(id) }
  }

  expect moved_ids(settled(fixtures.files_with(code))) == expected
}

test "a type in a test gets its method there, and a generated one beside the interface" {
  generated = "// Code generated by hand. DO NOT EDIT.\npackage ops\ntype storm struct\{ delay }"
  files = fixtures.files_with(fine) + [
    fixtures.file("ops_test.go", "type fake struct\{ delay }"),
    File { name: "storm.go", source: generated },
  ]
  changed = settled(files).checked.files.filter(file => not files.has(file))
  expect changed.map(file => file.name) == ["kinds.go", "ops.go", "ops_test.go"]
  expect changed[0].source.contains("func (storm) fine()")
    and changed[2].source.contains("func (fake) fine()")
}

// Builds with other tags, other platforms, or no tests.

const rebooking = `
  type base struct{}
  type strike struct{ base }
  func (strike) isDisruption() {}
  func rebooks(d disruption) bool { switch d.(type) { case rebookable: return true }; return false }
  `

const rebookable = `type rebookable interface{ rebook() }`

test "a switch stays if a type only matches one of its cases in some builds" {
  files = fixtures.files_with("{rebooking}\n{rebookable}\n{fine}")
  method = each(
    fixtures.file("ops_test.go", `func (delay) rebook() {}`),
    fixtures.file_for("!lean", "full.go", `func (delay) rebook() {}`),
    fixtures.file("ops_plan9.go", `func (base) rebook() {}`),
  )
  expect moved_ids(settled(files)) == [0, 1]
  expect moved_ids(settled(files + [method])) == [1]
}

test "a switch stays if one of its cases is another interface in another build" {
  files = fixtures.files_with("{rebooking}\n{fine}") + [
    fixtures.file_for("!plan9", "usual.go", rebookable),
    fixtures.file_for("plan9", "other.go", `type rebookable interface{}`),
  ]
  expect moved_ids(settled(files)) == [1]
}

test "a switch stays if a clause uses a variable that has another type in another build" {
  code = `func f(d disruption) { h := open(); switch d.(type) { case delay: println(h) } }`
  files = fixtures.files_with("{code}\n{fine}")
    + [fixtures.file_for("!plan9", "usual.go", `func open() int`)]
  other = each(`func open() string`, `import "syscall"; func open() syscall.Note`)
  expect moved_ids(settled(files + [fixtures.file("ops_plan9.go", other)])) == [1]
  expect moved_ids(settled(files + [fixtures.file("ops_plan9.go", `func open() int`)])) == [0, 1]

  // With no `open` at all, there's no such build to break.
  expect moved_ids(settled(files)) == [0, 1]
}

// Says which switches move if a clause counts in a `meter`, and two builds declare these as well.
fn moved_with_meter(count: Str, usual: Str, other: Str) -> List<Size> {
  code = "func f(d disruption, m meter) \{ switch d.(type) \{ case delay: {count} } }"
  types = `type meter struct{ *near; far }; type far struct{ deep }; type deep struct{ n int }`
  files = fixtures.files_with("{code}\n{fine}\n{types}") + [
    fixtures.file_for("!debug", "usual.go", usual),
    fixtures.file_for("debug", "other.go", other),
  ]
  moved_ids(settled(files))
}

test "what's behind a pointer only counts if it decides whether the variable itself changes" {
  usual = `type near struct{ n int }`
  expect moved_with_meter("m.n++", usual, `type near struct{ n, more int }`) == [0, 1]
  expect moved_with_meter("m.n++", usual, `type near struct{}`) == [1]
}

test "a method that only one build has is no obstacle unless the function calls it" {
  usual = `type near struct{}; func (near) add() {}`
  expect moved_with_meter("m.add()", usual, "{usual}; func (*meter) dump() \{}") == [0, 1]
  expect moved_with_meter("m.add()", usual, "{usual}; func (*meter) add() \{}") == [1]
}

test "a function that can't be checked in full in another build is still compared" {
  code =
    `func f(d disruption, n int) { open()[0] = n; _ = open()[:]; switch d.(type) { default: n++ } }`
  files = fixtures.files_with(code) + [
    fixtures.file_for("!plan9", "usual.go", `func open() []int`),
    fixtures.file("ops_plan9.go", `import "syscall"; func open() syscall.Notes`),
  ]
  expect moved_ids(settled(files)) == [0]
}

test "a move is given up if another build would read a variable before it's set" {
  code = `
    var rate = lookUp()
    func lookUp() int { return 7 }
    func usualCost() int { return cost(delay{}) }
    func cost(d disruption) int { switch d.(type) { case delay: return rate }; return 0 }
    `
  other = fixtures.file("a_plan9.go", `var first = usualCost()`)
  expect moved_ids(settled([other] + fixtures.files_with("{code}\n{fine}"))) == [1]
}

test "a move is given up if another build would no longer compile" {
  code = `
    func blank() [size]int
    func f(d disruption) [size]int { switch d.(type) { default: return blank() } }
    `
  files = fixtures.files_with("{code}\n{fine}") + [
    fixtures.file_for("!wide", "usual.go", `const size = 4`),
    fixtures.file_for("wide", "other.go", `const size = 8`),
  ]
  expect moved_ids(settled(files)) == [1]
}

test "another build is no obstacle just because it can't be checked in full" {
  code =
    each(`import "syscall"; var note syscall.Note`, `import "C"; var n C.int`, `func broken( {`)
  files = fixtures.files_with(fine) + [fixtures.file("ops_plan9.go", code)]
  expect moved_ids(settled(files)) == [0]
}

test "switches stay if there are too many builds to check" {
  tagged = List.filled_by(9, n => fixtures.file_for("tag{n}", "tag{n}.go", ""))
  expect moved_ids(settled(fixtures.files_with(fine) + tagged[..6])) == [0]
  expect settled(fixtures.files_with(fine) + tagged[..each(7, 9)]).plan.stays.get(0)
      is some(:blocked(found))
    and found.reason is :many_builds
}

// Chosen names that could change what the program does.

test "what Go's checks say of a move comes before its name being taken" {
  code = `
    var first = cost(delay{})
    var rate = len(make([]int, 7))
    func cost(d disruption) int { switch d.(type) { case delay: return rate }; return 0 }
    `
  files = fixtures.files_with("{code}\n{fine}")
  expect settled(files, choosing("cost", "minutes")).plan == settled(files).plan
  expect settled(files, choosing("fine", "minutes")).plan.stays.get(1) == :name_taken("minutes")
}

// Says what becomes of the first switch if its method is to have this name.
fn verdict_in(package: Package, function: Str, method: Str) -> Text {
  match settle(package, package.survey(), choosing(function, method)).plan.stays.get(0) {
    none => "moves"
    some(:refused(why)) => why
    some(_) => "unexpected"
  }
}

// The code begins on line 4 of ops.go.
fn verdict_as(method: Str, code: Str, others: [File] = []) -> Text {
  verdict_in(fixtures.load(fixtures.files_with("{fine}\n{code}") + others), "fine", method)
}

test "a switch stays if its name would let a type match another interface" {
  method = each("Show", "show")
  code = each(
    `func f(d disruption) { _, _ = d.(shower) }`,
    `func f(d disruption) { switch d.(type) { case shower: defer println() } }`,
    `func f(d disruption) { _, _ = d.(interface{ disruption; shower }) }`,
    `var x any = &delay{}; var _, ok = x.(shower)`,
    `func f(ds []disruption) any { return ds }; func g(x any) { _ = x.(shower) }`,
    `func is[T any](x any) { _ = x.(T) }; func f(d disruption) { is[shower](d) }`,
    `func f() { type pair struct{ delay; diversion }; _ = any(pair{}).(shower) }`,
  )
  verdict = verdict_as(method, "type shower interface\{ {method}() }; {code}")
  expect verdict.starts_with("the name {method} could change what matches ")
    and verdict.ends_with("(ops.go:4)")
}

test "an interface that has the name is no obstacle if no answer can change" {
  code = each(
    `type shower interface{ Show() }; var x any = delay{}`,
    `func f(x any) { _ = x.(interface{ Show() }) }`,
    `var x any = delay{}; var s = x.(interface{ Show(); Hide() })`,
    `var x any = delay{}; func f(e error) { _ = e.(interface{ Show() }) }`,
    `func f(d disruption) { _ = d.(interface{ Show() int }) }`,
  )
  expect verdict_as("Show", code) == "moves"
}

test "a signature counts however it's written" {
  (result, verdict) = each(("uint8", false), ("octet", false), ("T", false), ("int8", true))
  code = `
    func level(d disruption) byte { switch d.(type) { default: return 1 } }
    type octet = uint8
    func f[T any](d disruption) { _ = d.(interface{ Level() RESULT }) }
    `
  package = fixtures.load(fixtures.files_with(code.replace("RESULT", result)))
  expect (verdict_in(package, "level", "Level") == "moves") == verdict
}

test "a switch stays if its name would make go test refuse an assertion" {
  code = each(`func f(d disruption) { _ = d.(odd) }`, `func f(o odd) { _ = o.(disruption) }`)
  expect verdict_as("Show", "type odd interface\{ Show(int) }; {code}", [
    fixtures.file("a_test.go", ""),
  ]).starts_with("the name Show could change what matches ")
}

test "of two names that together complete an interface, one is given up" {
  code = `
    func hide(d disruption) { switch d.(type) {} }
    func f(d disruption) { _ = d.(interface{ Show(); Hide() }) }
    `
  names: List<Chosen> = [
    Chosen { function: "fine", method: "Show" },
    Chosen { function: "hide", method: "Hide" },
  ]
  expect moved_ids(settled(fixtures.files_with("{fine}\n{code}"), Choices { names })) == [0]
}

const panel = `type lamp struct{}; func (lamp) Show() {}; type panel struct{ lamp }`

test "a switch stays if its method would hide what an embedding type has" {
  (code, subject) = each(
    (`func f() { type row struct{ delay; panel }; row{}.Show() }`, "row"),
    (`type row[T any] struct{ disruption; lamp }`, "row[T any]"),
    (`var row struct{ *delay; panel }`, "struct\{*delay; panel}"),
    (`type row struct{ delay; diversion; panel }`, "row"),
  )
  expect verdict_as("Show", "{panel}; {code}")
    == "the name Show could hide a field or a method of {subject} (ops.go:4)"
}

test "an embedding type may have the name itself" {
  expect verdict_as("Show", "{panel}; func f() \{ type row struct\{ delay; Show int } }") == "moves"
}

test "what an importer embeds or asserts counts too" {
  path = each("desk/desk.go", "desk/x_test.go", "ops/x_test.go")
  (code, harm) = each(
    (`type late = ops.Delay; type row struct{ late; panel }`, "could hide a field or a method of "),
    (`var _, ok = any(ops.Delay{}).(interface{ Show() })`, "could change what matches "),
  )
  source = "import \"air/ops\"; {panel}; {code}"
  package = fixtures.load_module(fixtures.library, [("ops/own_test.go", ""), (path, source[..])])
  expect verdict_in(package, "Severity", "Show").starts_with("the name Show {harm}")
  expect verdict_in(package, "Severity", "Draw") == "moves"
}

test "a name that the standard library looks for is only free while the values keep to the family" {
  (method, result) = each(("String", "string"), ("Error", "string"), ("Unwrap", "[]error"))
  code =
    "func f(d disruption) (r {result}) \{ switch d.(type) \{ default: return *new({result}) } }"
  kept = fixtures.load(fixtures.files_with("{code}; var d disruption = delay\{}"))
  expect verdict_in(kept, "f", method) == "moves"

  way_out = each(`func g() { panic(delay{}) }`, `func New() *diversion`)
  expect verdict_in(fixtures.load(fixtures.files_with("{code}; {way_out}")), "f", method)
    == "the name {method} could make the standard library treat these types differently"
  expect verdict_as(method, way_out) == "moves"  // This one has no result.
}

test "what another build or an unchecked test may do with the name counts" {
  code = `var x any = delay{}; type Shower interface{ Show() }; type shower = interface{ Show(); hide() }`
  other = each(
    fixtures.file("a_plan9.go", `var _, ok = x.(interface{ Show() })`),
    fixtures.file("a_plan9.go", `var _, ok = x.(Shower)`),
    fixtures.file("a_plan9.go", `var _, ok = x.(shower); func (base) hide() {}`),
    File { name: "a_test.go", source: `package ops_test; import "ops"; var s ops.Shower` },
  )
  expect verdict_as("Show", code, [other])
    == "the name Show could make {other.name} treat these types differently"
  expect verdict_as("Draw", code, [other]) == "moves"
}

test "another build may give an embedding type the name, or find it by reflection" {
  code = `var x any = delay{}; type lamp struct{}; var row struct{ delay; lamp }`
  expect verdict_as("Show", code, [fixtures.file("a_plan9.go", `func (lamp) Show() {}`)])
    .starts_with("the name Show could hide a field or a method of struct")

  finder = fixtures.file("a_plan9.go", `import "reflect"; var n = reflect.TypeOf(x).NumMethod()`)
  expect verdict_as("Show", code, [finder])
    == "the name Show could be found by reflection (a_plan9.go)"
  expect verdict_as("show", code, [finder]) == "moves"
}

test "an unrelated type may have the name in another build" {
  other = fixtures.file("a_plan9.go", `type lamp struct{}; func (lamp) Show() {}`)
  expect verdict_as("Show", `var x any = delay{}`, [other]) == "moves"
}
