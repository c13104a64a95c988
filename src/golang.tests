import ./fixtures
import ./plan

// Returns the code after all of its switches have moved, with spaces in place of tabs.
fn rewritten(code: Str) -> Text {
  package = fixtures.load(fixtures.files_with(code))
  changed = package.rewrite(plan.decide(package.survey(), plan.Choices {}).moves)
  _ = fixtures.load(changed)
  changed.map(file => file.source.trim_prefix("package ops\n")).join("").replace("\t", "  ").trim()
}

test "each type gets its clause as a method, and nil keeps its own in the function" {
  code = `
    func describe(d disruption) string {
      switch v := d.(type) {
      // Only long ones matter.
      case delay:
        if v.minutes > 60 { return "late" } // by the regulations
        return "on time"
      default:
        println(v)
        return "unknown"
      }
    }
    `
  expect rewritten(code) == `
    type disruption interface {
      isDisruption()
      describe() string
    }
    type delay struct{ minutes int }

    // Only long ones matter.
    func (v delay) describe() string {
      if v.minutes > 60 {
        return "late"
      } // by the regulations
      return "on time"
    }

    type diversion struct{ to string }

    func (d2 diversion) describe() string {
      var v disruption = d2
      println(v)
      return "unknown"
    }

    func (delay) isDisruption()     {}
    func (diversion) isDisruption() {}

    func describe(d disruption) string {
      if d == nil {
        v := d
        println(v)
        return "unknown"
      }
      return d.describe()
    }
    `
}

test "a method says whether its clause returned" {
  after = rewritten(
    `func two() (int, error); func f(d disruption) (int, error) { switch d.(type) { case delay: return two() }; return 1, nil }`
  )
  expect after.contains("result1, result2 := two()\n    return result1, result2, true")
  expect after.contains("func (diversion) f() (int, error, bool) \{\n  return 0, nil, false\n}")
  expect after.contains("if d != nil \{\n    if result1, result2, done := d.f(); done \{")
}

test "a variable that a clause assigns to is still the function's" {
  after = rewritten(
    `func f(d disruption) (n int) { switch d.(type) { case delay: n += 6/n; return; default: return 1 } }`
  )
  expect after.contains("func (delay) f(n *int) int \{\n  *n += 6 / *n\n  return *n\n}")
  expect after.contains("return d.f(&n)")
}

test "a clause's own variable still hides the function's" {
  after = rewritten(
    `func f(d disruption, n int) { switch d.(type) { case delay: n++; n, m := 1, 2; println(n, m) } }`
  )
  expect after.contains("\{\n  \{\n    *n++\n    n, m := 1, 2")
}

test "the operand is evaluated once, after the statement before it" {
  after = rewritten(
    `func next(int) disruption; func f() { switch n := 1; next(n).(type) { case delay: } }`
  )
  expect after.contains("\{\n    n := 1\n    if d := next(n); d != nil \{\n      d.f()")
}

test "break and continue still go to the end of the switch" {
  after = rewritten(
    `func f(d disruption) { for { switch d.(type) { case delay: continue; default: break } } }`
  )
  expect after.contains("func (delay) f() \{\n  return\n}")
  expect after.contains("case d == nil:\n      break\n    default:\n      d.f()")
}

fn call_in(before: Str, body: Str, after: Str = "") -> Text {
  code = `
    type tally struct{ n int; byHour [24]int; next *tally }
    func (t *tally) add() {}
    func (t tally) total() int { return t.n }
    `
  function =
    "func f(d disruption, t tally) \{ {before}; switch d.(type) \{ case delay: {body} }; {after} }"
  rewritten("{code}\n{function}").lines().first_where(line => line.contains("d.f("))?.trim()
    else "no call"
}

test "a variable is copied only if the clauses can't tell" {
  expect call_in("t.n++", "println(t.total())", "t.n++") == "d.f(t)"
  expect call_in("", "t.next.n++; t.next.add()") == "d.f(t)"
  expect call_in("", "go func() \{ println(t.n) }()") == "d.f(t)"

  change = each(
    "t = tally\{}",
    "t.n++",
    "t.byHour[1] = 1",
    "t.add()",
    "_ = t.byHour[:]",
    "_ = &t.n",
    "for t.n = range 3 \{}",
  )
  expect call_in("", change) == "d.f(&t)"
  expect call_in("g := func() \{ {change} }", "g(); println(t.n)") == "d.f(&t, g)"
  expect call_in("", "go func() \{ println(t.n) }()", change) == "d.f(&t)"
}

test "a method makes the operand again from its receiver, unless it changes" {
  after =
    rewritten(`func f(d disruption) { switch v := d.(type) { case delay: println(d, v.minutes) } }`)
  expect after.contains("func (v delay) f() \{\n  var d disruption = v\n")
  expect call_in("", "d = nil", "println(d)") == "d.f(&d)"
}

test "an import goes along with the code that needs it" {
  code = `
    import "unsafe"

    func f(d disruption) { switch v := d.(type) { case delay: println(unsafe.Sizeof(v)) } }
    `
  after = rewritten(code)
  expect after.starts_with(`import "unsafe"`) and after.count("import") == 1
  expect rewritten("{code}\n//go:linkname g runtime.g\nfunc g()").contains(`import _ "unsafe"`)
  expect rewritten("{code}\nvar p unsafe.Pointer").count("import") == 2
}

test "a receiver doesn't hide an import that its method uses" {
  package = fixtures.load([
    fixtures.file("kinds.go", "import d \"unsafe\"\nvar p d.Pointer\n{fixtures.disruptions}"),
    fixtures.file(
      "ops.go",
      `import "unsafe"; func f(e disruption) { switch e.(type) { case delay: println(unsafe.Sizeof(e)) } }`,
    ),
  ])
  package.check(package.rewrite(plan.decide(package.survey(), plan.Choices {}).moves))
}

test "a comment among a case's types goes along with the case" {
  code = `
    func f(d disruption) {
      switch d.(type) {
      case delay, // under EU 261
        diversion:
      }
    }
    `
  expect rewritten(code).contains("// under EU 261\nfunc (delay) f()")
}

const spaced_switches: List<Text> = [
  "switch n := 1 ; v := next ( n ) . ( type ) \{ case delay , diversion : println ( v ) ; case nil : }",
  "switch ( d ) . ( type ) \{ case nil , delay : return ; default : break }",
  "switch d . ( type ) \{ }",
  "switch d . ( type ) \{ case delay : return two ( ) }",
]

test "a comment is kept wherever it stands in a switch" {
  words = spaced_switches[each(0..spaced_switches.size)].words().list()
  at = each(0..words.size)
  can_end_line = at > 0 and ["switch", ";", ",", ":", ":=", "(", "\{", "case"].has(words[at - 1])
  comment = if can_end_line { each("/* note */", "// note\n") } else { "/* note */" }
  switch = "{words[..at].join(" ")} {comment} {words[at..].join(" ")}"
  helpers = "func next(int) disruption; func two() (int, int)"
  expect rewritten("{helpers}; func f(d disruption) (a, b int) \{\n{switch}\nreturn }")
    .contains("note")
}

test "a case that can never run takes its own comments with it, and no others" {
  code = `
    func f(d disruption) {
      switch d.(type) { // brace
      // apart

      // dropped above
      case interface{ retired() }: // dropped beside
        println()
        // dropped below
      // last
      }
    }
    `
  after = rewritten(code)
  expect after.contains("  // brace\n  // apart\n  // last\n  if d != nil \{")
  expect not after.contains("dropped")
}

fn with_table(type_name: Str, use: Str) -> Text {
  rewritten(
    "func f(d disruption) \{ var t {type_name}; switch d.(type) \{ case delay: println({use}) } }"
  )
}

test "a large table isn't copied for each call" {
  expect with_table("[1 << 17]int", "t[0]").contains("d.f(&t)")
}

test "whatever its shape, a variable is copied just if it has at most 256 bytes" {
  (shape, use) = each(
    ("[N]byte", "t[0]"),
    ("[1][N]bool", "len(t)"),
    ("struct\{ seats [N]byte }", "t.seats[0]"),
    ("[N]struct\{ n int8 }", "t[0].n"),
  )
  size = each(1, 256, 257, 1_000_000)
  call = if size <= 256 { "d.f(t)" } else { "d.f(&t)" }
  expect with_table(shape.replace("N", "{size}"), use).contains(call)
}

fn refusal_of(files: [(Str, Str)]) -> Text {
  _ = fixtures.load_module(fixtures.library, files) catch Invalid(invalid) {
    return invalid.message
  }

  "accepted"
}

test "an importer that would be refused as FOLDER is refused" {
  (name, code, why) = each(
    ("desk.go", "var n int = true", "../desk/desk.go:2:13: cannot use true"),
    ("desk_test.go", "var n = m", "../desk/desk_test.go:2:9: undefined: m"),
    ("desk.go", "func", "../desk/desk.go:2:6: expected"),
    ("desk.go", `import "C"`, "../desk/desk.go uses cgo"),
    ("desk.go", `import _ "air/ops"; import _ "air/desk"`, "import cycle not allowed"),
  )
  expect refusal_of([("desk/{name}", code)])
    .starts_with("the importer air/desk can't be checked: {why}")
}

test "an importer may have only tests, or only files for another platform" {
  path = each("desk/a_test.go", "desk/x_test.go", "desk/a_plan9_test.go", "desk/a_plan9.go")
  expect refusal_of([(path, `import "air/ops"; var d ops.Delay`)]) == "accepted"
}

test "such an importer's tests are checked, unless they need its code" {
  code = ("desk/a_plan9.go", `import _ "air/ops"; func Run() {}`)
  needy = each(
    ("desk/a_test.go", `var f = Run`),
    ("desk/x_test.go", `import "air/desk"; var f = desk.Run`),
  )
  expect refusal_of([code, needy]) == "accepted"
  expect refusal_of([code, ("desk/a_test.go", `var f = Walk`)]).ends_with("undefined: Walk")
}

test "only a package's external tests see what its own tests add" {
  hook = ("ops/hook_test.go", `func (Delay) Hook() {}`)
  use = `import "air/ops"; var hook = ops.Delay{}.Hook`
  expect refusal_of([hook, ("ops/x_test.go", use)]) == "accepted"
  expect refusal_of([hook, ("desk/desk.go", use)]).contains("has no field or method Hook")
}

test "what an external test imports is checked against the package with its tests" {
  files = [
    ("ops/hook_test.go", "var Hook Delay"),
    ("ops/x_test.go", `import ("air/desk"; "air/ops"); var f = desk.Desk{Late: ops.Hook}`),
    ("desk/desk.go", `import "air/ops"; type Desk struct{ Late ops.Delay }`),
    ("desk/desk_test.go", `import _ "air/crew"; var Hook Desk`),
    ("desk/x_test.go", `import ("air/desk"; "air/gate"); var g = gate.Gate{Desk: desk.Hook}`),
    ("gate/gate.go", `import "air/desk"; type Gate struct{ Desk desk.Desk }`),
    ("crew/crew.go", `import _ "air/ops"`),
    ("crew/crew_test.go", `import _ "air/desk"`),
  ]
  expect refusal_of(files) == "accepted"
}

test "an external test sees each kind of thing that the package's own tests add" {
  (added, use) = each(
    (`func Hook() {}`, `var f = ops.Hook`),
    (`const limit, Limit = 1, 2`, `var n = ops.Limit`),
    (`type ( fake int; Fake = fake )`, `var f ops.Fake`),
    (`func (*Delay) Error() string`, `var e error = &ops.Delay{}`),
    (`type late = Delay; func (late) Error() string`, `var e error = ops.Delay{}`),
  )
  external = "import \"air/ops\"; {use}"
  expect refusal_of([("ops/own_test.go", added), ("ops/x_test.go", external[..])]) == "accepted"
}
