import ./fixtures { choosing }
import ./golang

fn plan_for(code: Str, choices: Choices = Choices {}) -> Plan {
  decide(fixtures.load(fixtures.files_with(code)).survey(), choices)
}

test "a move gives each type its clause" {
  plan = plan_for(`func f(d disruption) { switch d.(type) { default: case diversion: } }`)
  expect plan.moves == [Move { switch_id: 0, method: "f", member_clauses: [0, 1], nil_clause: 0 }]
}

test "trusting the importers waives embedding, and nothing else" {
  code = `type D = disruption; func f(d D) { switch d.(type) { case delay: } }`
  trusting = Choices { trusts_importers: true }
  expect plan_for(code).moves.is_empty()
  expect plan_for(code, trusting).moves.size == 1
  expect plan_for("{code}; var d D = &delay\{}", trusting).moves.is_empty()
}

test "only the chosen functions' switches move" {
  code = `
    func f(d disruption) { switch d.(type) {} }
    func g(d disruption) { switch d.(type) {} }
    `
  plan = plan_for(code, Choices { only: ["g"] })
  expect plan.moves.map(move => move.switch_id) == [1] and plan.stays.get(0) == :not_chosen
}

test "a switch inside another moves only if that one stays" {
  inner = `switch d.(type) { case delay: }`
  plan = plan_for("func f(d, e disruption) \{ switch e.(type) \{ default: {inner} } }")
  expect plan.moves.size == 1 and plan.stays.get(1) == :nested
  expect plan_for(
    "func f(d disruption, e any) \{ switch e.(type) \{ default: {inner} } }"
  ).moves.size == 1
}

// Says why the first switch in the code stays.
fn outcome(code: Str) -> Text {
  match plan_for(code).stays.get(0) else return "moves" {
    :blocked(found) => "{found.reason} {found.subject}"
    :refused(_) | :elsewhere(_) | :not_chosen | :name_taken(_) | :nested => "unexpected"
  }
}

fn outcome_of_case(before: Str, body: Str, after: Str) -> Text {
  outcome("func f(d disruption) \{ {before}switch d.(type) \{ case delay: {body} }{after} }")
}

test "code that only works inside its own function stays there" {
  expect outcome_of_case("", "defer println()", "") == "own_frame defer"
  expect outcome_of_case("", "if recover() != nil \{}", "") == "own_frame recover"
  expect outcome_of_case("for \{ ", "continue", "; println() }") == "jumps_out continue"
  expect outcome_of_case("all: for \{ ", "break all", " }") == "jumps_out break all"
  expect outcome_of_case("", "goto end", "; end: println()") == "jumps_out goto end"
  expect outcome_of_case("top: ", "goto top", "") == "labeled top"
  expect outcome_of_case("const n = 1; ", "println(n)", "") == "local_name n"
  expect outcome_of_case("type t int; var x []t; ", "println(x)", "") == "unwritable_type []t"
  expect outcome_of_case("nil := d; println(nil); ", "", "") == "redeclared nil"
  expect outcome(
    `func f[T any](d disruption, t T) T { switch d.(type) { case delay: return t }; return t }`
  ) == "unwritable_type T"
  expect outcome(
    `func f(d disruption) (_ int) { switch d.(type) { case delay: return }; return 1 }`
  ) == "blank_result return"
}

test "the same words are no obstacle where they stay inside the clause" {
  body = each(
    `func() { defer func() { recover() }() }()`,
    `for { continue }`,
    `again: for { break again }`,
    `const n = 1; type t int; println(t(n))`,
    `break`,
  )
  expect outcome_of_case("for \{ ", body, "; println() }") == "moves"
  expect outcome_of_case("for \{ ", "continue", " }") == "moves"
}

test "an obstacle only counts in a clause that some type takes" {
  expect outcome_of_case("", "case diversion: default: defer println()", "") == "moves"
  expect outcome_of_case("", "default: defer println()", "") == "own_frame defer"
}

test "a clause's own type is only the reason if no clause has another obstacle" {
  expect outcome_of_case("", "default: type t int", "") == "changed_type t"
  expect outcome_of_case("", "default: type t int; defer println()", "") == "own_frame defer"
}

test "a switch in a file for some platforms stays" {
  code = "//go:build !plan9\n\npackage ops\nfunc f(d disruption) \{ switch d.(type) \{} }"
  files = fixtures.files_with("") + [golang.File { name: "some.go", source: code }]
  expect decide(fixtures.load(files).survey(), Choices {}).stays.get(0)
    is some(:blocked(Finding { reason: :fixed_file, .. }))
}

test "a method doesn't take the name of a field, or of another new method" {
  plan = plan_for(`func minutes(d disruption) { switch d.(type) {}; switch d.(type) {} }`)
  expect plan.moves.map(move => move.method) == ["minutes2", "minutes3"]
}

fn methods(plan: Plan) -> List<(Size, Text)> {
  plan.moves.map(move => (move.switch_id, move.method))
}

test "a chosen name is for the earliest switch in a grid, whichever family that's in" {
  code = `
    type notice interface{ notice() }; func (delay) notice() {}
    func g(d disruption) { switch d.(type) {} }
    func f(x any, n notice, d disruption) {
      switch x.(type) {}
      switch n.(type) {}; switch d.(type) {}
      switch d.(type) {}
    }
    `
  expect methods(plan_for(code, choosing("f", "Go"))) == [(0, "g"), (3, "f"), (4, "f2"), (2, "Go")]
}

test "the line decides between functions that share a name" {
  init = `func init() { switch disruption(nil).(type) {} }`
  files = fixtures.files_with("\n{init}") + [fixtures.file("zone.go", init)]
  expect methods(decide(fixtures.load(files).survey(), choosing("init", "start")))
    == [(0, "init"), (1, "start")]
}

test "an importer's function doesn't get the name of ours that's written the same" {
  own = `type desk int; func (desk) Show(d Disruption) { switch d.(type) {} }`
  other = ("desk/desk.go", `import "air/ops"; func Show(d ops.Disruption) { switch d.(type) {} }`)
  survey = fixtures.load_module("{fixtures.library}\n{own}", [other]).survey()
  expect methods(decide(survey, choosing("desk.Show", "Draw"))) == [(0, "severity"), (1, "Draw")]
}

test "no other method gets a chosen name, even if its switch stays" {
  body = each(`switch d.(type) { default: defer println() }`, `switch any(d).(type) {}`)
  code = "func f(d disruption) \{ switch d.(type) \{} }; func g(d disruption) \{ {body} }"
  expect methods(plan_for(code, choosing("g", "f"))) == [(0, "f2")]
}

const one_switch = `func f(d disruption) { switch d.(type) {} }`

test "a name is taken if one of the family's types has it in any way, in any build" {
  base = `type base struct{}; type strike struct{ delay; *base }`
  other = each(
    fixtures.file("more.go", `type storm struct{ delay; Show int }`),
    fixtures.file("more.go", `type Show int; type storm struct{ delay; Show }`),
    fixtures.file(
      "more.go",
      `type Storm struct{ delay; *Storm; shower }; type shower interface{ Show() }`,
    ),
    fixtures.file("more.go", `func (*diversion) Show(int) {}`),
    fixtures.file("more.go", `func (base) Show() {}`),
    fixtures.file("more_test.go", `type fake struct{ delay; Show int }`),
    fixtures.file("more_plan9.go", `func (base) Show() {}`),
  )
  survey = fixtures.load(fixtures.files_with("{one_switch}\n{base}") + [other]).survey()
  expect decide(survey, choosing("f", "Show")).stays.get(0) == :name_taken("Show")
  expect decide(survey, choosing("f", "isDisruption")).stays.get(0) == :name_taken("isDisruption")
  expect methods(decide(survey, choosing("f", "show"))) == [(0, "show")]
}

test "a name that only an unrelated type has is free" {
  method = each("show", "Show")
  code = "{one_switch}; type board struct\{ {method} int }; type storm struct\{ delay; b board }"
  expect methods(plan_for(code, choosing("f", method))) == [(0, method)]
}

test "a taken name is the last reason, and lets a switch inside move" {
  taken = choosing("f", "minutes")
  expect plan_for(one_switch, Choices { ..taken, only: ["g"] }).stays.get(0) == :not_chosen
  expect plan_for(`func f(d disruption) { switch d.(type) { default: defer f(d) } }`, taken).stays
      .get(0)
    is some(:blocked(_))

  nested =
    plan_for(`func f(d disruption) { switch d.(type) { default: switch d.(type) {} } }`, taken)
  expect nested.stays.get(0) == :name_taken("minutes") and methods(nested) == [(1, "f")]
}
