import ./fixtures
import ./golang

fn plan_for(code: Str, choices: Choices = Choices {}) -> Plan {
  decide(fixtures.load(fixtures.files_with(code)).survey(), choices)
}

test "a move gives each type its clause" {
  plan = plan_for(`func f(d disruption) { switch d.(type) { default: case diversion: } }`)
  expect plan.moves == [Move { switch_id: 0, method: "f", member_clauses: [0, 1], nil_clause: 0 }]
}

test "trusting the importers waives embedding, and nothing else" {
  code = `type D = disruption; func f(d D) { switch d.(type) { case delay: } }`
  trusting = Choices { trusts_importers: true }
  expect plan_for(code).moves.is_empty()
  expect plan_for(code, trusting).moves.size == 1
  expect plan_for("{code}; var d D = &delay\{}", trusting).moves.is_empty()
}

test "only the chosen functions' switches move" {
  code = `
    func f(d disruption) { switch d.(type) {} }
    func g(d disruption) { switch d.(type) {} }
    `
  plan = plan_for(code, Choices { only: ["g"] })
  expect plan.moves.map(move => move.switch_id) == [1] and plan.stays.get(0) == :not_chosen
}

test "a switch inside another moves only if that one stays" {
  inner = `switch d.(type) { case delay: }`
  plan = plan_for("func f(d, e disruption) \{ switch e.(type) \{ default: {inner} } }")
  expect plan.moves.size == 1 and plan.stays.get(1) == :nested
  expect plan_for(
    "func f(d disruption, e any) \{ switch e.(type) \{ default: {inner} } }"
  ).moves.size == 1
}

// Says why the first switch in the code stays.
fn outcome(code: Str) -> Text {
  match plan_for(code).stays.get(0) else return "moves" {
    :blocked(found) => "{found.reason} {found.subject}"
    :refused(_) | :not_chosen | :nested => "unexpected"
  }
}

fn outcome_of_case(before: Str, body: Str, after: Str) -> Text {
  outcome("func f(d disruption) \{ {before}switch d.(type) \{ case delay: {body} }{after} }")
}

test "code that only works inside its own function stays there" {
  expect outcome_of_case("", "defer println()", "") == "own_frame defer"
  expect outcome_of_case("", "if recover() != nil \{}", "") == "own_frame recover"
  expect outcome_of_case("for \{ ", "continue", "; println() }") == "jumps_out continue"
  expect outcome_of_case("all: for \{ ", "break all", " }") == "jumps_out break all"
  expect outcome_of_case("", "goto end", "; end: println()") == "jumps_out goto end"
  expect outcome_of_case("top: ", "goto top", "") == "labeled top"
  expect outcome_of_case("const n = 1; ", "println(n)", "") == "local_name n"
  expect outcome_of_case("type t int; var x []t; ", "println(x)", "") == "unwritable_type []t"
  expect outcome_of_case("nil := d; println(nil); ", "", "") == "redeclared nil"
  expect outcome(
    `func f[T any](d disruption, t T) T { switch d.(type) { case delay: return t }; return t }`
  ) == "unwritable_type T"
  expect outcome(
    `func f(d disruption) (_ int) { switch d.(type) { case delay: return }; return 1 }`
  ) == "blank_result return"
}

test "the same words are no obstacle where they stay inside the clause" {
  body = each(
    `func() { defer func() { recover() }() }()`,
    `for { continue }`,
    `again: for { break again }`,
    `const n = 1; type t int; println(t(n))`,
    `break`,
  )
  expect outcome_of_case("for \{ ", body, "; println() }") == "moves"
  expect outcome_of_case("for \{ ", "continue", " }") == "moves"
}

test "an obstacle only counts in a clause that some type takes" {
  expect outcome_of_case("", "case diversion: default: defer println()", "") == "moves"
  expect outcome_of_case("", "default: defer println()", "") == "own_frame defer"
}

test "a switch in a file for some platforms stays" {
  code = "//go:build !plan9\n\npackage ops\nfunc f(d disruption) \{ switch d.(type) \{} }"
  files = fixtures.files_with("") + [golang.File { name: "some.go", source: code }]
  expect decide(fixtures.load(files).survey(), Choices {}).stays.get(0)
    is some(:blocked(Finding { reason: :fixed_file, .. }))
}

test "a method doesn't take the name of a field, or of another new method" {
  plan = plan_for(`func minutes(d disruption) { switch d.(type) {}; switch d.(type) {} }`)
  expect plan.moves.map(move => move.method) == ["minutes2", "minutes3"]
}
