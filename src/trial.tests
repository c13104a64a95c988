import ./fixtures

fn settled(files: [File]) -> Outcome {
  package = fixtures.load(files)
  settle(package, package.survey(), Choices {})
}

fn moved_ids(outcome: Outcome) -> List<Size> { outcome.plan.moves.map(move => move.switch_id) }

const fine = "func fine(d disruption) \{ switch d.(type) \{ case delay: println() } }"

test "a move that wouldn't type-check is given up, and the others are made" {
  // Only a case that no type reaches uses n, and such a case is dropped.
  code = `
    func f(d disruption) {
      n := 1
      switch d.(type) {
      case disruption: switch d.(type) { case delay: }
      case delay: println(n)
      }
    }
    `
  outcome = settled(fixtures.files_with("{code}\n{fine}"))
  expect moved_ids(outcome) == [1, 2]
  expect outcome.plan.stays.get(0) is some(:refused(why))
    and why.contains("declared and not used: n")
}

test "a move is given up if it would let a variable be read before it's set" {
  code = `
    var first = cost(delay{})
    var rate = lookUp()
    func lookUp() int { return 7 }
    func cost(d disruption) int { switch d.(type) { case delay: return rate }; return 0 }
    `
  outcome = settled(fixtures.files_with("{code}\n{fine}"))
  expect moved_ids(outcome) == [1]
  expect outcome.plan.stays.get(0)
    == :refused("the package's variables would be initialized in another order")
}

test "a move is given up if it would break the package's tests" {
  twin = `type twin interface{ isDisruption() }; func same(t twin) disruption { return t }`
  files = fixtures.files_with(fine) + [fixtures.file("ops_test.go", twin)]
  outcome = settled(files)
  expect outcome.plan.moves.is_empty() and outcome.checked.files == files
}

test "a type in a test gets its method there, and a generated one beside the interface" {
  generated = "// Code generated by hand. DO NOT EDIT.\npackage ops\ntype storm struct\{ delay }"
  files = fixtures.files_with(fine) + [
    fixtures.file("ops_test.go", "type fake struct\{ delay }"),
    File { name: "storm.go", source: generated },
  ]
  changed = settled(files).checked.files.filter(file => not files.has(file))
  expect changed.map(file => file.name) == ["kinds.go", "ops.go", "ops_test.go"]
  expect changed[0].source.contains("func (storm) fine()")
    and changed[2].source.contains("func (fake) fine()")
}

test "exactly the moves that are at fault are given up" (faults: [Bool; 5]) {
  var code = "", expected = List<Size>()
  for id, is_faulty in faults {
    reached = if is_faulty { "" } else { "println(n)" }
    code.add(
      "func f{id}(d disruption) \{ n := 1; switch d.(type) \{ case any: {reached}; case delay: println(n) } }\n"
    )
    if not is_faulty { expected.push(id) }
  }

  expect moved_ids(settled(fixtures.files_with(code))) == expected
}
