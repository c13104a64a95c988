import ./fixtures

fn plan_for(code: Str, choices: Choices = Choices {}) -> Plan {
  decide(fixtures.load(fixtures.files_with(code)).survey(), choices)
}

test "a move gives each type its clause" {
  plan = plan_for(`func f(d disruption) { switch d.(type) { default: case diversion: } }`)
  expect plan.moves == [Move { switch_id: 0, member_clauses: [0, 1], nil_clause: 0 }]
}

test "trusting the importers waives embedding, and nothing else" {
  code = `type D = disruption; func f(d D) { switch d.(type) { case delay: } }`
  trusting = Choices { trusts_importers: true }
  expect plan_for(code).moves.is_empty()
  expect plan_for(code, trusting).moves.size == 1
  expect plan_for("{code}; var d D = &delay\{}", trusting).moves.is_empty()
}

test "only the chosen functions' switches move" {
  code = `
    func f(d disruption) { switch d.(type) {} }
    func g(d disruption) { switch d.(type) {} }
    `
  plan = plan_for(code, Choices { only: ["g"] })
  expect plan.moves.map(move => move.switch_id) == [1] and plan.stays.get(0) == :not_chosen
}

test "a switch inside another moves only if that one stays" {
  inner = `switch d.(type) { case delay: }`
  plan = plan_for("func f(d, e disruption) \{ switch e.(type) \{ default: {inner} } }")
  expect plan.moves.size == 1 and plan.stays.get(1) == :nested
  expect plan_for(
    "func f(d disruption, e any) \{ switch e.(type) \{ default: {inner} } }"
  ).moves.size == 1
}
