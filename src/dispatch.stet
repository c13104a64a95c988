// Works out which clause of a type switch runs, by the rules of the Go specification.
import ./survey { Clause, Pattern }

// What an interface value can hold. A nil pointer counts as its type, and not as nil.
pub type Held = nil_value | member(Size)

pub spec fn matches(clause: Clause, held: Held) -> Bool {
  match held {
    :nil_value => any pattern in clause.patterns { pattern is :nil_value }
    :member(member) => any pattern in clause.patterns {
      (pattern is :concrete(some(named)) and named == member)
        or (pattern is :interface(_, implementers) and implementers.has(member))
    }
  }
}

// Whether `chosen` is the clause that Go runs: the first that matches, or else the default wherever
// that stands, or else none. Go allows only one default, and this takes the first.
pub spec fn go_runs(clauses: [Clause], held: Held, chosen: Size?) -> Bool {
  at = chosen
    else return every clause in clauses { not matches(clause, held) and clause.patterns.size > 0 }

  at < clauses.size
    and if clauses[at].patterns.size == 0 {
      every clause in clauses { not matches(clause, held) }
        and every earlier in 0..at { clauses[earlier].patterns.size > 0 }
    } else {
      matches(clauses[at], held) and every earlier in 0..at { not matches(clauses[earlier], held) }
    }
}

// So whatever agrees with `go_runs`, as the grid and the moves do, names the same clause.
pub proof fn only_one_runs(clauses: [Clause], held: Held, one: Size?, other: Size?) {
  claim if go_runs(clauses, held, one) and go_runs(clauses, held, other) { one == other }
}

pub fn accepts(pattern: Pattern, held: Held) -> Bool {
  match pattern {
    :nil_value => held is :nil_value
    :concrete(named) => held is :member(member) and named == member
    :interface(_, implementers) => held is :member(member) and implementers.has(member)
  }
}

pub fn clause_for(clauses: [Clause], held: Held) -> Size? {
  claim go_runs(clauses, held, result)

  // nil never runs code that was written for some type alone.
  claim if held is :nil_value and result is some(at) {
    clauses[at].patterns.size == 0 or clauses[at].patterns.has(:nil_value)
  }

  // Nothing slips past a switch that has a default.
  claim if any clause in clauses { clause.patterns.size == 0 } { result is not none }

  clauses.find_where(clause => clause.patterns.any(pattern => accepts(pattern, held)))
    else clauses.find_where(clause => clause.is_default())
}
