const default_clause = Clause { patterns: [] }

fn case_of(take patterns: List<Pattern>) -> Clause { Clause { patterns } }

test "an interface takes a type from a later case that names it" {
  clauses = [case_of([:interface("Late", [0, 2])]), case_of([:concrete(0), :concrete(1)])]
  expect clause_for(clauses, :member(0)) == 0
  expect clause_for(clauses, :member(1)) == 1
  expect clause_for(clauses, :member(3)) is none
}

test "a default comes last, wherever it's written" {
  clauses = [default_clause, case_of([:concrete(0)])]
  expect clause_for(clauses, :member(0)) == 1
  expect clause_for(clauses, :member(1)) == 0
}

test "nil matches no interface, even one that every type implements" {
  everything = case_of([:interface("any", [0, 1])])
  expect clause_for([everything], :nil_value) is none
  expect clause_for([everything, default_clause], :nil_value) == 1
  expect clause_for([default_clause, case_of([:concrete(none), :nil_value])], :nil_value) == 1
}

expect clause_for([], :member(0)) is none
