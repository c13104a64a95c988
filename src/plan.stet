// Decides which switches move into methods, and which clause each type's method is made from.
import ./dispatch
import ./naming { Chosen, ChosenNames, Names }
import ./survey { Family, Finding, Survey, Switch }

pub data Choices {
  // The user's promise that other packages pass in only the types that the grid shows.
  trusts_importers: Bool = false,
  only: List<Text> = [],  // the functions whose switches may move, or all if it's empty
  names: ChosenNames = [],
}

// Each member's method runs the clause at its position in `member_clauses`, or does nothing. nil
// has no methods, so its clause stays in the function.
pub data Move { switch_id: Size, method: Text, member_clauses: List<Size?>, nil_clause: Size? }

pub type Stay =
  | blocked(Finding)
  | refused(Text)           // Go's checks refused the package that this move gave.
  | elsewhere(label: Text)  // The label keeps importers' verdicts from being given as one.
  | not_chosen
  | name_taken(Text)
  | nested  // It's inside another switch that moves, and goes along with that one's clause.

pub data Plan { moves: List<Move> = [], stays: Map<Size, Stay> = Map() }

// Whether each type, and nil, goes on running the clause that Go's switch would have run.
pub spec fn keeps_cases(family: Family, switch: Switch, move: Move) -> Bool {
  move.switch_id == switch.id
    and move.member_clauses.size == family.members.size
    and dispatch.go_runs(switch.clauses, :nil_value, move.nil_clause)
    and every member in 0..family.members.size {
      dispatch.go_runs(switch.clauses, :member(member), move.member_clauses[member])
    }
}

// Whether Go found no way in for a type that the grid doesn't show, apart from the one that the
// user may vouch for.
spec fn is_closed(family: Family, choices: Choices) -> Bool {
  every barrier in family.barriers { barrier.reason is :embeddable and choices.trusts_importers }
}

// Whether the clause at this position runs for this member and nothing else, not even nil.
spec fn runs_only_for(family: Family, switch: Switch, at: Size, member: Size) -> Bool {
  not dispatch.go_runs(switch.clauses, :nil_value, at) and every other in 0..family.members.size {
    other == member or not dispatch.go_runs(switch.clauses, :member(other), at)
  }
}

// Whether neither the switch nor any clause that would go into a method has an obstacle. A type
// that a clause declares is one, unless it would be declared just once, and had no type arguments.
spec fn is_unobstructed(family: Family, switch: Switch) -> Bool {
  switch.obstacles.size == 0 and every member in 0..family.members.size {
    every at, clause in switch.clauses {
      if dispatch.go_runs(switch.clauses, :member(member), at) {
        clause.obstacles.size == 0
          and (clause.own_type is none
            or (not switch.is_generic and runs_only_for(family, switch, at, member)))
      }
    }
  }
}

// So no move copies a type's declaration, leaves one behind for nil, or takes one out of generic
// code.
pub proof fn keeps_types(family: Family, switch: Switch, move: Move) {
  require is_unobstructed(family, switch) and keeps_cases(family, switch, move)

  claim every member in 0..family.members.size {
    every at, clause in switch.clauses {
      if move.member_clauses[member] == at and clause.own_type is not none {
        not switch.is_generic
          and move.nil_clause != at
          and every other, taken in move.member_clauses { other == member or taken != at }
      }
    }
  }
}

spec fn is_chosen(switch: Switch, choices: Choices) -> Bool {
  choices.only.size == 0 or choices.only.has(switch.function)
}

// Whether a switch could move under some name, if it were the only one.
spec fn is_suitable(family: Family, switch: Switch, choices: Choices) -> Bool {
  is_closed(family, choices)
    and not switch.is_elsewhere
    and is_unobstructed(family, switch)
    and is_chosen(switch, choices)
}

// Whether the name that the user chose for a switch, if any, is one that none of its types has.
spec fn has_free_name(family: Family, switch: Switch, survey: Survey, choices: Choices) -> Bool {
  every name in choices.names {
    if is_for(name, switch, survey) { not family.member_selectors.has(name.method) }
  }
}

spec fn is_for(name: Chosen, switch: Switch, survey: Survey) -> Bool {
  name.function == switch.function and survey.first_switch_in(name.function) == switch.id
}

// Whether a method has exactly the name that was chosen for its switch, and none of its types has
// that. If none was chosen, nothing at all had its name, and it wasn't chosen for another.
spec fn is_well_named(
  method: Text,
  family: Family,
  switch: Switch,
  survey: Survey,
  choices: Choices,
) -> Bool {
  has_free_name(family, switch, survey, choices)
    and (every name in choices.names { is_for(name, switch, survey) == (name.method == method) })
    and (not survey.unexported_names.has(method)
      or any name in choices.names { name.method == method })
}

spec fn is_safe(move: Move, survey: Survey, choices: Choices) -> Bool {
  any family in survey.families {
    any switch in family.switches {
      is_suitable(family, switch, choices)
        and keeps_cases(family, switch, move)
        and is_well_named(move.method, family, switch, survey, choices)
    }
  }
}

spec fn has_distinct_names(moves: [Move]) -> Bool {
  every at, move in moves {
    every earlier in 0..at { moves[earlier].method != move.method }
  }
}

// Whether no switch that moves is inside another that does. Their edits would overlap.
spec fn are_apart(moves: [Move], survey: Survey) -> Bool {
  every family in survey.families {
    every switch in family.switches {
      every inner in moves {
        if inner.switch_id == switch.id {
          every outer in moves { not switch.enclosing.has(outer.switch_id) }
        }
      }
    }
  }
}

// Whether nothing but another's move could keep the switch that has this id in place.
spec fn is_free(id: Size, survey: Survey, choices: Choices, refusals: Map<Size, Text>) -> Bool {
  not refusals.has(id) and any family in survey.families {
    any switch in family.switches {
      switch.id == id
        and is_suitable(family, switch, choices)
        and has_free_name(family, switch, survey, choices)
    }
  }
}

// Whether the kind of reason that's given for a switch to stay is true.
spec fn is_true(
  stay: Stay,
  family: Family,
  switch: Switch,
  survey: Survey,
  choices: Choices,
  refusals: Map<Size, Text>,
) -> Bool {
  match stay {
    :blocked(_) => not (is_closed(family, choices) and is_unobstructed(family, switch))
    :refused(_) => refusals.has(switch.id)
    :elsewhere(_) => switch.is_elsewhere
    :not_chosen => not is_chosen(switch, choices)
    :name_taken(method) => is_suitable(family, switch, choices)
      and not refusals.has(switch.id)
      and family.member_selectors.has(method)
      and any name in choices.names { is_for(name, switch, survey) and name.method == method }
    :nested => any id in switch.enclosing { is_free(id, survey, choices, refusals) }
  }
}

spec fn has_true_reasons(
  plan: Plan,
  survey: Survey,
  choices: Choices,
  refusals: Map<Size, Text>,
) -> Bool {
  every family in survey.families {
    every switch in family.switches {
      if plan.stays.get(switch.id) is some(stay) {
        is_true(stay, family, switch, survey, choices, refusals)
      }
    }
  }
}

spec fn verdict_count(plan: Plan, id: Size) -> Int {
  plan.moves.count(move => move.switch_id == id) + Int(plan.stays.has(id))
}

// Whether each switch either moves, once, or stays.
spec fn has_one_verdict_each(plan: Plan, survey: Survey) -> Bool {
  every family in survey.families {
    every switch in family.switches { verdict_count(plan, switch.id) == 1 }
  }
}

pub spec fn is_sound(plan: Plan, survey: Survey, choices: Choices) -> Bool {
  (every move in plan.moves { is_safe(move, survey, choices) })
    and has_distinct_names(plan.moves)
    and are_apart(plan.moves, survey)
    and has_one_verdict_each(plan, survey)
}

fn member_clauses(family: Family, switch: Switch) -> List<Size?> {
  List.filled_by(
    family.members.size,
    member => dispatch.clause_for(switch.clauses, :member(member)),
  )
}

fn move_of(family: Family, switch: Switch, method: Str) -> Move {
  claim keeps_cases(family, switch, result) and result.method == method

  Move {
    switch_id: switch.id,
    method,
    member_clauses: member_clauses(family, switch),
    nil_clause: dispatch.clause_for(switch.clauses, :nil_value),
  }
}

fn barrier(family: Family, choices: Choices) -> Finding? {
  claim (result is none) == is_closed(family, choices)

  family.barriers.first_where(
    found => not (found.reason is :embeddable and choices.trusts_importers)
  )
}

fn is_shared(family: Family, switch: Switch, at: Size, member: Size) -> Bool {
  claim result == not runs_only_for(family, switch, at, member)

  if dispatch.clause_for(switch.clauses, :nil_value) == at { return true }
  for other in 0..family.members.size {
    if other != member and dispatch.clause_for(switch.clauses, :member(other)) == at { return true }
  }

  false
}

fn obstacle(family: Family, switch: Switch) -> Finding? {
  claim (result is none) == is_unobstructed(family, switch)

  if switch.obstacles.first() is some(found) { return found }
  for member in 0..family.members.size {
    if dispatch.clause_for(switch.clauses, :member(member)) is some(at)
        and switch.clauses[at].obstacles.first() is some(found) {
      return found
    }
  }

  // To Go, each copy of a declaration is another type, and so is each instance of a generic one.
  for member in 0..family.members.size {
    if dispatch.clause_for(switch.clauses, :member(member)) is some(at)
        and switch.clauses[at].own_type is some(found)
        and (switch.is_generic or is_shared(family, switch, at, member)) {
      return found
    }
  }

  none
}

fn chosen_name(switch: Switch, survey: Survey, choices: Choices) -> Text? {
  claim every name in choices.names { is_for(name, switch, survey) == (result == name.method) }
  claim if result is some(method) {
    any name in choices.names { name.method == method }
  }

  name = try choices.names.first_where(name => name.function == switch.function)
  if survey.first_switch_in(name.function) == switch.id { name.method } else { none }
}

// Why a switch stays, whatever becomes of the others.
fn reason_to_stay(
  family: Family,
  switch: Switch,
  survey: Survey,
  choices: Choices,
  refusals: Map<Size, Text>,
) -> Stay? {
  claim (result is none)
    == (is_suitable(family, switch, choices)
      and not refusals.has(switch.id)
      and has_free_name(family, switch, survey, choices))
  claim if result is some(stay) {
    stay is not :nested and is_true(stay, family, switch, survey, choices, refusals)
  }

  if barrier(family, choices) is some(found) { return :blocked(found) }
  if switch.is_elsewhere { return :elsewhere(switch.label()) }
  if obstacle(family, switch) is some(found) { return :blocked(found) }
  if not choices.only.is_empty() and not choices.only.has(switch.function) { return :not_chosen }
  if refusals.get(switch.id) is some(why) { return :refused(why) }
  if chosen_name(switch, survey, choices) is some(method) and family.member_selectors.has(method) {
    return :name_taken(method)
  }

  none
}

fn movable_ids(survey: Survey, choices: Choices, refusals: Map<Size, Text>) -> Set<Size> {
  claim every id: Size { result.has(id) == is_free(id, survey, choices, refusals) }

  var ids = Set<Size>()
  for family in survey.families {
    for switch in family.switches {
      if reason_to_stay(family, switch, survey, choices, refusals) is none { ids.add(switch.id) }
    }
  }

  ids
}

// Whether the switch that has this id is movable, and isn't inside another that is.
spec fn is_outermost(id: Size, survey: Survey, movable: Set<Size>) -> Bool {
  movable.has(id) and every family in survey.families {
    every switch in family.switches {
      if switch.id == id {
        every outer in switch.enclosing { not movable.has(outer) }
      }
    }
  }
}

// Whether a move that has one of the chosen names is of the switch that it was chosen for.
spec fn is_entitled(move: Move, survey: Survey, choices: Choices) -> Bool {
  every name in choices.names {
    if name.method == move.method { survey.first_switch_in(name.function) == move.switch_id }
  }
}

// `refusals` has the switches whose moves have been tried and refused, by id.
pub fn decide(survey: Survey, choices: Choices, refusals: Map<Size, Text> = Map()) -> Plan {
  claim is_sound(result, survey, choices)
  claim every move in result.moves { not refusals.has(move.switch_id) }

  // Nothing stays without a reason, and the kind of reason that's given is true.
  claim has_true_reasons(result, survey, choices, refusals)

  movable = movable_ids(survey, choices, refusals)
  reserved = survey.unexported_names + choices.names.map(name => name.method)
  var plan = Plan {}, names = Names.new(reserved)
  for f, family in survey.families {
    invariant every move in plan.moves { names.taken.has(move.method) }
    invariant every name in reserved { names.taken.has(name) }
    invariant every move in plan.moves { is_entitled(move, survey, choices) }
    invariant every move in plan.moves { is_safe(move, survey, choices) }
    invariant has_true_reasons(plan, survey, choices, refusals)
    invariant every move in plan.moves { is_outermost(move.switch_id, survey, movable) }
    invariant every g, other in survey.families {
      every switch in other.switches { verdict_count(plan, switch.id) == Int(g < f) }
    }

    for s, switch in family.switches {
      invariant every move in plan.moves { names.taken.has(move.method) }
      invariant every name in reserved { names.taken.has(name) }
      invariant every move in plan.moves { is_entitled(move, survey, choices) }
      invariant every move in plan.moves { is_safe(move, survey, choices) }
      invariant has_true_reasons(plan, survey, choices, refusals)
      invariant every move in plan.moves { is_outermost(move.switch_id, survey, movable) }
      invariant every g, other in survey.families {
        every t, each_switch in other.switches {
          verdict_count(plan, each_switch.id) == Int(g < f or (g == f and t < s))
        }
      }

      if reason_to_stay(family, switch, survey, choices, refusals) is some(reason) {
        plan.stays[switch.id] = reason
      } else if switch.enclosing.any(id => movable.has(id)) {
        prove is_true(:nested, family, switch, survey, choices, refusals)
        plan.stays[switch.id] = :nested
      } else {
        method = chosen_name(switch, survey, choices) else names.take_for(switch.function)
        prove every move in plan.moves { move.switch_id != switch.id }
        prove every move in plan.moves { move.method != method }
        prove is_well_named(method, family, switch, survey, choices)
        plan.moves.push(move_of(family, switch, method))
      }
    }
  }

  plan
}
