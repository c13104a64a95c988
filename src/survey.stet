// The facts that Go finds about a package's type switches.

// One of the types in a `case`. A member is a position in its family's list of types.
pub type Pattern =
  | nil_value
  | concrete(member: Size?)  // It's none for a type that isn't in the family.
  | interface(name: Text, implementers: List<Size>)

// A `case`, or the `default` if it has no patterns. The obstacles keep it out of a method.
pub data Clause {
  patterns: List<Pattern>,
  obstacles: List<Finding> = [],
  own_type: Finding? = none,  // the first new type that it declares
}

pub fn Clause.is_default(self) -> Bool { @patterns.is_empty() }

// Why a switch can't move. Each message follows the name of what it's about.
pub table Reason   | message: Str {
  no_family        | "isn't a plain interface of this package, so outside types could reach the switch"
  local_name       | "can only be named inside the function"
  open             | "has no unexported method, so outside types could implement it"
  asserted         | "is filled from another interface, so outside types could reach it"
  embeddable       | "is visible to other packages, so outside types could embed it"
  stray            | "gets into the interface, and can't be given a method"
  unbuilt          | "isn't built on this platform, so it could add a type to the family unseen"
  many_builds      | "can be built in too many ways to check them all"
  varying_case     | "doesn't match the same types in every build, counting tests, tags and platforms"
  varying_type     | "doesn't have the same type in every build"
  both_forms       | "is used both as a value and as a pointer, and the two would share one method"
  fixed_file       | "is generated, or is only part of some builds"
  borrowed_methods | "has no list of methods of its own to add to"
  no_members       | "has no types to put methods on"
  own_frame        | "would act on the method, and not on the function"
  jumps_out        | "jumps to a place outside the switch"
  labeled          | "is a label on the switch"
  unwritable_type  | "is a type that a method's signature couldn't name"
  changed_type     | "wouldn't be the same type afterward"
  blank_result     | "returns a result that has no name"
  dot_import       | "comes from a dot import"
  redeclared       | "is redeclared, and the new code needs the usual one"
}

// `at` is a place in the source, such as "ops.go:12", here and below.
pub data Finding { reason: Reason, subject: Text, at: Text }

pub fn Finding.text(self) -> Text { "{@subject} {@reason.message} ({@at})" }

pub data Switch {
  id: Size,        // its place among all of the package's switches, and then its importers'
  function: Text,  // such as "describe" or "Board.Show", or an importer's "board.Color"
  at: Text,
  line: Size,
  clauses: List<Clause>,
  obstacles: List<Finding>,
  enclosing: List<Size>,  // the ids of the switches that it's inside
  is_generic: Bool,       // Its function or its receiver has type parameters.
  is_elsewhere: Bool,     // It's in an importer, whose files are never changed.
}

pub fn Switch.label(self) -> Text { "{@function} ({@at})" }

pub fn Switch.clause_name(self, at: Size) -> Text {
  if @clauses[at].is_default() { return "the default" }
  "case {@clauses[..at].count(clause => not clause.is_default()) + 1}"
}

// An interface of the package, the types that it can hold, and the switches over it.
pub data Family {
  name: Text,
  at: Text,
  members: List<Text>,
  member_selectors: List<Text>,  // the names of their fields and methods, in any build
  barriers: List<Finding>,       // what keeps all of its switches in place
  switches: List<Switch>,
}

pub data Survey {
  families: List<Family>,
  others: List<Switch>,  // those that have no grid, each of ours with an obstacle that says why
  unexported_names: List<Text>,  // those that any field or method in the package may have
} where has_distinct_ids(families)

// A move or a verdict names its switch by id alone.
fn has_distinct_ids(families: [Family]) -> Bool {
  every f, family in families {
    every s, switch in family.switches {
      (every earlier in 0..s { family.switches[earlier].id != switch.id })
        and every earlier in 0..f {
          families[earlier].switches.all(other => other.id != switch.id)
        }
    }
  }
}

pub fn Survey.has_switch_in(self, function: Str) -> Bool {
  @others.any(switch => switch.function == function)
    or @families.any(family => family.switches.any(switch => switch.function == function))
}

// The id of the switch that a name chosen for this function is for. An importer's function may be
// written the same as one of ours, but its switches never move.
pub fn Survey.first_switch_in(self, function: Str) -> Size? {
  // If the function has a switch of ours in a grid, it's one that's on no later line.
  claim every family in @families {
    every switch in family.switches {
      if switch.function == function and not switch.is_elsewhere {
        any other in @families {
          any first in other.switches {
            result == first.id
              and first.function == function
              and not first.is_elsewhere
              and first.line <= switch.line
          }
        }
      }
    }
  }

  @families
    .flat_map(family => family.switches.filter(switch => switch.function == function))
    .min_by(switch => (switch.is_elsewhere, switch.line, switch.id))?.id
}
