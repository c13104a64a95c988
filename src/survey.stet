// The facts that Go finds about a package's type switches.

// One of the types in a `case`. A member is a position in its family's list of types.
pub type Pattern =
  | nil_value
  | concrete(member: Size?)  // It's none for a type that isn't in the family.
  | interface(name: Text, implementers: List<Size>)

// A `case`, or the `default` if it has no patterns.
pub data Clause { patterns: List<Pattern> }

pub fn Clause.is_default(self) -> Bool { @patterns.is_empty() }
