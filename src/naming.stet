// Names the new methods after the functions that they come from, unless the user chooses.
import ./golang { Go }

// What `--name FUNCTION=METHOD` says.
pub data Chosen { function: Text, method: Text }

pub type ChosenNames = List<Chosen> where are_distinct(it)

fn are_distinct(names: [Chosen]) -> Bool {
  every at, name in names {
    every earlier in 0..at {
      names[earlier].function != name.function and names[earlier].method != name.method
    }
  }
}

pub data BadName { message: Text }

fn bad_name(argument: Str, why: Str) -> BadName { BadName { message: "--name {argument}: {why}" } }

spec fn are_read_from(names: [Chosen], arguments: [Text]) -> Bool {
  names.size <= arguments.size and every at, name in names {
    arguments[at].bytes == name.function.bytes + ['='] + name.method.bytes
  }
}

// Reads the values of --name.
pub fn read_chosen(arguments: [Text]) -> ChosenNames {
  // None is lost or changed.
  claim if succeeds {
    result.size == arguments.size and are_read_from(result, arguments)
  }

  var names = List<Chosen>()
  for argument in arguments {
    (function, some(method)) =
      argument.cut('=') else fail bad_name(argument, "expected FUNCTION=METHOD")

    if function.is_empty() { fail bad_name(argument, "there's no FUNCTION") }
    if not Go.is_method_name(method) {
      fail bad_name(argument, "\"{method}\" isn't a legal name for a method")
    }

    for earlier in names {
      if earlier.function == function { fail bad_name(argument, "{function} is given twice") }
      if earlier.method == method { fail bad_name(argument, "{method} is given twice") }
    }

    names.push(Chosen { function, method })
  }

  names
}

// The names that a new method mustn't have. With a name that's already a field's or a method's, a
// type could come to match another interface, or hide something that it embeds.
pub type Names { pub readonly taken: Set<Text> }

const keywords: List<Text> = [
  "break", "case", "chan", "const", "continue", "default", "defer", "else", "fallthrough", "for",
  "func", "go", "goto", "if", "import", "interface", "map", "package", "range", "return", "select",
  "struct", "switch", "type", "var",
]

pub fn Names.new(in_use: [Text]) -> Names {
  claim every name in in_use { result.taken.has(name) }

  var taken = Set.of(in_use)
  taken.extend(keywords)
  Names { taken }
}

fn is_capital(byte: u8) -> Bool { byte is 'A'..='Z' }

// The methods are unexported, so that the package's API stays as it was.
fn unexported(name: Str) -> Text {
  var capitals = name.bytes.find_where(byte => not is_capital(byte)) else name.size
  if capitals == 0 {
    return if name.get(0) is some('a'..='z') { name } else { "handle{name}" }
  }

  // In HTTPStatus, the last capital begins the next word.
  if capitals > 1 and name.get(capitals) is some('a'..='z') { capitals -= 1 }
  "{name[..capitals].lower_ascii()}{name[capitals..]}"
}

fn capitalized(name: Str) -> Text {
  if name.get(0) is some('a'..='z') { "{name[..1].upper_ascii()}{name[1..]}" } else { name }
}

// `function` is such as "Describe" or "Board.Show".
pub fn Names.take_for(edit self, function: Str) -> Text {
  claim not (old @taken).has(result) and @taken.has(result)
  claim every name in old @taken { @taken.has(name) }

  (stem, short) = match function.cut('.') {
    (receiver, some(method)) => ("{unexported(receiver)}{capitalized(method)}", unexported(method))
    (_, none) => (unexported(function), unexported(function))
  }

  var name = short, number = 1
  while @taken.has(name) {
    name = if number == 1 { stem } else { "{stem}{number}" }
    number += 1
  }

  @taken.add(name)
  name
}

test "a method is named after its function" {
  var names = Names.new([])
  expect names.take_for("Describe") == "describe"
  expect names.take_for("ETA") == "eta"
  expect names.take_for("HTTPStatus") == "httpStatus"
  expect names.take_for("Überbuchung") == "handleÜberbuchung"
  expect names.take_for("_") == "handle_"
}

test "a name that's taken is passed over" {
  var names = Names.new(["cost", "show"])
  expect names.take_for("Cost") == "cost2"
  expect names.take_for("Cost") == "cost3"
  expect names.take_for("Type") == "type2"
  expect names.take_for("Board.show") == "boardShow"
  expect names.take_for("Board.Draw") == "draw"
}
