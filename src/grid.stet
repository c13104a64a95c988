// Draws the grid of which case handles which type in each function.
import unicode
import ./dispatch { Held }
import ./plan { Move }
import ./survey { Family, Switch }

const page_width = 100
const column_gap = 2

// Whether a cell's words stand for the clause `chosen`. Cases are counted from 1, without the
// default.
spec fn names_clause(words: [u8], switch: Switch, chosen: Size?) -> Bool {
  at = chosen else return words == "-"
  if at >= switch.clauses.size { return false }
  if switch.clauses[at].patterns.size == 0 { return words == "default" }

  name = "case ".bytes
    + signed_decimal(switch.clauses[..at].count(clause => clause.patterns.size > 0) + 1)
  words == name or (name + " ").is_prefix_of(words)
}

spec fn is_true_cell(words: [u8], switch: Switch, held: Held) -> Bool {
  every chosen: Size? {
    if dispatch.go_runs(switch.clauses, held, chosen) { names_clause(words, switch, chosen) }
  }
}

// The cells of a switch that moves name the very clauses that its methods are made from.
pub proof fn cells_match_move(family: Family, switch: Switch, move: Move) {
  require plan.keeps_cases(family, switch, move)
  claim names_clause(cell(switch, :nil_value), switch, move.nil_clause)
  claim every member in 0..family.members.size {
    names_clause(cell(switch, :member(member)), switch, move.member_clauses[member])
  }
}

// Says which case runs, and how it came to match.
fn cell(switch: Switch, held: Held) -> Text {
  claim is_true_cell(result, switch, held)

  at = dispatch.clause_for(switch.clauses, held) else return "-"
  clause = switch.clauses[at]
  if clause.is_default() { return "default" }

  name = switch.clause_name(at)
  if clause.patterns.first_where(pattern => dispatch.accepts(pattern, held))
      is some(:interface(interface, _)) {
    "{name} via {interface}"
  } else if clause.patterns.size > 1 {
    "{name} shared"
  } else {
    name
  }
}

// A column's heading, and then its cell for each switch.
spec fn is_true_column(cells: [Text], family: Family, heading: Str, held: Held) -> Bool {
  cells.size == family.switches.size + 1
    and cells[0] == heading
    and every at, switch in family.switches { is_true_cell(cells[at + 1], switch, held) }
}

fn column(family: Family, heading: Str, held: Held) -> List<Text> {
  claim is_true_column(result, family, heading, held)

  var cells: List<Text> = [heading]
  for switch in family.switches { cells.push(cell(switch, held)) }
  cells
}

fn columns_of(family: Family) -> List<List<Text>> {
  claim result.size == family.members.size + 1
  claim every member, name in family.members {
    is_true_column(result[member], family, name, :member(member))
  }

  claim is_true_column(result[family.members.size], family, "nil", :nil_value)

  var columns = List<List<Text>>()
  for member, name in family.members { columns.push(column(family, name, :member(member))) }
  columns.push(column(family, "nil", :nil_value))
  columns
}

fn width(cells: [Text]) -> Int {
  (cells.map(text => unicode.display_width(text)).max() else 0) + column_gap
}

// Splits the columns into runs that fit on the page beside the labels.
fn fold(labels: [Text], columns: [List<Text>]) -> List<List<List<Text>>> {
  claim result.flat_map(run => run) == columns

  var runs = List<List<List<Text>>>(), first = 0, used = width(labels)
  for at, cells in columns {
    if at > first and used + width(cells) > page_width {
      runs.push(copy columns[first..at])
      first = at
      used = width(labels)
    }

    used += width(cells)
  }

  runs.push(copy columns[first..])
  runs
}

spec fn is_row(row: [Text], labels: [Text], columns: [List<Text>], at: Int) -> Bool {
  0 <= at < labels.size
    and row.size == columns.size + 1
    and row[0] == "  ".bytes + labels[at].bytes
    and every index, cells in columns { at < cells.size and row[index + 1] == cells[at] }
}

fn side_by_side(labels: [Text], columns: [List<Text>]) -> List<List<Text>> {
  claim result.size == labels.size and every at, row in result { is_row(row, labels, columns, at) }

  var rows = List<List<Text>>()
  for at, label in labels {
    var row: List<Text> = ["  {label}"]
    for cells in columns { row.push(cells[at]) }
    rows.push(row)
  }

  rows
}

fn labels_of(family: Family) -> List<Text> {
  claim result.size == family.switches.size + 1
  claim every at, switch in family.switches { result[at + 1] == switch.label() }

  var labels: List<Text> = [""]
  for switch in family.switches { labels.push(switch.label()) }
  labels
}

// Has a row for each switch, and a column for each type and for nil. Columns that don't fit on the
// page go in another table below.
pub fn draw(family: Family) -> Text {
  claim result
    == fold(labels_of(family), columns_of(family))
      .map(run => unicode.format_table(side_by_side(labels_of(family), run), []))
      .join("\n")

  labels = labels_of(family)
  runs = fold(labels, columns_of(family))
  runs.map(run => unicode.format_table(side_by_side(labels, run), [])).join("\n")
}
