// Draws the grid of which case handles which type in each function.
import unicode
import ./dispatch { Held }
import ./plan { Move }
import ./survey { Family, Switch }

const page_width = 100
const column_gap = 2

// Whether a cell's words stand for the clause `chosen`. Cases are counted from 1, without the
// default.
spec fn names_clause(words: [u8], switch: Switch, chosen: Size?) -> Bool {
  at = chosen else return words == "-"
  if at >= switch.clauses.size { return false }
  if switch.clauses[at].patterns.size == 0 { return words == "default" }

  name = "case ".bytes
    + signed_decimal(switch.clauses[..at].count(clause => clause.patterns.size > 0) + 1)
  words == name or (name + " ").is_prefix_of(words)
}

spec fn is_true_cell(words: [u8], switch: Switch, held: Held) -> Bool {
  every chosen: Size? {
    if dispatch.go_runs(switch.clauses, held, chosen) { names_clause(words, switch, chosen) }
  }
}

// The cells of a switch that moves name the very clauses that its methods are made from.
pub proof fn cells_match_move(family: Family, switch: Switch, move: Move) {
  require plan.keeps_cases(family, switch, move)
  claim names_clause(cell(switch, :nil_value), switch, move.nil_clause)
  claim every member in 0..family.members.size {
    names_clause(cell(switch, :member(member)), switch, move.member_clauses[member])
  }
}

// Says which case runs, and how it came to match.
fn cell(switch: Switch, held: Held) -> Text {
  claim is_true_cell(result, switch, held)

  at = dispatch.clause_for(switch.clauses, held) else return "-"
  clause = switch.clauses[at]
  if clause.is_default() { return "default" }

  name = switch.clause_name(at)
  if clause.patterns.first_where(pattern => dispatch.accepts(pattern, held))
      is some(:interface(interface, _)) {
    "{name} via {interface}"
  } else if clause.patterns.size > 1 {
    "{name} shared"
  } else {
    name
  }
}

fn column(family: Family, heading: Str, held: Held) -> List<Text> {
  var cells: List<Text> = [heading]
  for switch in family.switches { cells.push(cell(switch, held)) }
  cells
}

fn width(cells: [Text]) -> Int {
  (cells.map(text => unicode.display_width(text)).max() else 0) + column_gap
}

fn side_by_side(labels: [Text], columns: [List<Text>]) -> Text {
  var rows = List<List<Text>>()
  for at, label in labels {
    var row: List<Text> = ["  {label}"]
    for cells in columns { row.push(cells[at]) }
    rows.push(row)
  }

  unicode.format_table(rows, [])
}

// Has a row for each switch, and a column for each type and for nil. Columns that don't fit on the
// page go in another table below.
pub fn draw(family: Family) -> Text {
  var labels: List<Text> = [""]
  for switch in family.switches { labels.push(switch.label()) }

  var columns = List<List<Text>>()
  for member, name in family.members { columns.push(column(family, name, :member(member))) }
  columns.push(column(family, "nil", :nil_value))

  var tables = List<Text>(), first = 0, used = width(labels)
  for at, cells in columns {
    if at > first and used + width(cells) > page_width {
      tables.push(side_by_side(labels, columns[first..at]))
      first = at
      used = width(labels)
    }

    used += width(cells)
  }

  tables.push(side_by_side(labels, columns[first..]))
  tables.join("\n")
}
