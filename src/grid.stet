// Draws the grid of which case handles which type in each function.
import unicode
import ./dispatch { Held }
import ./survey { Family, Switch }

const page_width = 100
const column_gap = 2

// Says which case runs, and how it came to match. Cases are counted from 1, without the default.
fn cell(switch: Switch, held: Held) -> Text {
  at = dispatch.clause_for(switch.clauses, held) else return "-"
  clause = switch.clauses[at]
  if clause.is_default() { return "default" }

  name = switch.clause_name(at)
  if clause.patterns.first_where(pattern => dispatch.accepts(pattern, held))
      is some(:interface(interface, _)) {
    "{name} via {interface}"
  } else if clause.patterns.size > 1 {
    "{name} shared"
  } else {
    name
  }
}

fn column(family: Family, heading: Str, held: Held) -> List<Text> {
  var cells: List<Text> = [heading]
  for switch in family.switches { cells.push(cell(switch, held)) }
  cells
}

fn width(cells: [Text]) -> Int {
  (cells.map(text => unicode.display_width(text)).max() else 0) + column_gap
}

fn side_by_side(labels: [Text], columns: [List<Text>]) -> Text {
  var rows = List<List<Text>>()
  for at, label in labels {
    var row: List<Text> = ["  {label}"]
    for cells in columns { row.push(cells[at]) }
    rows.push(row)
  }

  unicode.format_table(rows, [])
}

// Has a row for each switch, and a column for each type and for nil. Columns that don't fit on the
// page go in another table below.
pub fn draw(family: Family) -> Text {
  var labels: List<Text> = [""]
  for switch in family.switches { labels.push(switch.label()) }

  var columns = List<List<Text>>()
  for member, name in family.members { columns.push(column(family, name, :member(member))) }
  columns.push(column(family, "nil", :nil_value))

  var tables = List<Text>(), first = 0, used = width(labels)
  for at, cells in columns {
    if at > first and used + width(cells) > page_width {
      tables.push(side_by_side(labels, columns[first..at]))
      first = at
      used = width(labels)
    }

    used += width(cells)
  }

  tables.push(side_by_side(labels, columns[first..]))
  tables.join("\n")
}
