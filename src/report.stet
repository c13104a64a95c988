// What the command prints about a package.
import diff
import ./edits { Edit }
import ./grid
import ./plan { Plan, Stay }
import ./survey { Family, Survey, Switch }

pub const unfinished_notice =
  "An earlier rewrite was cut short, so this starts from the text that it found.\n\n"

fn explain(stay: Stay) -> Text {
  match stay {
    :blocked(finding) => if finding.reason is :embeddable | :open {
      "{finding.text()}; pass --whole-module to check"
    } else {
      finding.text()
    }
    :refused(why) => why
    :elsewhere(_) => "it's in another package"
    :not_chosen => "--only doesn't name it"
    :name_taken(method) => "the name {method} is taken"
    :nested => "it's inside a switch that moves, so run this again afterward"
  }
}

fn staying(switch: Switch, stay: Stay) -> Text { "  {switch.label()} stays: {explain(stay)}\n" }

fn verdict(switch: Switch, plan: Plan) -> Text {
  if plan.stays.get(switch.id) is some(stay) { return staying(switch, stay) }

  move = plan.moves.first_where(move => move.switch_id == switch.id)
    else panic("each switch has a verdict")
  var line = "  {switch.label()} moves to the method {move.method}"
  for at in 0..switch.clauses.size {
    if move.nil_clause != at and not move.member_clauses.has(at) {
      line.add("; {switch.clause_name(at)} can never run, and is dropped")
    }
  }

  "{line}\n"
}

// A reason that keeps every switch in place is given once.
fn verdicts(family: Family, plan: Plan) -> Text {
  if family.switches.size > 1
      and plan.stays.get(family.switches[0].id) is some(stay)
      and family.switches.all(switch => plan.stays.get(switch.id) == stay) {
    return "  All of them stay: {explain(stay)}\n"
  }

  family.switches.map(switch => verdict(switch, plan)).join("")
}

fn family_section(family: Family, plan: Plan) -> Text {
  claim result.contains(grid.draw(family))

  types = family.members.size.with_noun("type", "types")
  switches = family.switches.size.with_noun("switch", "switches")
  heading = "{family.name} ({family.at}): {types}, {switches}"
  "{heading}\n\n{grid.draw(family)}\n{verdicts(family, plan)}"
}

fn others_section(others: [Switch]) -> Text {
  var section = "Other switches\n\n"
  for switch in others {
    if switch.is_elsewhere { section.add(staying(switch, :elsewhere(switch.label()))) }
    for obstacle in switch.obstacles { section.add(staying(switch, :blocked(obstacle))) }
  }

  section
}

pub fn describe(survey: Survey, plan: Plan) -> Text {
  claim every family in survey.families { result.contains(grid.draw(family)) }

  var sections = survey.families.map(family => family_section(family, plan))
  if not survey.others.is_empty() { sections.push(others_section(survey.others)) }
  if sections.is_empty() { "There are no type switches.\n" } else { sections.join("\n") }
}

// A unified diff, whose names are relative to the package's folder.
pub fn patch(changes: [Edit]) -> List<u8> {
  var out = List<u8>()
  for change in changes {
    out.extend("\n--- {change.name}\n+++ {change.name}\n")
    out.extend(diff.unified(change.before, change.after, 3))
  }

  out
}

pub fn conclusion(changes: [Edit], is_written: Bool) -> Text {
  if changes.is_empty() { return "" }

  names = changes.map(change => change.name).join(", ")
  if is_written {
    "\nRewrote {names}.\n"
  } else {
    "\nNothing was written. --write would rewrite {names}.\n"
  }
}
