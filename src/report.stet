// What the command prints about a package.
import ./grid
import ./survey { Family, Survey }

fn family_section(family: Family) -> Text {
  types = family.members.size.with_noun("type", "types")
  switches = family.switches.size.with_noun("switch", "switches")
  "{family.name} ({family.at}): {types}, {switches}\n\n{grid.draw(family)}"
}

pub fn describe(survey: Survey) -> Text {
  var sections = survey.families.map(family => family_section(family))
  if not survey.others.is_empty() {
    var others = "Other switches\n\n"
    for switch in survey.others {
      for obstacle in switch.obstacles {
        others.add("  {switch.label()} stays: {obstacle.text()}\n")
      }
    }

    sections.push(others)
  }

  if sections.is_empty() { "There are no type switches.\n" } else { sections.join("\n") }
}
