// Words the results for the operator.
import unicode
import ./checks { Check, Crossing, Zones }
import ./plant { Link, Plant }

// What the meters can check, whatever they read.
pub fn of_plant(plant: Plant) -> Text {
  join_sections([checks_section(plant), unchecked_section(plant)])
}

fn checks_section(plant: Plant) -> Text {
  rows = Zones.of(plant).checks().map(check => row([
    place_names(plant, check) + ":",
    "{terms(plant, check, :enters)} = {terms(plant, check, :leaves)}",
  ]))
  section("Checks (in = out)", if rows.is_empty() { [row(["none"])] } else { rows })
}

fn terms(plant: Plant, check: Check, crossing: Crossing) -> Text {
  links = plant.links.filter(link => check.crossing(link) == crossing)
  if links.is_empty() { "0" } else { links.map(link => label(link)).join(" + ") }
}

fn unchecked_section(plant: Plant) -> Text {
  section(
    "Unchecked meters (in no check, so a fault in one would go unseen)",
    checks.unchecked_meters(plant).map(meter => row([label(plant.links[meter])])),
  )
}

fn place_names(plant: Plant, check: Check) -> Text {
  var names = List<Text>()
  for place, name in plant.places {
    if check.is_inside[place] { names.push(name) }
  }

  names.join(", ")
}

fn label(link: Link) -> Text {
  match link.kind {
    :pipe => link.name
    :storage => "change({link.name})"
  }
}

fn row(take cells: List<Text>) -> List<Text> { cells }

// A heading above an indented table, or nothing if there are no rows.
fn section(heading: Str, rows: [List<Text>], alignments: [unicode.Align] = []) -> Text {
  if rows.is_empty() { return "" }
  var text = "{heading}\n"
  for line in unicode.format_table(rows, alignments).lines() { text.add("  {line}\n") }
  text
}

fn join_sections(sections: [Text]) -> Text {
  sections.filter(text => not text.is_empty()).join("\n")
}
