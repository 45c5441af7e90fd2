// Words the results for the operator.
import decimal
import unicode
import ./advice { Advice, Doubt, Split }
import ./balance { Outcome }
import ./checks { Check, Crossing, Zones }
import ./coverage { Cause }
import ./diagnosis { Diagnosis }
import ./failures
import ./flows { Cell, Note, Scope, Table }
import ./plant { Link, Plant }
import ./ratios { Ratios }
import ./readings { Day }
import ./spell { Fit, Run }
import ./volume

// What the meters can check, whatever they read.
pub fn of_plant(plant: Plant) -> Text {
  join_sections([
    checks_section(plant),
    unchecked_section(plant, coverage.why_unchecked(plant, [])),
  ])
}

pub fn of_days(plant: Plant, days: [Day], diagnosis: Diagnosis) -> Text {
  proved require every day in days { day.is_of(plant) }

  join_sections([
    headline(diagnosis),
    wrong_signs_section(plant, diagnosis.wrong_signs),
    suspects_section(plant, days, diagnosis),
    advice_section(plant, advice.advise(plant, days, diagnosis)),
    low_meters_section(plant, days, diagnosis),
    checks_section(plant),
    unchecked_section(plant, coverage.why_unchecked(plant, days)),
    gaps_section(plant, days),
    mismatches_section(plant, days, diagnosis.outcomes),
    flows_sections(plant, days, diagnosis),
  ])
}

fn headline(diagnosis: Diagnosis) -> Text {
  if not diagnosis.has_mismatch() {
    return "Every day balances within the tolerances. Nobody is accused.\n"
  }

  mismatches = diagnosis.outcomes.count(outcome => outcome is :mismatched(_))
  days = diagnosis.outcomes.size.with_noun("day", "days")
  var text = "The mismatch is beyond the tolerances on {mismatches} of {days}.\n"
  if diagnosis.suspects().is_empty() {
    text.add("No one meter reading high by a constant ratio explains it. Nobody is accused.\n")
  }

  text
}

fn wrong_signs_section(plant: Plant, meters: [Size]) -> Text {
  var rows = List<List<Text>>()
  for meter in meters {
    rows.push([label(plant.links[meter]), "every day balances with its signs reversed"])
  }

  section("Could have the wrong sign", rows)
}

fn suspects_section(plant: Plant, days: [Day], diagnosis: Diagnosis) -> Text {
  var rows = List<List<Text>>()
  for suspect in diagnosis.suspects() {
    rows.append(fit_rows(plant.links[suspect], days, diagnosis.fits[suspect]))
    likes = diagnosis.likes[suspect]
    if not likes.is_empty() {
      rows.push(["", "the checks can't tell it from {labels(plant, likes)}"])
    }
  }

  section("Suspects", rows)
}

fn advice_section(plant: Plant, items: [Advice]) -> Text {
  section("Another meter", items.map(item => advice_row(plant, item)))
}

fn advice_row(plant: Plant, item: Advice) -> List<Text> {
  match item {
    :decisive(split) => ["on {label(plant.links[split.link])}", "would tell {sides(plant, split)}"]
    :in_line => ["in line with a suspect", "would tell that one from all the others"]
    :doubtful(split, doubt) => [
      "on {label(plant.links[split.link])}",
      "might not tell {sides(plant, split)}, as {doubt_text(doubt)} could hide the fault",
    ]
  }
}

fn sides(plant: Plant, split: Split) -> Text {
  "{labels(plant, split.these)} from {labels(plant, split.those)}"
}

table doubt_text(doubt: Doubt) -> Str {
  :tolerances        => "the tolerances"
  :tolerances_or_gap => "the tolerances or a gap"
}

fn low_meters_section(plant: Plant, days: [Day], diagnosis: Diagnosis) -> Text {
  var rows = List<List<Text>>()
  for meter in diagnosis.low_meters() {
    rows.append(fit_rows(plant.links[meter], days, diagnosis.fits[meter]))
  }

  section("Not accused, but could be reading low", rows)
}

fn fit_rows(link: Link, days: [Day], found: Fit?) -> List<List<Text>> {
  fit = found else return [[label(link), "no constant ratio fits it"]]
  when = if fit.run.is_all_of(days) { "every day" } else { run_name(days, fit.run) }
  var rows: List<List<Text>> = [
    [label(link), "explains {when} if it reads {error_range(fit.ratios)}"],
  ]
  if fit.reach.first < fit.run.first {
    rows.push(["", "it could have begun as early as {days[fit.reach.first].name}"])
  }

  if fit.reach.last > fit.run.last {
    rows.push(["", "it could have lasted until {days[fit.reach.last].name}"])
  }

  rows
}

fn run_name(days: [Day], run: Run) -> Text {
  if run.first == run.last {
    days[run.first].name
  } else {
    "{days[run.first].name} to {days[run.last].name}"
  }
}

// The ends are rounded outward, so that the range holds every ratio that fits.
fn error_range(ratios: Ratios) -> Text {
  least = ratios.least.basis_points(:floor)
  most = ratios.most.map(ratio => ratio.basis_points(:ceiling))
    else return "at least {percent(least)} high"
  if ratios.are_high() { "{span(least, most)} high" } else { "{span(-most, -least)} low" }
}

fn span(from: i128, to: i128) -> Text {
  if from == to { percent(from) } else { "{percent(from)} to {percent(to)}" }
}

fn percent(basis_points: i128) -> Text { decimal.text(basis_points, 2) + "%" }

fn checks_section(plant: Plant) -> Text {
  var rows = List<List<Text>>()
  for check in Zones.of(plant).checks() {
    equation = "{terms(plant, check, :enters)} = {terms(plant, check, :leaves)}"
    rows.push([place_names(plant, check) + ":", equation])
  }

  if rows.is_empty() { rows.push(["none"]) }
  section("Checks (in = out)", rows)
}

fn terms(plant: Plant, check: Check, crossing: Crossing) -> Text {
  links = plant.links.filter(link => check.crossing(link) == crossing)
  if links.is_empty() { "0" } else { links.map(link => label(link)).join(" + ") }
}

fn unchecked_section(plant: Plant, causes: [Cause?]) -> Text {
  var rows = List<List<Text>>()
  for at, link in plant.links {
    if causes[at] is some(cause) { rows.push([label(link), cause_text(cause)]) }
  }

  section("Unchecked meters (in no check, so a fault in one would go unseen)", rows)
}

table cause_text(cause: Cause) -> Str {
  :layout => ""
  :gaps   => "gaps leave it out of every day's checks"
}

fn gaps_section(plant: Plant, days: [Day]) -> Text {
  var rows = List<List<Text>>()
  for day in days {
    gaps = day.gaps(plant)
    if not gaps.is_empty() { rows.push([day.name, labels(plant, gaps)]) }
  }

  section("Missing readings", rows)
}

fn mismatches_section(plant: Plant, days: [Day], outcomes: [Outcome]) -> Text {
  var rows: List<List<Text>> = [["day", "check", "in - out", "allowed"]]
  for at, day in days {
    if outcomes[at] is :balanced(_) { continue }
    for failure in failures.find(plant, coverage.zones_on(plant, day), day.bands) {
      rows.push([
        day.name,
        place_names(plant, failure.check),
        volume.text(failure.imbalance.middle()),
        volume.text(failure.imbalance.reach()),
      ])
    }
  }

  if rows.size == 1 { "" } else { section("Mismatches", rows, [:left, :left, :right, :right]) }
}

fn flows_sections(plant: Plant, days: [Day], diagnosis: Diagnosis) -> Text {
  join_sections(flows.scopes(days, diagnosis).map(scope => {
    found = Table.of(plant, days, diagnosis.outcomes, scope)
    flows_section(flows_heading(plant, days, scope), plant, days, found)
  }))
}

fn flows_heading(plant: Plant, days: [Day], scope: Scope) -> Text {
  match scope {
    :every_day => "Flows"
    :outside_spell(_) => "Flows on the other days"
    :at_fault(meter, fit) => {
      heading = "Flows if {label(plant.links[meter])} is at fault"
      if fit.run.is_all_of(days) { return heading }
      preposition = if fit.run.first == fit.run.last { "on" } else { "from" }
      "{heading} {preposition} {as_in_a_cell(run_name(days, fit.run))}"
    }
  }
}

// A day's name may hold a line break or an escape, which a table replaces.
fn as_in_a_cell(text: Str) -> Text { unicode.format_table([[text]], []).trim_suffix("\n") }

fn flows_section(heading: Str, plant: Plant, days: [Day], found: Table) -> Text {
  var header: List<Text> = ["day"]
  for at, link in plant.links {
    header.push(if found.columns[at] == :metered { label(link) } else { label(link) + "*" })
  }

  var rows: List<List<Text>> = [header]
  for entry in found.rows {
    var texts: List<Text> = [days[entry.day].name]
    match entry.cells {
      some(cells) => for cell in cells { texts.push(cell_text(cell)) }
      none => texts.grow_by(plant.links.size, "-")
    }

    rows.push(texts)
  }

  var alignments = List.filled(plant.links.size + 1, unicode.Align.right)
  alignments[0] = :left

  var text = section(heading, rows, alignments)
  for note in found.notes() { text.add("  {note_text(note)}\n") }
  text
}

table cell_text(cell: Cell) -> Text {
  :known(flow)        => volume.text(flow)
  :filled(flow)       => "*" + volume.text(flow)
  :hidden or :on_loop => "?"
}

table note_text(note: Note) -> Str {
  :inferred => "* inferred from the meters"
  :hidden   => "? unknown, as the readings that were taken don't determine it"
  :on_loop  => "? unknown, as it's on a loop that has no meter"
  :no_flows => "- no flows fit that day's readings"
}

fn place_names(plant: Plant, check: Check) -> Text {
  var names = List<Text>()
  for place, name in plant.places {
    if check.is_inside[place] { names.push(name) }
  }

  names.join(", ")
}

fn labels(plant: Plant, links: [Size]) -> Text {
  links.map(link => label(plant.links[link])).join(", ")
}

fn label(link: Link) -> Text {
  match link.kind {
    :pipe => link.name
    :storage => "change({link.name})"
  }
}

// A heading above an indented table, or nothing if there are no rows.
fn section(heading: Str, rows: [List<Text>], alignments: [unicode.Align] = []) -> Text {
  if rows.is_empty() { return "" }
  var text = "{heading}\n"
  for line in unicode.format_table(rows, alignments).lines() { text.add("  {line}\n") }
  text
}

fn join_sections(sections: [Text]) -> Text {
  sections.filter(text => not text.is_empty()).join("\n")
}
