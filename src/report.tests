// These tests read the report back, since that's all that an operator sees.
import random
import ./diagnosis { diagnose }
import ./draw { Fault, PassingFault }
import ./fault
import ./model { Case, Finding }
import ./plant_file
import ./plants
import ./printout { Printout, flow_in, range_in }
import ./ratios { Ratio }
import ./volume { Band, Tolerance }

type Percent = Int where 90 <= it <= 130

test "the printed flows balance exactly at every junction" (seed: u32, percent: Percent) {
  var rng = random.new(seed)
  plant = draw.busy_plant(edit rng)
  faulty = rng.below(plant.links.size)
  whole = draw.days_with(plant, Fault { meter: faulty, percent }, edit rng)
  days = draw.whole_or_gapped(Case { plant, days: whole }, seed).days
  rows = Printout.of(Case { plant, days }).flows()
  expect rows.size >= days.size
  for flows in rows {
    if percent >= 100 and days == whole {
      expect plant.meters().all(meter => flows[meter] is not none)
    }

    for place in 0..plant.places.size {
      var total = 0, is_known = true
      for at, link in plant.links {
        if link.from != place and link.to != place { continue }
        match flows[at] {
          none => is_known = false
          some(flow) => total += if link.from == link.to {
            0
          } else if link.to == place {
            flow
          } else {
            -flow
          }
        }
      }

      if is_known { expect total == 0 }
    }
  }
}

test "with perfect meters, every flow that's printed is the true one" (seed: u32) {
  var rng = random.new(seed)
  var plant = draw.busy_plant(edit rng)
  for meter in plant.meters() { plant = plant.with_meter(meter, Tolerance {}) }
  truth = draw.true_flows(plant, edit rng)
  whole = Day { name: "Mon", bands: draw.bands_for(plant, truth, edit rng) }
  day = draw.whole_or_gapped(Case { plant, days: [whole] }, seed).days[0]
  for link, flow in Printout.of(Case { plant, days: [day] }).flows()[0] {
    expect flow
      == if model.is_determined(model.as_read(plant, day.bands), link) { truth[link] } else { none }
  }
}

test "the largest readings and tolerances don't overflow" {
  plant = plant_file.parse("""
    outside o
    junction j
    pipe a o -> j meter 0.001%
    pipe b j -> o meter 0
    pipe c o -> o meter 100% + 1000000000000
    """)
  days = readings.parse(plant, "day,a,b,c\nMon,1000000000000,0.001,-1000000000000")
  expect Printout.of(Case { plant, days }).flows() == [
    [1, 1, -1_000_000_000_000_000],
    [1_000_000_000_000_000, 1_000_000_000_000_000, -1_000_000_000_000_000],
  ]
}

test "nor does the least ratio, on a day when gaps put no limit on the flow" {
  plant = plant_file.parse(plants.one_junction("0", "0"))
  days = readings.parse(plant, "day,a,b\nMon,1000000000000,0.001\nTue,,1000000000000")
  most = 1_000_000_000_000_000
  expect Printout.of(Case { plant, days }).flows()
    == [[1, 1], [most, most], [most, most], [none, none]]
}

// Makes a literal a List where nothing else says that it isn't an array.
fn row(take cells: List<Text>) -> List<Text> { cells }

fn name_of(plant: Plant, link: Int) -> Text {
  name = plant.links[link].name
  if plant.links[link].kind == :storage { "change({name})" } else { name }
}

fn names_of(plant: Plant, links: [Size], separator: Str = ", ") -> Text {
  links.map(link => name_of(plant, link)).join(separator)
}

// A pipe or a tank, whose name may have any of the marks that the report adds to one.
fn marked_declaration() -> Text {
  name = "{each("", "change(")}t{each("", ")", "*", ")*")}"
  each("tank {name}", "pipe {name} o -> o")
}

test "no two pipes or tanks that are accepted can print alike, whichever of them are inferred" {
  text = "outside o\npipe m o -> o meter 0\n{marked_declaration()}\n{marked_declaration()}"
  plant = plant_file.parse(text) catch _ { return }
  var headings = List<Text>()
  for meter in [none, some(Tolerance {})] {
    fitted = plant.with_meter(1, meter).with_meter(2, meter)
    day = Day { name: "Mon", bands: fitted.links.map(link => link.meter?.band(0)) }
    headings.extend(Printout.of(Case { plant: fitted, days: [day] }).rows("Flows")[0][2..])
  }

  expect Set.of(headings).size == 4
}

// The words for the days that a meter explains: in its finding, and after its table's heading.
fn words_for_days(case: Case, found: Finding) -> (Text, Text) {
  (first, last) = (case.days[found.first].name, case.days[found.last].name)
  if found.last - found.first + 1 == case.days.size { return ("every day", "") }
  if first == last {
    (first, " on {first}")
  } else {
    ("{first} to {last}", " from {first} to {last}")
  }
}

// Takes the meter's rows from the front. Expects them to give the model's days, and the narrowest
// range, in hundredths of a percent, that holds the ratios which explain them.
fn expect_finding(edit rows: List<List<Text>>, case: Case, meter: Size) {
  [name, finding] = rows.remove(0) else panic("a meter's row has two cells")
  expect name == name_of(case.plant, meter)
  found = model.finding(case, meter) else {
    expect finding == "no constant ratio fits it"
    return
  }

  expect finding.starts_with("explains {words_for_days(case, found).0} if it reads ")
  if found.earliest != found.first {
    expect rows.remove(0) == ["it could have begun as early as {case.days[found.earliest].name}"]
  }

  if found.latest != found.last {
    expect rows.remove(0) == ["it could have lasted until {case.days[found.latest].name}"]
  }

  ratios = fault.fitting_ratios(case.plant, case.days[found.first..=found.last], meter)
    else panic("the model found a ratio")
  range = range_in(finding)
  expect not finding.contains("-")
  expect excess(range.0, ratios.least) <= 0 < excess(range.0 + 1, ratios.least)
  expect (range.1 is none) == (ratios.most is none)
  if range.1 is some(end) and ratios.most is some(most) {
    expect excess(end - 1, most) < 0 <= excess(end, most)
  }
}

// Positive if reading this many hundredths of a percent high is more than the ratio.
fn excess(error: Int, ratio: Ratio) -> i128 {
  (10_000 + error) * ratio.denominator - 10_000 * ratio.numerator
}

test "each suspect is printed with its range and its likes, and nobody else is" (seed: u32) {
  case = draw.either_fault_whole_or_gapped(seed)
  plant = case.plant
  printout = Printout.of(case)
  var rows = printout.rows("Suspects")
  for suspect in plant.meters().filter(meter => printout.diagnosis.is_accused[meter]) {
    expect_finding(edit rows, case, suspect)

    likes = plant.meters()
      .filter(other => other != suspect and model.are_alike_in_spell(case, suspect, other))
    if not likes.is_empty() {
      expect rows.remove(0) == ["the checks can't tell it from {names_of(plant, likes)}"]
    }
  }

  expect rows == []
}

test "each other meter that a ratio fits is printed as reading low" (seed: u32) {
  case = draw.either_fault_whole_or_gapped(seed)
  printout = Printout.of(case)
  meters = case.plant.meters()
    .filter(at => printout.diagnosis.fits[at] is not none and not printout.diagnosis.is_accused[at])
  var rows = printout.rows("Not accused")
  for meter in meters {
    expect rows[0][1].ends_with(" low")
    expect_finding(edit rows, case, meter)
  }

  expect rows == []
}

// The position of the day that follows these words in one of the lines, if any has them.
fn day_after(case: Case, lines: [List<Text>], words: Str) -> Size? {
  line = try lines.first_where(cells => cells[0].starts_with(words))
  case.days.find_where(day => line[0] == "{words} {day.name}") else panic("{line[0]}")
}

test "a meter that's off for one run of days is named, with a range and days that hold its fault" (
  seed: u32,
) {
  PassingFault { case: whole, meter, percent, run } = draw.passing_fault(seed)
  case = draw.whole_or_gapped(whole, seed)
  spell = model.spell(case) else return
  name = name_of(case.plant, meter)
  printout = Printout.of(case)
  suspects = printout.rows("Suspects")
  rows = if percent > 100 { suspects } else { suspects + printout.rows("Not accused") }
  at = rows.find_where(cells => cells[0] == name) else panic("{name} isn't named")
  finding = rows[at][1]
  expect finding.starts_with("explains ")
  if finding.starts_with("explains every day") { return }

  (least, most) = range_in(finding)
  error = (percent - 100) * 100
  expect least <= error <= (most else error)

  rest = rows[at + 1..]
  lines = rest[..rest.find_where(cells => cells.size > 1) else rest.size]
  expect (day_after(case, lines, "it could have begun as early as") else spell.0) <= run.first
  expect (day_after(case, lines, "it could have lasted until") else spell.1) >= run.last
}

test "the headline counts the mismatches, and says if nobody is accused" (seed: u32) {
  Case { plant, days } = draw.either_fault_whole_or_gapped(seed)
  printout = Printout.of(Case { plant, days })
  count = days.count(day => not model.can_balance(plant, day.bands))
  expect printout.text.starts_with(
    if count == 0 {
      "Every day balances"
    } else {
      "The mismatch is beyond the tolerances on {count} of {days.size} day"
    }
  )

  expect printout.text.contains("Nobody is accused") == not printout.diagnosis.is_accused.has(true)
}

test "a sign is doubted exactly when reversing that meter turns a mismatch into a balance" (
  seed: u32,
) {
  var rng = random.new(seed)
  Case { plant, days: drawn } = draw.lasting_fault(seed)
  reversed = rng.choice(plant.meters()) else return
  honest = draw.days_with(plant, Fault { meter: reversed, percent: 100 }, edit rng)
  backwards = model.with_signs_reversed(plant, honest, reversed)

  // The signs are all right, all wrong, wrong on some days only, or wrong beside another fault.
  whole =
    each(drawn, backwards, backwards + honest, model.with_signs_reversed(plant, drawn, reversed))
  days = draw.whole_or_gapped(Case { plant, days: whole }, seed).days
  has_mismatch = not days.all(day => model.can_balance(plant, day.bands))
  doubted = plant.meters().filter(
    meter => has_mismatch
      and model.with_signs_reversed(plant, days, meter)
        .all(day => model.can_balance(plant, day.bands))
  )
  expect Printout.of(Case { plant, days }).rows("Could have the wrong sign")
    == doubted.map(meter => row([
      name_of(plant, meter),
      "every day balances with its signs reversed",
    ]))
}

// How advice that might not help has to end.
fn doubt(case: Case) -> Text {
  (first, last) = model.spell(case) else panic("there's no advice without a mismatch")
  if case.days[first..=last].all(day => model.as_read(case.plant, day.bands) == case.plant) {
    ", as the tolerances could hide the fault"
  } else {
    ", as the tolerances or a gap could hide the fault"
  }
}

test "a pipe is printed for two suspects exactly when metering it parts their checks" (seed: u32) {
  case = draw.either_fault_whole_or_gapped(seed)
  plant = case.plant
  printout = Printout.of(case)
  suspects = plant.meters().filter(meter => printout.diagnosis.is_accused[meter])
  var rows = printout.rows("Another meter")
  if suspects.size >= 2 {
    // The doubtful advice comes after all the rest.
    decisive = rows.count(cells => cells[1].starts_with("would tell "))
    expect rows.remove(decisive - 1)
      == ["in line with a suspect", "would tell that one from all the others"]
  }

  var pairs = List<Text>()
  for cells in rows {
    sides = cells[1].strip_prefix("would tell ")
      else cells[1].strip_prefix("might not tell ")?.strip_suffix(doubt(case))
      else panic("{cells[1]}")
    (these, some(those)) = sides.cut_text(" from ") else panic("{cells[1]}")
    for a in these.split_text(", ") {
      for b in those.split_text(", ") {
        pairs.extend(["{cells[0]}: {a} {b}", "{cells[0]}: {b} {a}"])
      }
    }
  }

  var expected = List<Text>()
  for link in plant.unmetered() {
    improved = plant.with_meter(link, Tolerance {})
    for a in suspects {
      for b in suspects {
        if model.are_alike(plant, a, b) and not model.are_alike(improved, a, b) {
          expected.push("on {name_of(plant, link)}: {names_of(plant, [a, b], " ")}")
        }
      }
    }
  }

  expect pairs.sorted() == expected.sorted()
}

// The day's bands, with only the readings that this plant's meters would give.
fn bands_seen_by(plant: Plant, day: Day) -> List<Band?> {
  List.filled_by(day.bands.size, at => if plant.links[at].meter is none {
    none
  } else {
    day.bands[at]
  })
}

fn seen_by(plant: Plant, days: [Day]) -> Case {
  Case { plant, days: days.map(day => Day { name: day.name, bands: bands_seen_by(plant, day) }) }
}

test "a perfect meter that's said to tell suspects apart clears the innocent side" (seed: u32) {
  var rng = random.new(seed)
  plant = draw.busy_plant(edit rng)
  var all_metered = copy plant
  for link in plant.unmetered() { all_metered = all_metered.with_meter(link, Tolerance {}) }

  (is_passing, has_gaps) = (each(false, true), each(false, true))
  for faulty in plant.meters() {
    percent = 103 + rng.below(30)
    run: Run? = if is_passing { Run { first: 1, last: 1 + rng.below(2) } } else { none }
    whole = draw.days_with(all_metered, Fault { meter: faulty, percent, run }, edit rng)

    // The new meter is read on every day.
    var days = copy whole
    for edit day in days {
      for meter in plant.meters() {
        if has_gaps and rng.below(6) == 0 { day.bands[meter] = none }
      }
    }

    for cells in Printout.of(seen_by(plant, days)).rows("Another meter") {
      link =
        plant.unmetered().first_where(at => cells[0] == "on {name_of(plant, at)}") else continue
      sides = cells[1].strip_prefix("would tell ") else continue
      improved = seen_by(plant.with_meter(link, Tolerance {}), days)
      after = diagnose(improved.plant, improved.days)
      expect sides.split_text(" from ").any(
        side => plant.meters().all(
          meter => not side.split_text(", ").has(name_of(plant, meter))
            or (after.fits[meter] is none and not after.is_accused[meter])
        )
      )
    }
  }
}

test "a pipe within a failed check is decisive, if no meter bypasses it" (seed: u32) {
  case = draw.either_fault_whole_or_gapped(seed)
  plant = case.plant
  if not plant.meters().all(meter => model.is_checked(plant, meter)) { return }

  whole_days = case.days.filter(day => model.as_read(plant, day.bands) == plant)
  failed = model.smallest_checks(plant)
    .filter(places => whole_days.any(day => mismatch_row(plant, day, places) is not none))
  for cells in Printout.of(case).rows("Another meter") {
    link = plant.unmetered().first_where(at => cells[0] == "on {name_of(plant, at)}") else continue
    if failed.any(places => places.has(plant.links[link].from)) {
      expect cells[1].starts_with("would tell ")
    }
  }
}

fn place_list(plant: Plant, places: [Size]) -> Text {
  places.map(place => plant.places[place]).join(", ")
}

fn places_in(plant: Plant, list: Str) -> List<Size> {
  list.split_text(", ")
    .map(name => plant.places.find_where(other => other == name) else panic("{name}"))
}

test "the printed checks are the model's" (seed: u32) {
  case = draw.whole_or_gapped(draw.lasting_fault(seed), seed)
  plant = case.plant
  var expected = model.smallest_checks(plant).map(places => {
    sides = [1, -1].map(direction => {
      meters = plant.meters().filter(at => model.direction(plant.links[at], places) == direction)
      if meters.is_empty() { "0" } else { names_of(plant, meters, " + ") }
    })

    row(["{place_list(plant, places)}:", sides.join(" = ")])
  })

  if expected.is_empty() { expected.push(["none"]) }
  expect Printout.of(case).rows("Checks") == expected
}

test "a meter is unchecked exactly when no day's checks include it, and isn't then accused" (
  seed: u32,
) {
  case = draw.either_fault_whole_or_gapped(seed)
  plant = case.plant
  printout = Printout.of(case)
  suspects = printout.rows("Suspects")
  var expected = List<List<Text>>()
  for meter in plant.meters().filter(at => not model.is_ever_checked(case, at)) {
    var cells: List<Text> = [name_of(plant, meter)]
    expect not suspects.any(suspect => suspect[0] == cells[0])
    if model.is_checked(plant, meter) { cells.push("gaps leave it out of every day's checks") }
    expected.push(cells)
  }

  expect printout.rows("Unchecked") == expected
}

test "each day that has gaps is listed with them, and no other is" (seed: u32) {
  case = draw.whole_or_gapped(draw.lasting_fault(seed), seed)
  var expected = List<List<Text>>()
  for day in case.days {
    unread = case.plant.meters().filter(meter => day.bands[meter] is none)
    if not unread.is_empty() { expected.push([day.name, names_of(case.plant, unread)]) }
  }

  expect Printout.of(case).rows("Missing readings") == expected
}

// What enters these places less what leaves, and how far from 0 the tolerances allow that to be.
fn totals(plant: Plant, day: Day, places: [Size]) -> (i128, i128) {
  var difference: i128 = 0, allowed: i128 = 0
  for at, link in plant.links {
    direction = model.direction(link, places)
    if direction == 0 { continue }
    band = day.bands[at] else panic("an unmetered pipe is in a check")
    difference += direction * (band.low + band.high) / 2
    allowed += (band.high - band.low) / 2
  }

  (difference, allowed)
}

// How much these places fail by, which is 0 or less if they pass.
fn fails_by(plant: Plant, day: Day, places: [Size]) -> i128 {
  (difference, allowed) = totals(plant, day, places)
  difference.abs() - allowed
}

// The row that these places should have in the table of mismatches, or none if they pass.
fn mismatch_row(plant: Plant, day: Day, places: [Size]) -> List<Text>? {
  if fails_by(plant, day, places) <= 0 { return none }
  (difference, allowed) = totals(plant, day, places)
  row([day.name, place_list(plant, places), decimal.text(difference, 3), decimal.text(allowed, 3)])
}

test "each failed check is printed with its totals, and then any sums of others that fail" (
  seed: u32,
) {
  whole = each(draw.lasting_fault(seed), draw.noisy_case(seed), draw.trains_case(seed))
  case = draw.whole_or_gapped(whole, seed)
  plant = case.plant
  rows = Printout.of(case).rows("Mismatches")
  var expected: List<List<Text>> = [["day", "check", "in - out", "allowed"]]
  for day in case.days.filter(each_day => not model.can_balance(plant, each_day.bands)) {
    day_checks = model.smallest_checks(model.as_read(plant, day.bands))
    failed = day_checks.filter_map(places => mismatch_row(plant, day, places))
    expected.extend(failed)

    // A sum may be any set of the other places that's joined, and fails by less without any one of
    // its checks.
    var named = failed.flat_map(cells => places_in(plant, cells[1])), first_places = List<Size>()
    while rows.get(expected.size) is some(cells) and cells[0] == day.name {
      places = places_in(plant, cells[1])
      expect not places.has(0) and not places.any(place => named.has(place))
      expect model.are_joined(plant, places)
      for check in day_checks.filter(other => places.has(other[0])) {
        rest = places.filter(place => not check.has(place))
        expect fails_by(plant, day, rest) < fails_by(plant, day, places)
      }

      named.extend(places)
      first_places.push(places[0])
      expected.push(mismatch_row(plant, day, places) else panic("the printed check passes"))
    }

    expect not named.is_empty() and first_places.is_sorted()
  }

  expect rows == if expected.size > 1 { expected } else { [] }
}

test "no set of places fails without one of them being in that day's mismatches" (seed: u32) {
  case = draw.whole_or_gapped(each(draw.noisy_case(seed), draw.trains_case(seed)), seed)
  plant = case.plant
  rows = Printout.of(case).rows("Mismatches")
  for day in case.days {
    named = rows.filter(cells => cells[0] == day.name).flat_map(cells => places_in(plant, cells[1]))
    sets = model.enclosed_sets(model.as_read(plant, day.bands))
    for places in sets.filter(set => not set.any(place => named.has(place))) {
      expect mismatch_row(plant, day, places) is none
    }
  }
}

// Expects a table of flows for just the case's days, that trusts just the meters of `trusted`.
fn expect_flows(rows: [List<Text>], case: Case, trusted: Plant) {
  expect rows.count(cells => cells.size > 1) == case.days.size + 1
  for at, link in trusted.links {
    expect rows[0][at + 1] == name_of(trusted, at) + if link.meter is none { "*" } else { "" }
  }

  var shown_cells = List<Text>(), has_hidden_flow = false
  for number, day in case.days {
    expect rows[number + 1][0] == day.name
    cells = rows[number + 1][1..]
    shown_cells.extend(cells)
    bands = bands_seen_by(trusted, day)
    if not model.can_balance(trusted, bands) {
      expect trusted == case.plant and cells.all(cell => cell == "-")
      continue
    }

    // The flows that are shown have to balance, once those that aren't are chosen to suit.
    shown = cells.map(cell => flow_in(cell).map(flow => Band { low: flow, high: flow }))
    as_read = model.as_read(trusted, bands)
    var exact = copy as_read
    for at, cell in cells {
      expect if model.is_determined(as_read, at) { shown[at] is not none } else { cell == "?" }
      if cell == "?" and model.is_determined(trusted, at) { has_hidden_flow = true }
      flow = shown[at] else continue
      expect cell.starts_with("*") == (trusted.links[at].meter is not none and bands[at] is none)
      exact = exact.with_meter(at, Tolerance {})
      if bands[at] is some(band) { expect band.low <= flow.low <= band.high }
    }

    expect model.can_balance(exact, shown)
  }

  var legend = List<List<Text>>()
  if (rows[0] + shown_cells).any(cell => cell.contains("*")) {
    legend.push(["* inferred from the meters"])
  }

  if has_hidden_flow {
    legend.push(["? unknown, as the readings that were taken don't determine it"])
  } else if trusted.unmetered().any(at => not model.is_determined(trusted, at)) {
    legend.push(["? unknown, as it's on a loop that has no meter"])
  }

  if shown_cells.has("-") { legend.push(["- no flows fit that day's readings"]) }
  expect rows[case.days.size + 1..] == legend
}

test "each suspect that fits, or else each low meter, gets flows that keep the rest in tolerance" (
  seed: u32,
) {
  case = draw.either_fault_whole_or_gapped(seed)
  plant = case.plant
  printout = Printout.of(case)
  fitting = plant.meters().filter(at => printout.diagnosis.fits[at] is not none)
  accused = fitting.filter(at => printout.diagnosis.is_accused[at])
  culprits = if accused.is_empty() { fitting } else { accused }
  var headings = List<Text>(), others = List<Day>()
  for culprit in culprits {
    found = model.finding(case, culprit) else panic("the model has no ratio for {culprit}")
    heading = "Flows if {name_of(plant, culprit)} is at fault{words_for_days(case, found).1}"
    covered = Case { plant, days: case.days[found.first..=found.last] }
    expect_flows(printout.rows(heading), covered, plant.with_meter(culprit, none))
    headings.push(heading)
    if covered.days.size < case.days.size {
      others = case.days[..found.first] + case.days[found.last + 1..]
    }
  }

  if culprits.is_empty() {
    expect_flows(printout.rows("Flows"), case, plant)
    headings.push("Flows")
  }

  if not others.is_empty() {
    heading = "Flows on the other days"
    expect others.all(day => model.can_balance(plant, day.bands))
    expect_flows(printout.rows(heading), Case { plant, days: others }, plant)
    headings.push(heading)
  }

  expect printout.headings("Flows") == headings
}

test "one meter that's off by any constant ratio, down to 0, leaves no day without flows" (
  seed: u32,
) {
  var rng = random.new(seed)
  plant = draw.busy_plant(edit rng)
  percent = each(0, 1 + rng.below(99), 101 + rng.below(200))
  faulty = rng.below(plant.links.size)
  run: Run? = if each(true, false) { none } else { Run { first: 1, last: 1 + rng.below(2) } }
  days = draw.days_with(plant, Fault { meter: faulty, percent, run }, edit rng)
  rows = Printout.of(Case { plant, days }).flows()
  expect rows.size >= days.size
  for flows in rows { expect plant.meters().all(meter => flows[meter] is not none) }
}

// Whether some flow that's less than a thousandth from this one, times some ratio in the printed
// range, is in the reading's band.
fn agrees(flow: Int, reading: Band, range: (Int, Int?)) -> Bool {
  // These are in ten-thousandths. A range with no end gets one that's beyond any drawn reading.
  ratios: [i128; 2] = [10_000 + range.0, 10_000 + (range.1 else 1_000_000_000_000)]
  if ratios[0] == 0 and reading.low <= 0 <= reading.high { return true }
  ratios.any(ratio => ratio * (flow - 1) < reading.high * 10_000)
    and ratios.any(ratio => ratio * (flow + 1) > reading.low * 10_000)
}

test "a meter's flow in its own table agrees with its reading and its printed range" (seed: u32) {
  case = draw.either_fault_whole_or_gapped(seed)
  printout = Printout.of(case)
  findings = printout.rows("Suspects") + printout.rows("Not accused")
  for meter in case.plant.meters() {
    name = name_of(case.plant, meter)
    rows = printout.rows("Flows if {name} is at fault")
    if rows.is_empty() { continue }
    finding = findings.first_where(cells => cells[0] == name) else panic("{name} has no range")
    found = model.finding(case, meter) else panic("the model has no ratio for {name}")
    for number, day in case.days[found.first..=found.last] {
      cell = rows[number + 1][meter + 1]
      if not model.is_determined(model.as_read(case.plant, day.without(meter).bands), meter) {
        expect cell == "?"
        continue
      }

      flow = decimal.read(cell, 3) else panic("{name} has no flow")
      reading = day.bands[meter] else continue
      expect agrees(flow, reading, range_in(finding[1]))
    }
  }
}

test "a day with gaps has the mismatches and the flows that it would with no meters there" (
  seed: u32,
) {
  Case { plant, days } = draw.with_gaps(draw.noisy_case(seed), seed)
  for day in days {
    gapped = Printout.of(Case { plant, days: [day] })
    unmetered = Printout.of(Case { plant: model.as_read(plant, day.bands), days: [day] })
    expect gapped.rows("Mismatches") == unmetered.rows("Mismatches")
    if gapped.rows("Mismatches").is_empty() { expect gapped.flows() == unmetered.flows() }
  }
}
