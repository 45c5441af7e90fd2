// Runs the real main on a simulated machine. The examples of whole reports and of refusals are in
// end_to_end/, with a file for each topic.
import decimal
import random
import server/scenarios { CommandResult, run_command, start_command, write_file }
import ./draw
import ./model { Case }
import ./plant { Link, Plant }

const works: [u8] = embed "../examples/works.plant"

// Runs the scene on a machine that has the example plant in a file named "works".
pub fn with_tool(scene: fn()) {
  scenarios.run(main, autostart: false, () => {
    write_file("works", works)
    scene()
  })
}

// Runs the command on these two files.
pub fn run_on(description: Str, totals: Str) -> CommandResult {
  write_file("plant", description)
  write_file("readings", totals)
  run_command("plant readings")
}

pub fn refusal(message: Str) -> CommandResult {
  CommandResult { exit_code: 2, stderr: "which-meter: {message}\n" }
}

// The plant's file. A drawn plant's tank is its first link, and so can be declared with its place.
fn description_of(plant: Plant) -> Text {
  var text = "outside {plant.places[0]}\n"
  storage = plant.links[0]
  for name in plant.places[1..] {
    text.add(
      if name == storage.name {
        "tank {name}{meter_of(storage, "gauge")}\n"
      } else {
        "junction {name}\n"
      }
    )
  }

  for pipe in plant.links[1..] {
    ends = "{plant.places[pipe.from]} -> {plant.places[pipe.to]}"
    text.add("pipe {pipe.name} {ends}{meter_of(pipe, "meter")}\n")
  }

  text
}

fn meter_of(link: Link, keyword: Str) -> Text {
  tolerance = link.meter else return ""
  " {keyword} {decimal.text(tolerance.share, 3)}% + {decimal.text(tolerance.margin, 3)}"
}

fn totals_of(case: Case, columns: [Size]) -> Text {
  var text = "day,{columns.map(meter => case.plant.links[meter].name).join(",")}\n"
  for day in case.days {
    cells = columns.map(meter => match day.bands[meter] {
      some(band) => decimal.text((band.low + band.high) / 2, 3)
      none => ""
    })

    text.add("{day.name},{cells.join(",")}\n")
  }

  text
}

test "a drawn plant's files give its report, whatever the columns' order" (seed: u32)
    with scenarios {
  case = draw.either_fault_whole_or_gapped(seed)
  var columns = case.plant.meters(), rng = random.new(seed)
  rng.shuffle(edit columns)
  with_tool(() => {
    expect run_on(description_of(case.plant), totals_of(case, columns))
      == if columns.is_empty() {
        refusal("plant: the plant has no meters")
      } else {
        CommandResult {
          exit_code: if case.days.all(day => model.can_balance(case.plant, day.bands)) {
            0
          } else {
            1
          },
          stdout: report.of_days(case.plant, case.days, diagnose(case.plant, case.days)),
        }
      }
  })
}

test "a reader that goes away ends the tool with 141" with scenarios {
  with_tool(() => {
    process = start_command("works")
    process.close_output()
    expect process.wait_for_exit(1m) == 141
  })
}
