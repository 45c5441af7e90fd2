// The command: reads the operator's files, and prints the report.
import cli
import io
import system
import ./diagnosis { diagnose }
import ./plant_file
import ./problem { Problem }
import ./readings
import ./report

// Balances a plant's metered flows, infers the unmetered ones, and finds which single faulty meter
// could explain a mismatch. Exits with 0 if every day balances, 1 if not, and 2 for bad input.
data Options {
  plant: cli.File,      // the pipes, tanks, junctions and meters
  readings: cli.File?,  // the daily totals as CSV; without them, only the checks are listed
}

Options is cli.Cli { plant as "PLANT", readings as "READINGS" }

const exit_mismatch = 1
const exit_bad_input = 2
const exit_lost_output = 3

type BadInput { message: Text }

fn load<T: Owned>(file: cli.File, parse: fn(Str) -> T fails Problem) -> T {
  text = io.read_text(file.path()) catch e { fail BadInput { message: "{e.unquoted()}" } }
  parse(text) catch problem { fail BadInput { message: "{file}: {problem.describe()}" } }
}

fn run(options: Options) -> u8 {
  plant = load(options.plant, text => plant_file.parse(text))
  readings_file = options.readings else return print(report.of_plant(plant), 0)
  days = load(readings_file, text => readings.parse(plant, text))
  diagnosis = diagnose(plant, days)
  exit_code: u8 = if diagnosis.has_mismatch() { exit_mismatch } else { 0 }
  print(report.of_days(plant, days, diagnosis), exit_code)
}

fn print(text: Str, exit_code: u8) -> u8 {
  io.with_stdout(add => add(text)) catch e {
    return complain(exit_lost_output, "the report is incomplete: {e.text()}")
  }

  exit_code
}

fn complain(exit_code: u8, message: Str) -> u8 {
  io.report(exit_code, "which-meter: {system.unquoted_line(message)}")
}

fn main() -> u8 {
  options = cli.read<Options>("which-meter") catch e { return cli.report(e) }
  run(options) catch e { complain(exit_bad_input, e.message) }
}
