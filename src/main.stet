// The command: reads the operator's files, and prints the report.
import cli
import io
import system
import ./plant_file
import ./problem { Problem }
import ./report

// Lists the checks that a plant's meters give.
data Options {
  plant: cli.File,  // the pipes, tanks, junctions and meters
}

Options is cli.Cli { plant as "PLANT" }

const exit_bad_input = 2
const exit_lost_output = 3

type BadInput { message: Text }

fn load<T: Owned>(file: cli.File, parse: fn(Str) -> T fails Problem) -> T {
  text = io.read_text(file.path()) catch e { fail BadInput { message: "{e.unquoted()}" } }
  parse(text) catch problem { fail BadInput { message: "{file}: {problem.describe()}" } }
}

fn run(options: Options) -> u8 {
  plant = load(options.plant, text => plant_file.parse(text))
  print(report.of_plant(plant), 0)
}

fn print(text: Str, exit_code: u8) -> u8 {
  io.with_stdout(add => add(text)) catch e {
    return complain(exit_lost_output, "the report is incomplete: {e.text()}")
  }

  exit_code
}

fn complain(exit_code: u8, message: Str) -> u8 {
  io.report(exit_code, "which-meter: {system.unquoted_line(message)}")
}

fn main() -> u8 {
  options = cli.read<Options>("which-meter") catch e { return cli.report(e) }
  run(options) catch e { complain(exit_bad_input, e.message) }
}
