// The command line. This is the only module that reads files or prints.
import cli
import io
import system
import ./drop_check { DropCheck }
import ./drops { Drops }
import ./exports
import ./layout { Layout }
import ./loads { Loads }
import ./paint
import ./picture
import ./power_circuit { PowerCircuit }
import ./reports
import ./sketch { Sketch }
import ./source { Mistake }

// Follows the light strips in a wiring sketch.
data Options { command: Command }

type Command =
  | numbers(sketch: cli.File)                   // show the number that each lamp answers to
  | load(sketch: cli.File)                      // total the load on each feed and supply
  | drop(sketch: cli.File)                      // estimate the voltage drop and each wire's current
  | map(sketch: cli.File)                       // write each lamp's position, as CSV
  | paint(sketch: cli.File, picture: cli.File)  // write a picture's colors in wiring order, as CSV

Options is cli.Cli { command as "COMMAND" }

const exit_refused: u8 = 1
const exit_input_output: u8 = 2
const exit_power_fault: u8 = 3

type Failure { exit_code: u8, message: Text }
  claim @exit_code != 0

// Passes a file's text to `parse`, and adds the file's name to any mistake that's found.
fn parse_file<T: Owned>(file: cli.File, parse: fn(Str) -> T fails Mistake) -> T {
  text = io.read_text(file.path()) catch error {
    fail Failure { exit_code: exit_input_output, message: "{error.unquoted()}" }
  }

  parse(text) catch mistake { fail refusal(file, mistake) }
}

fn refusal(file: cli.File, mistake: Mistake) -> Failure {
  suffix = if mistake.place is some(place) { ":{place}" } else { "" }
  Failure { exit_code: exit_refused, message: "{file.text()}{suffix}: {mistake.message}" }
}

fn power_fault(file: cli.File, causes: Str) -> Failure {
  Failure { exit_code: exit_power_fault, message: "{file.text()}: {causes}" }
}

fn read_sketch(file: cli.File) -> (Sketch, Layout) {
  parse_file(file, text => {
    drawn = sketch.parse(text)
    plan = Layout.of(drawn)
    (drawn, plan)
  })
}

fn print(output: Str) {
  io.with_stdout(add => add(output)) catch error {
    fail Failure { exit_code: exit_input_output, message: "the output is incomplete: {error}" }
  }
}

fn run(command: Command) {
  // Nothing is printed for a sketch or a picture that's refused.
  claim before print(_) { Layout.of returned _ }
  claim if picture.parse failed _ or paint.values failed _ { print never called }
  claim if DropCheck.of failed _ { print never called }
  claim never uses Stdout except [print]

  // Each step is given what the proved step before it returned.
  claim before reports.load(totals) { last Loads.of returned latest and totals == latest }
  claim before reports.drop(checked) { last DropCheck.of returned latest and checked == latest }
  claim before exports.position_map(lamps) { last Layout.lamps returned listed and lamps == listed }
  claim before paint.values(_, _, lamps) { last Layout.lamps returned listed and lamps == listed }
  claim before exports.color_values(lamps, values) {
    last paint.values(_, _, listed) returned painted and lamps == listed and values == painted
  }

  // No command succeeds without taking its steps, and then printing what they gave.
  claim if succeeds {
    match command {
      :numbers(_) => last reports.numbers returned report and print(report) returned _
      :load(_) => last reports.load returned report and print(report) returned _
      :drop(_) => last reports.drop returned report and print(report) returned _
      :map(_) => last exports.position_map returned rows and print(rows) returned _
      :paint(_, _) => last exports.color_values returned rows and print(rows) returned _
    }
  }

  // Unpowered lamps, and supplies that are overloaded or joined, never end in success.
  claim if succeeds {
    every Loads.of returned totals { totals.is_sound() }
  }

  // Nor does anything that's low, high or hot.
  claim if succeeds {
    every Drops.of returned judged { judged.is_sound() }
  }

  match command {
    :numbers(file) => {
      (_, plan) = read_sketch(file)
      print(reports.numbers(plan))
    }
    :load(file) => {
      (drawn, plan) = read_sketch(file)
      totals = Loads.of(drawn, plan.lamps(), PowerCircuit.of(drawn))
      print(reports.load(totals))
      if not totals.is_sound() { fail power_fault(file, reports.load_fault(totals)) }
    }
    :drop(file) => {
      (drawn, plan) = read_sketch(file)
      checked = DropCheck.of(drawn, plan.lamps()) catch mistake { fail refusal(file, mistake) }
      print(reports.drop(checked))
      if not checked.is_sound() { fail power_fault(file, reports.drop_fault(checked)) }
    }
    :map(file) => {
      (_, plan) = read_sketch(file)
      print(exports.position_map(plan.lamps()))
    }
    :paint(sketch_file, picture_file) => {
      (_, plan) = read_sketch(sketch_file)
      lamps = plan.lamps()
      values = parse_file(picture_file, text => paint.values(picture.parse(text), plan.grid, lamps))
      print(exports.color_values(lamps, values))
    }
  }
}

fn main() -> u8 {
  // Apart from --help, exit code 0 means that the command was run, and succeeded.
  claim if run failed _ { result != 0 }
  claim after cli.read<Options> returned given { run(given.command) called }

  options = cli.read<Options>("lightstrip") catch error { return cli.report(error) }
  run(options.command) catch failure {
    return io.report(failure.exit_code, "lightstrip: {system.unquoted_line(failure.message)}")
  }

  0
}
