// Runs the real main on a simulated machine, and builds the three kinds of answer that it can give.
import server/scenarios { CommandResult, run_command }
import /src/main

pub table Command | arguments: Str {
  numbers         | "numbers wall"
  load            | "load wall"
  drop            | "drop wall"
  map             | "map wall"
  paint           | "paint wall flag"
}

// The sketch is in a file called "wall", and the picture in one called "flag".
pub fn lightstrip(command: Command, wall: Str, flag: Str = "r") -> CommandResult {
  var answer: CommandResult? = none
  scenarios.run(main.main, autostart: false, files: [("wall", wall), ("flag", flag)], () => {
    answer = run_command(command.arguments)
  })

  answer else panic("the scene was run")
}

pub fn printed(lines: Str) -> CommandResult { CommandResult { stdout: "{lines}\n" } }

// The report is printed, but the power fails its check.
pub fn faulty(lines: Str, causes: Str) -> CommandResult {
  CommandResult { ..printed(lines), exit_code: 3, stderr: "lightstrip: wall: {causes}\n" }
}

// The place is a file's name, with any line and column, as in "wall:4:1".
pub fn refused(place: Str, message: Str) -> CommandResult {
  CommandResult { exit_code: 1, stderr: "lightstrip: {place}: {message}\n" }
}
