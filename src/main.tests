// These tests run the real main on a simulated machine.
import server/scenarios { CommandResult, run_command, write_file }
import ./helpers { sketch_of }

// Runs a test's commands on a machine where the file "wall" has this drawing.
fn with_wall(rows: [Str], scene: fn()) {
  scenarios.run(main, autostart: false, files: [("wall", sketch_of(rows))], scene)
}

fn printed(lines: Str) -> CommandResult { CommandResult { stdout: "{lines}\n" } }

test "numbers shows a chain where it's drawn" with scenarios {
  with_wall(["C>oooooo+", "        |", "  oo-ooo<"], () => {
    expect run_command("numbers wall") == printed("""
      controller  lamps  numbers
      C              11  0 to 10

      The grid is 6 wide and 2 high.
        0  1  2  3  4  5
       10  9     8  7  6
      """)
  })
}

test "numbers names the controller if there are several" with scenarios {
  with_wall(["C-", "", "Do"], () => {
    expect run_command("numbers wall") == printed("""
      controller  lamps  numbers
      C               0  none
      D               1  100

      The grid is 1 wide and 1 high.
       D:100
      """)
  })
}

test "a wiring mistake prints its place, and no result" with scenarios {
  with_wall(["Coo<oo"], () => {
    expect run_command("numbers wall") == CommandResult {
      exit_code: 1,
      stderr: "lightstrip: wall:11:4: the signal enters this strip against its arrow\n",
    }
  })
}

test "a bad command line or an unreadable file exits with 2" with scenarios {
  with_wall([], () => {
    expect run_command("numbers").exit_code == 2
    expect run_command("numbers x")
      == CommandResult { exit_code: 2, stderr: "lightstrip: x: no such file or folder\n" }
    write_file("binary", [u8(255)])
    expect run_command("numbers binary").exit_code == 2
  })
}
