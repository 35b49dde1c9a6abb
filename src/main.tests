// Tests the command line itself. What each command makes of a sketch is tested in commands/.
import server/scenarios { CommandResult, run_command, write_file }

test "a bad command line or an unreadable file exits with 2" with scenarios {
  scenarios.run(main, autostart: false, () => {
    expect run_command("numbers").exit_code == 2
    expect run_command("numbers x")
      == CommandResult { exit_code: 2, stderr: "lightstrip: x: no such file or folder\n" }
    write_file("binary", [u8(255)])
    expect run_command("numbers binary").exit_code == 2
  })
}
