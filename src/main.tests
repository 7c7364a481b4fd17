// A scene runs the real main on a simulated machine. Those in scenes/ have a file for each subject.
import server/scenarios { CommandResult, run_command }
import ./scenes/machine { set_clock }
import ./scenes/skies { recent }

// Runs a scene whose clock starts at 06:00 on the morning after the night of 2027-01-07.
pub fn at_dawn(scene: fn()) {
  scenarios.run(main, autostart: false, () => {
    set_clock(recent.taken(8 * 360))
    scene()
  })
}

test "mistakes on the command line are refused" with scenarios {
  at_dawn(() => {
    expect run_command("status nowhere --budget 1M")
      == CommandResult { exit_code: 1, stderr: "skythin: \"nowhere\": no such file or folder\n" }
    expect run_command("status sky").exit_code == 2
    expect run_command("status sky --budget lots").stderr.contains("must be a size")
  })
}
