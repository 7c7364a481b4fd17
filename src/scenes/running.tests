// Runs commands, and checks what they print, for the scenes of several subjects.
import server/scenarios { CommandResult, run_command }
import ../main { at_dawn }
import ./skies { Sky }

// Runs a scene once the sky has been filmed, and a pass with room to spare has saved its events.
pub fn after_first_pass(sky: Sky, scene: fn(Sky)) {
  at_dawn(() => {
    sky.film()
    expect run_command("thin sky --budget 1G").exit_code == 0
    scene(sky)
  })
}

pub fn expect_prints(command: Str, line: Str) {
  expect run_command(command) == CommandResult { stdout: "{line}\n" }
}

pub fn listed() -> List<Text> {
  result = run_command("events sky")
  expect result.exit_code == 0 and result.stderr == ""
  result.stdout.lines().map(line => "{line}")
}

pub const gap_cause = "the gap limits allow no more thinning"

pub fn expect_unmet(command: Str, budget: Str, cause: Str) {
  result = run_command(command)
  expect result.exit_code == 3
  expect result.stderr == "skythin: warning: the budget of {budget} can't be met: {cause}\n"
}
