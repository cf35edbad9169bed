// Runs the real main on a simulated machine, and has the models that several files of tests share.
// Those files are main_verdicts, main_faults, main_timeouts, main_worst, main_folds and
// main_refusals.
import server/scenarios { CommandResult, run_command, write_file }

pub fn with_model(text: Str, scene: fn()) {
  scenarios.run(main, autostart: false, () => {
    write_file("model", text)
    scene()
  })
}

// Runs the command on a file named "model" that has this text.
pub fn run_on(text: Str, options: Str = "") -> CommandResult {
  var outcome: CommandResult? = none
  with_model(text, () => { outcome = run_command("model {options}") })
  outcome else panic("the scene always runs")
}

pub const gate = """
  signal leave
  machine Arm \{
    clock t
    state under while t <= 1s
    state parking while t <= 3s
    state parked
    under -> parking when t > 0.5s send leave reset t
    parking -> parked when t >= 2s
  }
  machine Gate \{
    clock t
    state shut
    state waiting while t <= 3s
    state open
    shut -> waiting receive leave reset t
    waiting -> open when t >= 3s
  }
  limit arm_is_not_under: never Gate.open and Arm.under
  limit arm_is_parked: never Gate.open and not Arm.parked
  """

pub const robot: [u8] = embed "../examples/robot.ontime"

test "an undecided worst time turns only exit code 0 into 3" {
  expect Standing.all.map(standing => standing.with_worst(Worst.undecided).exit_code) == [3, 3, 1]
  longest = each(none, some(Worst.no_wait), some(Worst.beyond_any_limit))
  expect Standing.all.map(standing => standing.with_worst(longest).exit_code) == [0, 3, 1]
}
