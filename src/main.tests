// What the tests of each command share. They run the real main on a simulated machine, and are in
// run_command.tests, plan_command.tests and survey_command.tests.
import server/scenarios { CommandResult, run_command }
import ./sample_boards { english, swahili }
import ./sketches { most_choices }

// The choices that a person selects on a sketch, by their positions.
pub type Position = Int where 0 <= it <= most_choices
pub type Walk = List<Position> where it.size <= 8

pub type SearchBudget = Int where 0 <= it <= 2000

pub fn with_boards(scene: fn()) {
  scenarios.run(main, autostart: false, files: [("swahili", swahili), ("english", english)], scene)
}

pub fn refusal(exit_code: u8, message: Str) -> CommandResult {
  CommandResult { exit_code, stderr: "oneswitch: {message}\n" }
}

pub fn printed(exit_code: u8, lines: [Str]) -> CommandResult {
  CommandResult { exit_code, stdout: lines.join("\n") + "\n" }
}

// What run says on the board in that file, if each press comes that many ms after the one before.
pub fn speech_after(board_file: Str, gaps: [Int]) -> Text {
  var presses = "", now = 0
  for gap in gaps {
    now += gap
    presses.add("{now}ms ")
  }

  run_command("run {board_file}", input: presses).stdout.lines()[0]
}

pub fn limit_on(max_presses: Int?) -> Text {
  if max_presses is some(most) { "--max-presses {most}" } else { "" }
}
