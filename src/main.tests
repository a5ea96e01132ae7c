// These helpers run the real main on a simulated machine, for the tests in command/.
import server/scenarios { CommandResult, run_command }

pub const bank: [u8] = embed "../examples/bank.batch"
pub const long_update: [u8] = embed "../examples/checkpoints.batch"

pub fn with_batch(text: Str, scene: fn()) {
  scenarios.run(main, autostart: false, files: [("batch", text)], scene)
}

pub fn with_bank(scene: fn()) {
  with_batch(bank.utf8() else panic("the example isn't text"), scene)
}

pub fn expect_night(text: Str, faults: Str, exit_code: u8, stdout: Str) {
  with_batch(text, () => {
    expect run_command("batch {faults}") == CommandResult { exit_code, stdout }
  })
}

// Returns what a run prints before the catalog.
pub fn story(arguments: Str) -> Text {
  run_command(arguments).stdout.cut_text("\n\nFinal catalog").0
}

// Returns the first recovery plan that a run prints, without its margin.
pub fn first_plan(arguments: Str) -> Text {
  rest = story(arguments).cut_text("attempt 2\n").1 else panic("there's no plan")
  lines = rest.lines()
  end = lines.find_where(line => not line.starts_with(" ")) else lines.size
  lines[..end].map(line => line.trim()).join("\n")
}

pub fn final_catalog(arguments: Str) -> Text {
  run_command(arguments).stdout.cut_text("Final catalog").1 else panic("there's no catalog")
}
