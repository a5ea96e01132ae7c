// These tests run the real main on a simulated machine.
import server/scenarios { CommandResult, run_command }

fn with_batch(text: Str, scene: fn()) {
  scenarios.run(main, autostart: false, files: [("batch", text)], scene)
}

fn refusal(message: Str) -> CommandResult {
  CommandResult { exit_code: 2, stderr: "overnight: {message}\n" }
}

test "the catalog is sorted by name and generation" with scenarios {
  with_batch("servers a\nfile LOG 0\ngroup DAY 0 0", () => {
    expect run_command("batch").stdout == """
      Final catalog
      FILE       RECORDS  CHECKSUM
      DAY.G0001        0  0000000000000000
      DAY.G0002        0  0000000000000000
      LOG              0  0000000000000000

      """
  })
}

test "a batch file that's missing or wrong is refused" with scenarios {
  with_batch("servers a\nfile LOG", () => {
    expect run_command("batch") == refusal("line 2: expected `file NAME RECORDS`")
    expect run_command("x") == refusal("\"x\": no such file or folder")
  })
}
