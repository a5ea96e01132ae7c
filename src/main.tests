// These tests run the real main on a simulated machine.
import server/scenarios { CommandResult, run_command }

fn with_batch(text: Str, scene: fn()) {
  scenarios.run(main, autostart: false, files: [("batch", text)], scene)
}

fn refusal(message: Str) -> CommandResult {
  CommandResult { exit_code: 2, stderr: "overnight: {message}\n" }
}

test "the catalog is sorted by name and generation" with scenarios {
  with_batch("servers a\nfile LOG 0\ngroup DAY 0 0", () => {
    expect run_command("batch").stdout == """

      Final catalog
      FILE       RECORDS  CHECKSUM
      DAY.G0001        0  0000000000000000
      DAY.G0002        0  0000000000000000
      LOG              0  0000000000000000

      """
  })
}

test "a batch file that's missing or wrong is refused" with scenarios {
  with_batch("servers a\nfile LOG", () => {
    expect run_command("batch") == refusal("line 2: expected `file NAME RECORDS`")
    expect run_command("x") == refusal("\"x\": no such file or folder")
  })
}

const bank: [u8] = embed "../examples/bank.batch"

fn with_bank(scene: fn()) {
  with_batch(bank.utf8() else panic("the example isn't text"), scene)
}

// Returns what a run prints before the catalog.
fn story(arguments: Str) -> Text {
  run_command(arguments).stdout.cut_text("\n\nFinal catalog").0
}

test "a night with no failures" with scenarios {
  with_bank(() => {
    expect story("batch") == """
      00:00:00  POSTING starts on alpha
                  TRANS(0) is TRANS.G0002
                  MASTER(-1) is MASTER.G0002
                  MASTER(0) is MASTER.G0003
                  MASTER(+1) is MASTER.G0004
      00:10:01  POSTING.SORT finished
      00:15:02  POSTING.FEES finished
      00:20:03  POSTING.CHECK finished
      01:00:04  POSTING.UPDATE finished
      01:00:04  POSTING is complete
      01:00:04  REPORTS starts on beta
                  MASTER(0) is MASTER.G0004
                  MASTER(-1) is MASTER.G0003
                  STATEMENTS(+1) is STATEMENTS.G0001
      01:15:05  REPORTS.COMPARE finished
      01:35:06  REPORTS.PRINT finished
      01:35:06  REPORTS is complete
      """
  })
}
