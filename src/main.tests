// These tests run the real main on a simulated machine.
import server/scenarios { CommandResult, run_command }

fn with_batch(text: Str, scene: fn()) {
  scenarios.run(main, autostart: false, files: [("batch", text)], scene)
}

fn refusal(message: Str) -> CommandResult {
  CommandResult { exit_code: 2, stderr: "overnight: {message}\n" }
}

test "the catalog is sorted by name and generation" with scenarios {
  with_batch("servers a\nfile LOG 0\ngroup DAY 0 0", () => {
    expect run_command("batch").stdout == """

      Final catalog
      FILE       RECORDS  CHECKSUM
      DAY.G0001        0  0000000000000000
      DAY.G0002        0  0000000000000000
      LOG              0  0000000000000000

      """
  })
}

test "a batch file that's missing or wrong is refused" with scenarios {
  with_batch("servers a\nfile LOG", () => {
    expect run_command("batch") == refusal("line 2: expected `file NAME RECORDS`")
    expect run_command("x") == refusal("\"x\": no such file or folder")
  })
}

const bank: [u8] = embed "../examples/bank.batch"

fn with_bank(scene: fn()) {
  with_batch(bank.utf8() else panic("the example isn't text"), scene)
}

// Returns what a run prints before the catalog.
fn story(arguments: Str) -> Text {
  run_command(arguments).stdout.cut_text("\n\nFinal catalog").0
}

test "a night with no failures" with scenarios {
  with_bank(() => {
    expect story("batch") == """
      00:00:00  POSTING starts on alpha
                  TRANS(0) is TRANS.G0002
                  MASTER(-1) is MASTER.G0002
                  MASTER(0) is MASTER.G0003
                  MASTER(+1) is MASTER.G0004
      00:10:01  POSTING.SORT finished
      00:15:02  POSTING.FEES finished
      00:20:03  POSTING.CHECK finished
      01:00:04  POSTING.UPDATE finished
      01:00:04  POSTING is complete
      01:00:04  REPORTS starts on beta
                  MASTER(0) is MASTER.G0004
                  MASTER(-1) is MASTER.G0003
                  STATEMENTS(+1) is STATEMENTS.G0001
      01:15:05  REPORTS.COMPARE finished
      01:35:06  REPORTS.PRINT finished
      01:35:06  REPORTS is complete
      """
  })
}

fn final_catalog(arguments: Str) -> Text {
  run_command(arguments).stdout.cut_text("Final catalog").1 else panic("there's no catalog")
}

test "whichever two faults strike, the catalog is that of a night with none" with scenarios {
  kinds = ["crash", "lose-notice", "cut-off"]
  first = "{each("crash", "lose-notice", "cut-off")}:POSTING.{each("SORT", "CHECK", "UPDATE")}"
  with_bank(() => {
    expected = final_catalog("batch")
    for kind in kinds {
      expect final_catalog("batch {first} {kind}:POSTING.UPDATE") == expected
    }
  })
}

test "a fault has to name a kind and a step" with scenarios {
  with_bank(() => {
    expect run_command("batch crash:POSTING.PRINT")
      == refusal("the batch has no step POSTING.PRINT")
    for fault in ["crash", "crash:POSTING", "melt:POSTING.SORT"] {
      result = run_command("batch {fault}")
      expect result.exit_code == 2 and result.stderr.contains("has to be crash:JOB.STEP")
    }
  })
}

// Returns the first recovery plan that a run prints, without its margin.
fn first_plan(arguments: Str) -> Text {
  rest = story(arguments).cut_text("attempt 2\n").1 else panic("there's no plan")
  lines = rest.lines()
  end = lines.find_where(line => not line.starts_with(" ")) else lines.size
  lines[..end].map(line => line.trim()).join("\n")
}

test "after a crash, the plan goes back for the temporary file and keeps what it can"
    with scenarios {
  with_bank(() => {
    expect first_plan("batch crash:POSTING.UPDATE") == """
      alpha doesn't answer, so its temporary files count as lost
      restart at SORT on beta
      repeat SORT: UPDATE needs &&SORTED
      keep   FEES
      repeat CHECK: it used &&SORTED after SORT
      repeat UPDATE: no completion notice came
      cut    AUDIT back to 5,000 records
      remove MASTER.G0004
      TRANS(0) is still TRANS.G0002
      MASTER(-1) is still MASTER.G0002
      MASTER(0) is still MASTER.G0003
      MASTER(+1) is still MASTER.G0004
      """
    expect first_plan("batch crash:POSTING.UPDATE --reboot 1s")
      .starts_with("alpha has rebooted, so its temporary files are lost\nrestart at SORT on beta")
  })
}

test "after a lost notice, only that step repeats" with scenarios {
  with_bank(() => {
    expect first_plan("batch lose-notice:POSTING.CHECK").starts_with("""
      alpha is still up
      restart at CHECK on alpha
      keep   SORT
      keep   FEES
      repeat CHECK: no completion notice came
      run    UPDATE
      cut    AUDIT back to 5,000 records
      """)
    expect first_plan("batch lose-notice:POSTING.SORT")
      .starts_with("alpha is still up\nrestart at SORT on beta")
  })
}

test "a server that was cut off carries on until the store refuses it" with scenarios {
  with_bank(() => {
    expect story("batch cut-off:POSTING.UPDATE").contains("the store refuses alpha")
  })
}

test "when the window closes, partial output is removed and the exit code is 1" with scenarios {
  batch_text = "servers a; window 1h; file LOG 0; job J; step S 50m; append LOG 8; create OUT 8"
  with_batch(batch_text.replace(";", "\n"), () => {
    expect run_command("batch").exit_code == 0
    expect run_command("batch crash:J.S --reboot 2h") == CommandResult {
      exit_code: 1,
      stdout: """
        00:00:00  J starts on a
        00:30:00  * a crashes
        00:30:57  no word of J.S from a
        01:00:00  the batch window closes, so the chain stops in J
                    S hasn't finished
                    cut    LOG back to 0 records
                    remove OUT

        Final catalog
        FILE  RECORDS  CHECKSUM
        LOG         0  0000000000000000

        """,
    }
  })
}

test "a seed repeats a night of random faults, which still ends with the same catalog"
    with scenarios {
  stormy = "batch --crash-every 1h --loss 30 --duplicates 20 --late 10 --seed"
  with_bank(() => {
    expect story("{stormy} 1") == story("{stormy} 1") and story("{stormy} 1") != story("{stormy} 2")
    expect story("{stormy} 1").contains("Recovery plan")
    expect final_catalog("{stormy} 1") == final_catalog("batch")
  })
}

test "an option that's out of range is refused" with scenarios {
  option = each("--loss 100", "--late -1", "--crash-every 0s", "--reboot 0s")
  with_bank(() => { expect run_command("batch {option}").exit_code == 2 })
}
