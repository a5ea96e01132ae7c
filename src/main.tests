// These tests run the real main on a simulated machine.
import server/scenarios { CommandResult, run_command }
import ./helpers { with_line_breaks }

fn with_batch(text: Str, scene: fn()) {
  scenarios.run(main, autostart: false, files: [("batch", text)], scene)
}

fn refusal(message: Str) -> CommandResult {
  CommandResult { exit_code: 2, stderr: "overnight: {message}\n" }
}

test "the catalog is sorted by name and generation" with scenarios {
  with_batch("servers a\nfile LOG 0\ngroup DAY 0 0", () => {
    expect run_command("batch").stdout == """

      Final catalog
      FILE       RECORDS  CHECKSUM
      DAY.G0001        0  0000000000000000
      DAY.G0002        0  0000000000000000
      LOG              0  0000000000000000

      """
  })
}

test "a batch file that's missing or wrong is refused" with scenarios {
  with_batch("servers a\nfile LOG", () => {
    expect run_command("batch") == refusal("line 2: expected `file NAME RECORDS`")
    expect run_command("x") == refusal("\"x\": no such file or folder")
  })
}

const bank: [u8] = embed "../examples/bank.batch"

fn with_bank(scene: fn()) {
  with_batch(bank.utf8() else panic("the example isn't text"), scene)
}

// Returns what a run prints before the catalog.
fn story(arguments: Str) -> Text {
  run_command(arguments).stdout.cut_text("\n\nFinal catalog").0
}

test "a night with no failures" with scenarios {
  with_bank(() => {
    expect story("batch") == """
      00:00:00  POSTING starts on alpha
                  TRANS(0) is TRANS.G0002
                  MASTER(-1) is MASTER.G0002
                  MASTER(0) is MASTER.G0003
                  MASTER(+1) is MASTER.G0004
      00:10:01  POSTING.SORT finished
      00:15:02  POSTING.FEES finished
      00:20:03  POSTING.CHECK finished
      01:00:04  POSTING.UPDATE finished
      01:00:04  POSTING is complete
      01:00:04  REPORTS starts on beta
                  MASTER(0) is MASTER.G0004
                  MASTER(-1) is MASTER.G0003
                  STATEMENTS(+1) is STATEMENTS.G0001
      01:15:05  REPORTS.COMPARE finished
      01:35:06  REPORTS.PRINT finished
      01:35:06  REPORTS is complete
      """
  })
}

fn final_catalog(arguments: Str) -> Text {
  run_command(arguments).stdout.cut_text("Final catalog").1 else panic("there's no catalog")
}

test "whichever two faults strike, the catalog is that of a night with none" with scenarios {
  kinds = ["crash", "lose-notice", "cut-off"]
  first = "{each("crash", "lose-notice", "cut-off")}:POSTING.{each("SORT", "CHECK", "UPDATE")}"
  with_bank(() => {
    expected = final_catalog("batch")
    for kind in kinds {
      expect final_catalog("batch {first} {kind}:POSTING.UPDATE") == expected
    }
  })
}

test "a fault has to name a kind and a step" with scenarios {
  with_bank(() => {
    expect run_command("batch crash:POSTING.PRINT")
      == refusal("the batch has no step POSTING.PRINT")
    for fault in ["crash", "crash:POSTING", "melt:POSTING.SORT"] {
      result = run_command("batch {fault}")
      expect result.exit_code == 2 and result.stderr.contains("has to be crash:JOB.STEP")
    }
  })
}

// Returns the first recovery plan that a run prints, without its margin.
fn first_plan(arguments: Str) -> Text {
  rest = story(arguments).cut_text("attempt 2\n").1 else panic("there's no plan")
  lines = rest.lines()
  end = lines.find_where(line => not line.starts_with(" ")) else lines.size
  lines[..end].map(line => line.trim()).join("\n")
}

test "after a crash, the plan goes back for the temporary file and keeps what it can"
    with scenarios {
  with_bank(() => {
    expect first_plan("batch crash:POSTING.UPDATE") == """
      alpha doesn't answer, so its temporary files count as lost
      restart at SORT on beta
      repeat SORT: UPDATE needs &&SORTED
      keep   FEES
      repeat CHECK: it used &&SORTED after SORT
      repeat UPDATE: no completion notice came
      cut    AUDIT back to 5,000 records
      remove MASTER.G0004
      TRANS(0) is still TRANS.G0002
      MASTER(-1) is still MASTER.G0002
      MASTER(0) is still MASTER.G0003
      MASTER(+1) is still MASTER.G0004
      """
    expect first_plan("batch crash:POSTING.UPDATE --reboot 1s")
      .starts_with("alpha has rebooted, so its temporary files are lost\nrestart at SORT on beta")
  })
}

test "after a lost notice, only that step repeats" with scenarios {
  with_bank(() => {
    expect first_plan("batch lose-notice:POSTING.CHECK").starts_with("""
      alpha is still up
      restart at CHECK on alpha
      keep   SORT
      keep   FEES
      repeat CHECK: no completion notice came
      run    UPDATE
      cut    AUDIT back to 5,000 records
      """)
    expect first_plan("batch lose-notice:POSTING.SORT")
      .starts_with("alpha is still up\nrestart at SORT on beta")
  })
}

test "a server that was cut off carries on until the store refuses it" with scenarios {
  with_bank(() => {
    expect story("batch cut-off:POSTING.UPDATE").contains("the store refuses alpha")
  })
}

test "when the window closes, partial output is removed and the exit code is 1" with scenarios {
  batch_text = "servers a; window 1h; file LOG 0; job J; step S 50m; append LOG 8; create OUT 8"
  with_batch(with_line_breaks(batch_text), () => {
    expect run_command("batch").exit_code == 0
    expect run_command("batch crash:J.S --reboot 2h") == CommandResult {
      exit_code: 1,
      stdout: """
        00:00:00  J starts on a
        00:30:00  * a crashes
        00:30:57  no word of J.S from a
        01:00:00  the batch window closes, so the chain stops in J
                    S hasn't finished
                    cut    LOG back to 0 records
                    remove OUT

        Final catalog
        FILE  RECORDS  CHECKSUM
        LOG         0  0000000000000000

        """,
    }
  })
}

test "a seed repeats a night of random faults, which still ends with the same catalog"
    with scenarios {
  stormy = "batch --crash-every 1h --loss 30 --duplicates 20 --late 10 --seed"
  with_bank(() => {
    expect story("{stormy} 1") == story("{stormy} 1") and story("{stormy} 1") != story("{stormy} 2")
    expect story("{stormy} 1").contains("Recovery plan")
    expect final_catalog("{stormy} 1") == final_catalog("batch")
  })
}

test "an option that's out of range is refused" with scenarios {
  option = each("--loss 100", "--late -1", "--crash-every 0s", "--reboot 0s")
  with_bank(() => { expect run_command("batch {option}").exit_code == 2 })
}

fn expect_night(text: Str, faults: Str, exit_code: u8, stdout: Str) {
  with_batch(text, () => {
    expect run_command("batch {faults}") == CommandResult { exit_code, stdout }
  })
}

const long_update: [u8] = embed "../examples/checkpoints.batch"

test "a long step resumes from its last checkpoint, and meets its window" with scenarios {
  expect_night(long_update.utf8_lossy(), "crash:POSTING.UPDATE", exit_code: 0, """
    00:00:00  POSTING starts on alpha
                TRANS(0) is TRANS.G0002
                MASTER(0) is MASTER.G0003
                MASTER(+1) is MASTER.G0004
    00:20:01  POSTING.SORT finished
    02:44:01  * alpha crashes
    02:44:58  no word of POSTING.UPDATE from alpha
    02:45:58  Recovery plan for POSTING, attempt 2
                alpha doesn't answer, so its temporary files count as lost
                restart at UPDATE on beta
                keep   SORT
                resume UPDATE from checkpoint 4 of 7
                cut    MASTER.G0004 back to 5,025 records
                cut    AUDIT back to 6,200 records
                TRANS(0) is still TRANS.G0002
                MASTER(0) is still MASTER.G0003
                MASTER(+1) is still MASTER.G0004
    02:49:01  * alpha is back, with an empty disk
    04:45:59  POSTING.UPDATE finished
    04:45:59  POSTING is complete
    04:45:59  REPORTS starts on gamma
                MASTER(0) is MASTER.G0004
    05:26:00  REPORTS.PRINT finished
    05:26:00  REPORTS is complete

    Final catalog
    FILE          RECORDS  CHECKSUM
    AUDIT           7,400  ce1f5923336470dd
    MASTER.G0001    9,800  f02274f8abd65f14
    MASTER.G0002    9,900  b94391b18d3f11ec
    MASTER.G0003   10,000  c80924d1f63a653c
    MASTER.G0004   10,050  b0abe5ec511bae5a
    SORTED          2,400  42b9f819d19a4c49
    STATEMENTS      1,900  acf48212a49af1f4
    TRANS.G0001     2,100  1f0b7c740508ea68
    TRANS.G0002     2,400  f794a150128ff12e

    """)
}

test "without its checkpoints, that step misses the window" with scenarios {
  with_batch(long_update.utf8_lossy().replace("checkpoint 30m", ""), () => {
    expect run_command("batch crash:POSTING.UPDATE").exit_code == 1
  })
}

test "a step that reads what it appends to resumes again and again" with scenarios {
  text = """
    servers alpha beta
    file LEDGER 100
    job INTEREST
      step ACCRUE 100m
        read LEDGER
        append LEDGER 37
        create ODD 1
        checkpoint 7m
    """

  expect_night(
    text,
    "crash:INTEREST.ACCRUE crash:INTEREST.ACCRUE lose-notice:INTEREST.ACCRUE",
    exit_code: 0,
    """
      00:00:00  INTEREST starts on alpha
      01:00:00  * alpha crashes
      01:00:57  no word of INTEREST.ACCRUE from alpha
      01:01:57  Recovery plan for INTEREST, attempt 2
                  alpha doesn't answer, so its temporary files count as lost
                  restart at ACCRUE on beta
                  resume ACCRUE from checkpoint 8 of 14
                  cut    LEDGER back to 120 records
                  cut    ODD back to 0 records
      01:05:00  * alpha is back, with an empty disk
      01:28:21  * beta crashes
      01:29:19  no word of INTEREST.ACCRUE from beta
      01:30:19  Recovery plan for INTEREST, attempt 3
                  beta doesn't answer, so its temporary files count as lost
                  restart at ACCRUE on alpha
                  resume ACCRUE from checkpoint 11 of 14
                  cut    LEDGER back to 128 records
                  cut    ODD back to 0 records
      01:33:21  * beta is back, with an empty disk
      01:53:20  * a completion notice from alpha is lost
      01:54:21  no word of INTEREST.ACCRUE from alpha
      01:54:21  Recovery plan for INTEREST, attempt 4
                  alpha is still up
                  restart at ACCRUE on beta
                  resume ACCRUE from checkpoint 14 of 14
                  cut    LEDGER back to 136 records
                  cut    ODD back to 0 records
      01:56:22  INTEREST.ACCRUE finished
      01:56:22  INTEREST is complete

      Final catalog
      FILE    RECORDS  CHECKSUM
      LEDGER      137  78c941af03416d5e
      ODD           1  26e795fb03e68c6f

      """,
  )
}

test "a checkpoint falls with a temporary file that its step reads" with scenarios {
  text = """
    servers alpha beta
    file AUDIT 50
    group MASTER 90
    job POSTING
      step SORT 10m
        create &&SORTED 24
      step UPDATE 40m
        checkpoint 10m
        read MASTER(0)
        read &&SORTED
        create MASTER(+1) 95
        append AUDIT 24
    """

  expect_night(text, "crash:POSTING.UPDATE", exit_code: 0, """
    00:00:00  POSTING starts on alpha
                MASTER(0) is MASTER.G0001
                MASTER(+1) is MASTER.G0002
    00:10:01  POSTING.SORT finished
    00:34:01  * alpha crashes
    00:34:58  no word of POSTING.UPDATE from alpha
    00:35:58  Recovery plan for POSTING, attempt 2
                alpha doesn't answer, so its temporary files count as lost
                restart at SORT on beta
                repeat SORT: UPDATE needs &&SORTED
                repeat UPDATE: its checkpoint depends on &&SORTED
                remove MASTER.G0002
                cut    AUDIT back to 50 records
                MASTER(0) is still MASTER.G0001
                MASTER(+1) is still MASTER.G0002
    00:39:01  * alpha is back, with an empty disk
    00:45:59  POSTING.SORT finished
    01:26:00  POSTING.UPDATE finished
    01:26:00  POSTING is complete

    Final catalog
    FILE          RECORDS  CHECKSUM
    AUDIT              74  a668a23482e16408
    MASTER.G0001       90  4584a68429ec82ff
    MASTER.G0002       95  97b57080afe6ed9e

    """)
}

const reports = """
  servers alpha beta
  file AUDIT 50
  job REPORTS
    step COMPARE 60m
      checkpoint 25m
      create &&CHANGES 19
      append AUDIT 12
    step PRINT 20m
      checkpoint 15m
      read &&CHANGES
      create STATEMENTS 19
  """

test "a job stays on its server to keep a checkpoint" with scenarios {
  expect_night(reports, "lose-notice:REPORTS.COMPARE", exit_code: 0, """
    00:00:00  REPORTS starts on alpha
    01:00:01  * a completion notice from alpha is lost
    01:01:02  no word of REPORTS.COMPARE from alpha
    01:01:02  Recovery plan for REPORTS, attempt 2
                alpha is still up
                restart at COMPARE on alpha
                resume COMPARE from checkpoint 2 of 2
                run    PRINT
                cut    AUDIT back to 60 records
    01:11:03  REPORTS.COMPARE finished
    01:31:04  REPORTS.PRINT finished
    01:31:04  REPORTS is complete

    Final catalog
    FILE        RECORDS  CHECKSUM
    AUDIT            62  945d07cc7498f80b
    STATEMENTS       19  7acbd0f1ea3d8b44

    """)
}

test "a checkpoint falls with a temporary output, and a finished step starts over" with scenarios {
  expect_night(reports, "crash:REPORTS.COMPARE crash:REPORTS.PRINT", exit_code: 0, """
    00:00:00  REPORTS starts on alpha
    00:36:00  * alpha crashes
    00:36:57  no word of REPORTS.COMPARE from alpha
    00:37:57  Recovery plan for REPORTS, attempt 2
                alpha doesn't answer, so its temporary files count as lost
                restart at COMPARE on beta
                repeat COMPARE: its checkpoint depends on &&CHANGES
                run    PRINT
                cut    AUDIT back to 50 records
    00:41:00  * alpha is back, with an empty disk
    01:37:58  REPORTS.COMPARE finished
    01:49:58  * beta crashes
    01:50:55  no word of REPORTS.PRINT from beta
    01:51:55  Recovery plan for REPORTS, attempt 3
                beta doesn't answer, so its temporary files count as lost
                restart at COMPARE on alpha
                repeat COMPARE: PRINT needs &&CHANGES
                repeat PRINT: no completion notice came
                cut    AUDIT back to 50 records
                remove STATEMENTS
    01:54:58  * beta is back, with an empty disk
    02:51:56  REPORTS.COMPARE finished
    03:11:57  REPORTS.PRINT finished
    03:11:57  REPORTS is complete

    Final catalog
    FILE        RECORDS  CHECKSUM
    AUDIT            62  945d07cc7498f80b
    STATEMENTS       19  7acbd0f1ea3d8b44

    """)
}

const monthly = """
  servers alpha beta gamma
  file AUDIT 50
  group FEES 30
  job MONTHLY
    step EXTRACT 20m
      create &&NAMES 8
      create COUNTS 2
    step CHARGE 50m
      checkpoint 20m
      read FEES(0)
      create FEES(+1) 33
      append AUDIT 10
    step MAIL 5m
      read &&NAMES
      create LETTERS 8
  """

test "a checkpoint is kept while an earlier step repeats" with scenarios {
  expect_night(monthly, "crash:MONTHLY.CHARGE", exit_code: 0, """
    00:00:00  MONTHLY starts on alpha
                FEES(0) is FEES.G0001
                FEES(+1) is FEES.G0002
    00:20:01  MONTHLY.EXTRACT finished
    00:50:01  * alpha crashes
    00:50:58  no word of MONTHLY.CHARGE from alpha
    00:51:58  Recovery plan for MONTHLY, attempt 2
                alpha doesn't answer, so its temporary files count as lost
                restart at EXTRACT on beta
                repeat EXTRACT: MAIL needs &&NAMES
                resume CHARGE from checkpoint 1 of 2
                run    MAIL
                remove COUNTS
                cut    FEES.G0002 back to 13 records
                cut    AUDIT back to 54 records
                FEES(0) is still FEES.G0001
                FEES(+1) is still FEES.G0002
    00:55:01  * alpha is back, with an empty disk
    01:11:59  MONTHLY.EXTRACT finished
    01:42:00  MONTHLY.CHARGE finished
    01:47:01  MONTHLY.MAIL finished
    01:47:01  MONTHLY is complete

    Final catalog
    FILE        RECORDS  CHECKSUM
    AUDIT            60  5d06a2fef28fa7a2
    COUNTS            2  a7e5e32c5186e510
    FEES.G0001       30  26e0a832b432cbef
    FEES.G0002       33  0c9e2c840a577f94
    LETTERS           8  11e62ada56280d34

    """)
}

test "the window's closing undoes a step that's waiting to resume" with scenarios {
  expect_night("window 1h\n{monthly}", "crash:MONTHLY.CHARGE", exit_code: 1, """
    00:00:00  MONTHLY starts on alpha
                FEES(0) is FEES.G0001
                FEES(+1) is FEES.G0002
    00:20:01  MONTHLY.EXTRACT finished
    00:50:01  * alpha crashes
    00:50:58  no word of MONTHLY.CHARGE from alpha
    00:51:58  Recovery plan for MONTHLY, attempt 2
                alpha doesn't answer, so its temporary files count as lost
                restart at EXTRACT on beta
                repeat EXTRACT: MAIL needs &&NAMES
                resume CHARGE from checkpoint 1 of 2
                run    MAIL
                remove COUNTS
                cut    FEES.G0002 back to 13 records
                cut    AUDIT back to 54 records
                FEES(0) is still FEES.G0001
                FEES(+1) is still FEES.G0002
    00:55:01  * alpha is back, with an empty disk
    01:00:00  the batch window closes, so the chain stops in MONTHLY
                EXTRACT hasn't finished
                CHARGE hasn't finished
                MAIL hasn't finished
                remove COUNTS
                remove FEES.G0002
                cut    AUDIT back to 50 records

    Final catalog
    FILE        RECORDS  CHECKSUM
    AUDIT            50  535360efb7c08fd2
    FEES.G0001       30  26e0a832b432cbef

    """)
}

test "a checkpoint that's as long as its step is refused" with scenarios {
  with_batch(
    "servers alpha\njob POSTING\nstep UPDATE 40m\ncheckpoint 40m\ncreate TOTALS 3\n",
    () => {
      expect run_command("batch")
        == refusal("line 4: a checkpoint's duration has to be shorter than UPDATE's")
    },
  )
}

// The last times depend on how every earlier message fared, so one message more would move them.
test "a stormy night with no checkpoints goes as it did before there were any" with scenarios {
  with_bank(() => {
    printed = story("batch --crash-every 1h --loss 30 --duplicates 20 --late 10 --seed 1")
    expect printed.lines().filter(line => not line.starts_with(" ")).last_items(4) == [
      "02:10:16  Recovery plan for REPORTS, attempt 3",
      "02:25:18  REPORTS.COMPARE finished",
      "02:45:19  REPORTS.PRINT finished",
      "02:45:19  REPORTS is complete",
    ]
  })
}

test "the oldest generation rolls off when a step leaves its group over the limit" with scenarios {
  text = bank.utf8_lossy()
    .replace("job POSTING", "limit MASTER 3\nlimit TRANS 2\nlimit STATEMENTS 7\njob POSTING")

  expect_night(text, "", exit_code: 0, """
    00:00:00  POSTING starts on alpha
                TRANS(0) is TRANS.G0002
                MASTER(-1) is MASTER.G0002
                MASTER(0) is MASTER.G0003
                MASTER(+1) is MASTER.G0004
    00:10:01  POSTING.SORT finished
    00:15:02  POSTING.FEES finished
    00:20:03  POSTING.CHECK finished
    01:00:04  POSTING.UPDATE finished
                roll off MASTER.G0001
    01:00:04  POSTING is complete
    01:00:04  REPORTS starts on beta
                MASTER(0) is MASTER.G0004
                MASTER(-1) is MASTER.G0003
                STATEMENTS(+1) is STATEMENTS.G0001
    01:15:05  REPORTS.COMPARE finished
    01:35:06  REPORTS.PRINT finished
    01:35:06  REPORTS is complete

    Final catalog
    FILE              RECORDS  CHECKSUM
    AUDIT               7,421  c663ec785842e3be
    FEES                  300  e66eb1932404cf23
    MASTER.G0002        9,900  b94391b18d3f11ec
    MASTER.G0003       10,000  c80924d1f63a653c
    MASTER.G0004       10,050  e49e6e143ddc95ac
    RATES                  40  c81c229aeb42d98b
    STATEMENTS.G0001    1,900  68da4aada1fb6037
    TRANS.G0001         2,100  1f0b7c740508ea68
    TRANS.G0002         2,400  f794a150128ff12e

    """)
}

test "a generation that's only written up to a checkpoint doesn't count" with scenarios {
  text = long_update.utf8_lossy().replace("group TRANS", "limit MASTER 3\ngroup TRANS")

  expect_night(text, "crash:POSTING.UPDATE", exit_code: 0, """
    00:00:00  POSTING starts on alpha
                TRANS(0) is TRANS.G0002
                MASTER(0) is MASTER.G0003
                MASTER(+1) is MASTER.G0004
    00:20:01  POSTING.SORT finished
    02:44:01  * alpha crashes
    02:44:58  no word of POSTING.UPDATE from alpha
    02:45:58  Recovery plan for POSTING, attempt 2
                alpha doesn't answer, so its temporary files count as lost
                restart at UPDATE on beta
                keep   SORT
                resume UPDATE from checkpoint 4 of 7
                cut    MASTER.G0004 back to 5,025 records
                cut    AUDIT back to 6,200 records
                TRANS(0) is still TRANS.G0002
                MASTER(0) is still MASTER.G0003
                MASTER(+1) is still MASTER.G0004
    02:49:01  * alpha is back, with an empty disk
    04:45:59  POSTING.UPDATE finished
                roll off MASTER.G0001
    04:45:59  POSTING is complete
    04:45:59  REPORTS starts on gamma
                MASTER(0) is MASTER.G0004
    05:26:00  REPORTS.PRINT finished
    05:26:00  REPORTS is complete

    Final catalog
    FILE          RECORDS  CHECKSUM
    AUDIT           7,400  ce1f5923336470dd
    MASTER.G0002    9,900  b94391b18d3f11ec
    MASTER.G0003   10,000  c80924d1f63a653c
    MASTER.G0004   10,050  b0abe5ec511bae5a
    SORTED          2,400  42b9f819d19a4c49
    STATEMENTS      1,900  acf48212a49af1f4
    TRANS.G0001     2,100  1f0b7c740508ea68
    TRANS.G0002     2,400  f794a150128ff12e

    """)
}

test "several generations roll off in the catalog's order, once a notice has come" with scenarios {
  text = """
    servers alpha beta
    group LOG 5 6
    group BACKUP 9
    group RATES 3
    limit LOG 2
    limit BACKUP 1
    job ARCHIVE
      step SPLIT 10m
        create LOG(+1) 7
        create LOG(+2) 8
        create BACKUP(+1) 10
      step PRICE 5m
        read LOG(+1)
        create RATES(+1) 4
    job CLOSE
      step SEAL 5m
        read LOG(0)
        create LOG(+1) 2
    """

  expect_night(text, "lose-notice:ARCHIVE.SPLIT", exit_code: 0, """
    00:00:00  ARCHIVE starts on alpha
                LOG(+1) is LOG.G0003
                LOG(+2) is LOG.G0004
                BACKUP(+1) is BACKUP.G0002
                RATES(+1) is RATES.G0002
    00:10:01  * a completion notice from alpha is lost
    00:11:02  no word of ARCHIVE.SPLIT from alpha
    00:11:02  Recovery plan for ARCHIVE, attempt 2
                alpha is still up
                restart at SPLIT on beta
                repeat SPLIT: no completion notice came
                run    PRICE
                remove LOG.G0003
                remove LOG.G0004
                remove BACKUP.G0002
                LOG(+1) is still LOG.G0003
                LOG(+2) is still LOG.G0004
                BACKUP(+1) is still BACKUP.G0002
                RATES(+1) is still RATES.G0002
    00:21:03  ARCHIVE.SPLIT finished
                roll off BACKUP.G0001
                roll off LOG.G0001
                roll off LOG.G0002
    00:26:04  ARCHIVE.PRICE finished
    00:26:04  ARCHIVE is complete
    00:26:04  CLOSE starts on alpha
                LOG(0) is LOG.G0004
                LOG(+1) is LOG.G0005
    00:31:05  CLOSE.SEAL finished
                roll off LOG.G0003
    00:31:05  CLOSE is complete

    Final catalog
    FILE          RECORDS  CHECKSUM
    BACKUP.G0002       10  71dd4f22c8fb7c05
    LOG.G0004           8  b2da894b80b6f418
    LOG.G0005           2  92199c33f89a5350
    RATES.G0001         3  8f4c9111e5a20480
    RATES.G0002         4  bb20a78c8b513be3

    """)
}

test "when the window closes, only the finished steps have rolled anything off" with scenarios {
  text = """
    servers alpha beta
    window 30m
    group TRANS 21 24
    group MASTER 90 95
    limit TRANS 2
    limit MASTER 2
    job POSTING
      step COLLECT 10m
        create TRANS(+1) 26
      step UPDATE 40m
        read TRANS(+1)
        read MASTER(0)
        create MASTER(+1) 100
    """

  expect_night(text, "", exit_code: 1, """
    00:00:00  POSTING starts on alpha
                TRANS(+1) is TRANS.G0003
                MASTER(0) is MASTER.G0002
                MASTER(+1) is MASTER.G0003
    00:10:01  POSTING.COLLECT finished
                roll off TRANS.G0001
    00:30:00  the batch window closes, so the chain stops in POSTING
                UPDATE hasn't finished
                remove MASTER.G0003

    Final catalog
    FILE          RECORDS  CHECKSUM
    MASTER.G0001       90  4584a68429ec82ff
    MASTER.G0002       95  1d613392654df11a
    TRANS.G0002        24  8252fc9ae4ff8e8f
    TRANS.G0003        26  7aabc3269cba19f5

    """)
}

test "a wrong limit, a generation that has rolled off or an unknown statement is refused"
    with scenarios {
  (text, message) = each(
    (
      "servers alpha; group MASTER 90 95; limit MASTER 2; job POSTING; step UPDATE 40m; read MASTER(0); create MASTER(+1) 100"
        + "; job REPORTS; step COMPARE 15m; read MASTER(-1); read MASTER(-2)",
      "line 11: MASTER(-2) won't exist when this step runs",
    ),
    (
      "servers alpha; group MASTER 90 95 100; limit MASTER 2",
      "line 3: MASTER starts with 3 generations, so its limit can't be lower",
    ),
    (
      "servers alpha; group MASTER 90; limit MASTER 2; limit MASTER 3",
      "line 4: MASTER already has a limit",
    ),
    (
      "servers alpha; group MASTER 90; keep MASTER 3",
      "line 3: expected servers, window, file, group, limit, job, step, checkpoint, read, create or append",
    ),
  )

  with_batch(with_line_breaks(text), () => { expect run_command("batch") == refusal(message) })
}

const limited: [u8] = embed "../examples/limits.batch"

test "a generation that a restart could need rolls off under a later step" with scenarios {
  with_batch(limited.utf8_lossy(), () => {
    expect story("batch").ends_with("""
      00:10:01  POSTING.SORT finished
      00:50:02  POSTING.UPDATE finished
                  roll off MASTER.G0001
                  roll off TRANS.G0001
      01:10:03  POSTING.PRINT finished
      01:10:03  POSTING is complete
      """)
    expect first_plan("batch crash:POSTING.UPDATE").contains("repeat SORT")
    expect final_catalog("batch crash:POSTING.UPDATE") == final_catalog("batch")
  })
}

test "the old master is still there if a restart removes the new one" with scenarios {
  text = """
    servers alpha beta
    window 1h
    group MASTER 10000
    limit MASTER 1
    job POSTING
      step LOAD 30m
        create MASTER(+1) 10050
        create &&TOTALS 10
      step PRINT 20m
        read &&TOTALS
    """

  expect_night(text, "crash:POSTING.PRINT", exit_code: 1, """
    00:00:00  POSTING starts on alpha
                MASTER(+1) is MASTER.G0002
    00:30:01  POSTING.LOAD finished
    00:42:01  * alpha crashes
    00:42:58  no word of POSTING.PRINT from alpha
    00:43:58  Recovery plan for POSTING, attempt 2
                alpha doesn't answer, so its temporary files count as lost
                restart at LOAD on beta
                repeat LOAD: PRINT needs &&TOTALS
                repeat PRINT: no completion notice came
                remove MASTER.G0002
                MASTER(+1) is still MASTER.G0002
    00:47:01  * alpha is back, with an empty disk
    01:00:00  the batch window closes, so the chain stops in POSTING
                LOAD hasn't finished
                PRINT hasn't finished
                remove MASTER.G0002

    Final catalog
    FILE          RECORDS  CHECKSUM
    MASTER.G0001   10,000  aeccd688314cc325

    """)
}

test "the old master rolls off once the new one is safe" with scenarios {
  text = """
    servers alpha beta
    window 2h
    group MASTER 10000
    limit MASTER 1
    job POSTING
      step LOAD 30m
        create MASTER(+1) 10050
        create &&TOTALS 10
      step PRINT 20m
        read &&TOTALS
    """

  expect_night(text, "crash:POSTING.PRINT", exit_code: 0, """
    00:00:00  POSTING starts on alpha
                MASTER(+1) is MASTER.G0002
    00:30:01  POSTING.LOAD finished
    00:42:01  * alpha crashes
    00:42:58  no word of POSTING.PRINT from alpha
    00:43:58  Recovery plan for POSTING, attempt 2
                alpha doesn't answer, so its temporary files count as lost
                restart at LOAD on beta
                repeat LOAD: PRINT needs &&TOTALS
                repeat PRINT: no completion notice came
                remove MASTER.G0002
                MASTER(+1) is still MASTER.G0002
    00:47:01  * alpha is back, with an empty disk
    01:13:59  POSTING.LOAD finished
    01:34:00  POSTING.PRINT finished
                roll off MASTER.G0001
    01:34:00  POSTING is complete

    Final catalog
    FILE          RECORDS  CHECKSUM
    MASTER.G0002   10,050  071fdd2e5e6f733b

    """)
}

test "a restart that removes a whole group's worth leaves what the job found" with scenarios {
  text = """
    servers alpha beta
    window 70m
    group LOG 5 6 7
    limit LOG 3
    job OPEN
      step SEAL 5m
        create LOG(+1) 8
    job ARCHIVE
      step SPLIT 30m
        create LOG(+1) 9
        create LOG(+2) 10
        create LOG(+3) 11
        create &&INDEX 3
      step PRINT 20m
        read &&INDEX
    """

  expect_night(text, "crash:ARCHIVE.PRINT", exit_code: 1, """
    00:00:00  OPEN starts on alpha
                LOG(+1) is LOG.G0004
    00:05:01  OPEN.SEAL finished
                roll off LOG.G0001
    00:05:01  OPEN is complete
    00:05:01  ARCHIVE starts on beta
                LOG(+1) is LOG.G0005
                LOG(+2) is LOG.G0006
                LOG(+3) is LOG.G0007
    00:35:02  ARCHIVE.SPLIT finished
    00:47:02  * beta crashes
    00:47:59  no word of ARCHIVE.PRINT from beta
    00:48:59  Recovery plan for ARCHIVE, attempt 2
                beta doesn't answer, so its temporary files count as lost
                restart at SPLIT on alpha
                repeat SPLIT: PRINT needs &&INDEX
                repeat PRINT: no completion notice came
                remove LOG.G0005
                remove LOG.G0006
                remove LOG.G0007
                LOG(+1) is still LOG.G0005
                LOG(+2) is still LOG.G0006
                LOG(+3) is still LOG.G0007
    00:52:02  * beta is back, with an empty disk
    01:10:00  the batch window closes, so the chain stops in ARCHIVE
                SPLIT hasn't finished
                PRINT hasn't finished
                remove LOG.G0005
                remove LOG.G0006
                remove LOG.G0007

    Final catalog
    FILE       RECORDS  CHECKSUM
    LOG.G0002        6  dae3a058ff79065d
    LOG.G0003        7  de740cfcb4a5fc2a
    LOG.G0004        8  d3be987e7ad2f30a

    """)
}

test "a safe generation fills a place, even if an older one isn't safe" with scenarios {
  text = """
    servers alpha beta
    window 1h
    group LOG 5 6
    limit LOG 2
    job ARCHIVE
      step SPLIT 30m
        create LOG(+1) 7
        create &&INDEX 3
      step SEAL 5m
        create LOG(+2) 8
      step PRINT 20m
        read &&INDEX
    """

  expect_night(text, "crash:ARCHIVE.PRINT", exit_code: 1, """
    00:00:00  ARCHIVE starts on alpha
                LOG(+1) is LOG.G0003
                LOG(+2) is LOG.G0004
    00:30:01  ARCHIVE.SPLIT finished
    00:35:02  ARCHIVE.SEAL finished
                roll off LOG.G0001
    00:47:02  * alpha crashes
    00:47:59  no word of ARCHIVE.PRINT from alpha
    00:48:59  Recovery plan for ARCHIVE, attempt 2
                alpha doesn't answer, so its temporary files count as lost
                restart at SPLIT on beta
                repeat SPLIT: PRINT needs &&INDEX
                keep   SEAL
                repeat PRINT: no completion notice came
                remove LOG.G0003
                LOG(+1) is still LOG.G0003
                LOG(+2) is still LOG.G0004
    00:52:02  * alpha is back, with an empty disk
    01:00:00  the batch window closes, so the chain stops in ARCHIVE
                SPLIT hasn't finished
                PRINT hasn't finished
                remove LOG.G0003

    Final catalog
    FILE       RECORDS  CHECKSUM
    LOG.G0002        6  dae3a058ff79065d
    LOG.G0004        8  9ecef2bcad747e6a

    """)
}

test "a generation waits for a safe one even on a night with no faults" with scenarios {
  text = """
    servers alpha beta
    group MASTER 90
    group RATES 4
    limit MASTER 1
    limit RATES 1
    job POSTING
      step EXTRACT 10m
        create FEED 20
        create &&TOTALS 5
      step LOAD 10m
        read FEED
        create MASTER(+1) 95
      step PRICE 5m
        create RATES(+1) 6
      step PRINT 10m
        read &&TOTALS
      step SEND 5m
        read MASTER(+1)
        create STATEMENTS 19
    """

  expect_night(text, "", exit_code: 0, """
    00:00:00  POSTING starts on alpha
                MASTER(+1) is MASTER.G0002
                RATES(+1) is RATES.G0002
    00:10:01  POSTING.EXTRACT finished
    00:20:02  POSTING.LOAD finished
    00:25:03  POSTING.PRICE finished
                roll off RATES.G0001
    00:35:04  POSTING.PRINT finished
                roll off MASTER.G0001
    00:40:05  POSTING.SEND finished
    00:40:05  POSTING is complete

    Final catalog
    FILE          RECORDS  CHECKSUM
    FEED               20  4e1f60a6a678267c
    MASTER.G0002       95  3cf69c67b540fd69
    RATES.G0002         6  aa56ac52d0934d7a
    STATEMENTS         19  632a9c777f787f55

    """)
}

test "a CR that isn't followed by LF is refused, even in a comment" with scenarios {
  (text, line) = each(
    ("servers a\rjob J\rstep S 1s\rcreate X 5\r", 1),
    ("servers a\r\njob J\r\nstep S 1s # post\rcreate X 5\r\n", 3),
  )

  with_batch(text, () => {
    expect run_command("batch") == refusal("line {line}: a line must end with LF or CR LF")
  })
}

test "a file that's read, appended to and cut back gives each reader its records of the time"
    with scenarios {
  text = """
    servers alpha beta
    file LEDGER 1000
    job BEFORE
      step COUNT 5m
        read LEDGER
        create OPENING 1
    job POSTING
      step POST 10m
        read LEDGER
        append LEDGER 50
        create &&TOTALS 5
      step CHECK 10m
        read LEDGER
        read &&TOTALS
        append LEDGER 5
    job AFTER
      step COUNT 5m
        read LEDGER
        create CLOSING 1
    """

  expect_night(text, "crash:POSTING.CHECK", exit_code: 0, """
    00:00:00  BEFORE starts on alpha
    00:05:01  BEFORE.COUNT finished
    00:05:01  BEFORE is complete
    00:05:01  POSTING starts on beta
    00:15:02  POSTING.POST finished
    00:21:02  * beta crashes
    00:21:59  no word of POSTING.CHECK from beta
    00:22:59  Recovery plan for POSTING, attempt 2
                beta doesn't answer, so its temporary files count as lost
                restart at POST on alpha
                repeat POST: CHECK needs &&TOTALS
                repeat CHECK: no completion notice came
                cut    LEDGER back to 1,000 records
    00:26:02  * beta is back, with an empty disk
    00:33:00  POSTING.POST finished
    00:43:01  POSTING.CHECK finished
    00:43:01  POSTING is complete
    00:43:01  AFTER starts on beta
    00:48:02  AFTER.COUNT finished
    00:48:02  AFTER is complete

    Final catalog
    FILE     RECORDS  CHECKSUM
    CLOSING        1  c793856751fdd27c
    LEDGER     1,055  536eb34c2e1f7749
    OPENING        1  79324bbfdf70e083

    """)
}
