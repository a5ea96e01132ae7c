// Whole nights with no checkpoints or limits, first calm and then with faults.
import server/scenarios { CommandResult, run_command }
import ../helpers { with_line_breaks }
import ../main { expect_night, final_catalog, first_plan, story, with_bank, with_batch }

const posting: [u8] = embed "../../examples/posting.batch"

test "the catalog is sorted by name and generation" with scenarios {
  with_batch("servers a\nfile LOG 0\ngroup DAY 0 0", () => {
    expect run_command("batch").stdout == """

      Final catalog
      FILE       RECORDS  CHECKSUM
      DAY.G0001        0  0000000000000000
      DAY.G0002        0  0000000000000000
      LOG              0  0000000000000000

      """
  })
}

test "a night with no failures" with scenarios {
  with_bank(() => {
    expect story("batch") == """
      00:00:00  POSTING starts on alpha
                  TRANS(0) is TRANS.G0002
                  MASTER(-1) is MASTER.G0002
                  MASTER(0) is MASTER.G0003
                  MASTER(+1) is MASTER.G0004
      00:10:01  POSTING.SORT finished
      00:15:02  POSTING.FEES finished
      00:20:03  POSTING.CHECK finished
      01:00:04  POSTING.UPDATE finished
      01:00:04  POSTING is complete
      01:00:04  REPORTS starts on beta
                  MASTER(0) is MASTER.G0004
                  MASTER(-1) is MASTER.G0003
                  STATEMENTS(+1) is STATEMENTS.G0001
      01:15:05  REPORTS.COMPARE finished
      01:35:06  REPORTS.PRINT finished
      01:35:06  REPORTS is complete
      """
  })
}

test "the README's first night goes as it's shown" with scenarios {
  expect_night(posting.utf8_lossy(), "crash:POSTING.UPDATE", exit_code: 0, """
    00:00:00  POSTING starts on alpha
                MASTER(0) is MASTER.G0002
                MASTER(+1) is MASTER.G0003
    00:10:01  POSTING.SORT finished
    00:34:01  * alpha crashes
    00:34:58  no word of POSTING.UPDATE from alpha
    00:35:58  Recovery plan for POSTING, attempt 2
                alpha doesn't answer, so its temporary files count as lost
                restart at SORT on beta
                repeat SORT: UPDATE needs &&SORTED
                repeat UPDATE: no completion notice came
                remove MASTER.G0003
                cut    AUDIT back to 50 records
                MASTER(0) is still MASTER.G0002
                MASTER(+1) is still MASTER.G0003
    00:39:01  * alpha is back, with an empty disk
    00:45:59  POSTING.SORT finished
    01:26:00  POSTING.UPDATE finished
    01:26:00  POSTING is complete

    Final catalog
    FILE          RECORDS  CHECKSUM
    AUDIT              74  9426420efec7ea0d
    MASTER.G0001       90  4584a68429ec82ff
    MASTER.G0002       95  1d613392654df11a
    MASTER.G0003      100  e73192b75f5fc3af

    """)
}

test "after a crash, the plan goes back for the temporary file and keeps what it can"
    with scenarios {
  with_bank(() => {
    expect first_plan("batch crash:POSTING.UPDATE") == """
      alpha doesn't answer, so its temporary files count as lost
      restart at SORT on beta
      repeat SORT: UPDATE needs &&SORTED
      keep   FEES
      repeat CHECK: it used &&SORTED after SORT
      repeat UPDATE: no completion notice came
      cut    AUDIT back to 5,000 records
      remove MASTER.G0004
      TRANS(0) is still TRANS.G0002
      MASTER(-1) is still MASTER.G0002
      MASTER(0) is still MASTER.G0003
      MASTER(+1) is still MASTER.G0004
      """
    expect first_plan("batch crash:POSTING.UPDATE --reboot 1s")
      .starts_with("alpha has rebooted, so its temporary files are lost\nrestart at SORT on beta")
  })
}

test "a job goes back for a temporary file once its only server has rebooted" with scenarios {
  text = """
    servers alpha
    file AUDIT 1
    job POSTING
      step SORT 10m
        create &&SORTED 24
      step UPDATE 20m
        read &&SORTED
        append AUDIT 24
    """

  expect_night(text, "crash:POSTING.UPDATE --reboot 10m", exit_code: 0, """
    00:00:00  POSTING starts on alpha
    00:10:01  POSTING.SORT finished
    00:22:01  * alpha crashes
    00:22:58  no word of POSTING.UPDATE from alpha
    00:32:01  * alpha is back, with an empty disk
    00:32:01  Recovery plan for POSTING, attempt 2
                alpha has rebooted, so its temporary files are lost
                restart at SORT on alpha
                repeat SORT: UPDATE needs &&SORTED
                repeat UPDATE: no completion notice came
                cut    AUDIT back to 1 record
    00:42:02  POSTING.SORT finished
    01:02:03  POSTING.UPDATE finished
    01:02:03  POSTING is complete

    Final catalog
    FILE   RECORDS  CHECKSUM
    AUDIT       25  646cbcaa88c21942

    """)
}

test "the next job passes over a server that's still down" with scenarios {
  text = """
    servers alpha beta
    job COLLECT
      step FETCH 5m
        create FEED 12
    job POSTING
      step UPDATE 10m
        read FEED
        create TOTALS 3
    """

  expect_night(text, "crash:COLLECT.FETCH --reboot 1h", exit_code: 0, """
    00:00:00  COLLECT starts on alpha
    00:03:00  * alpha crashes
    00:03:57  no word of COLLECT.FETCH from alpha
    00:04:57  Recovery plan for COLLECT, attempt 2
                alpha doesn't answer, so its temporary files count as lost
                restart at FETCH on beta
                repeat FETCH: no completion notice came
                remove FEED
    00:09:58  COLLECT.FETCH finished
    00:09:58  COLLECT is complete
    00:10:09  POSTING starts on beta
    00:20:10  POSTING.UPDATE finished
    00:20:10  POSTING is complete

    Final catalog
    FILE    RECORDS  CHECKSUM
    FEED         12  1080975b5d3f5323
    TOTALS        3  fccedbe6f52faf19

    """)
}

test "a step with several reasons to repeat is given just one" with scenarios {
  text = """
    servers alpha beta
    file AUDIT 600
    job POSTING
      step SORT 10m
        create &&SORTED 24
        append AUDIT 200
      step PRICE 5m
        read &&SORTED
        create &&PRICES 6
      step CHECK 5m
        read AUDIT
        read &&PRICES
        read &&SORTED
        create ERRORS 1
      step UPDATE 20m
        read &&PRICES
        read &&SORTED
        append AUDIT 24
    """

  expect_night(text, "crash:POSTING.UPDATE", exit_code: 0, """
    00:00:00  POSTING starts on alpha
    00:10:01  POSTING.SORT finished
    00:15:02  POSTING.PRICE finished
    00:20:03  POSTING.CHECK finished
    00:32:03  * alpha crashes
    00:33:00  no word of POSTING.UPDATE from alpha
    00:34:00  Recovery plan for POSTING, attempt 2
                alpha doesn't answer, so its temporary files count as lost
                restart at SORT on beta
                repeat SORT: UPDATE needs &&SORTED
                repeat PRICE: UPDATE needs &&PRICES
                repeat CHECK: it used &&PRICES after PRICE
                repeat UPDATE: no completion notice came
                cut    AUDIT back to 600 records
                remove ERRORS
    00:37:03  * alpha is back, with an empty disk
    00:44:01  POSTING.SORT finished
    00:49:02  POSTING.PRICE finished
    00:54:03  POSTING.CHECK finished
    01:14:04  POSTING.UPDATE finished
    01:14:04  POSTING is complete

    Final catalog
    FILE    RECORDS  CHECKSUM
    AUDIT       824  77e7b3288a969c56
    ERRORS        1  96383ff5e760e1f0

    """)
}

test "after a lost notice, only that step repeats" with scenarios {
  with_bank(() => {
    expect first_plan("batch lose-notice:POSTING.CHECK").starts_with("""
      alpha is still up
      restart at CHECK on alpha
      keep   SORT
      keep   FEES
      repeat CHECK: no completion notice came
      run    UPDATE
      cut    AUDIT back to 5,000 records
      """)
    expect first_plan("batch lose-notice:POSTING.SORT")
      .starts_with("alpha is still up\nrestart at SORT on beta")
  })
}

test "a cut-off outlasts the roll call, and costs as much as a crash" with scenarios {
  with_batch(posting.utf8_lossy(), () => {
    expect first_plan("batch cut-off:POSTING.UPDATE") == first_plan("batch crash:POSTING.UPDATE")
    expect story("batch cut-off:POSTING.UPDATE").ends_with("01:26:00  POSTING is complete")
  })
}

test "a server that was cut off carries on until the store refuses it" with scenarios {
  with_bank(() => {
    expect story("batch cut-off:POSTING.UPDATE").contains("the store refuses alpha")
  })
}

test "a file that's read, appended to and cut back gives each reader its records of the time"
    with scenarios {
  text = """
    servers alpha beta
    file LEDGER 1000
    job BEFORE
      step COUNT 5m
        read LEDGER
        create OPENING 1
    job POSTING
      step POST 10m
        read LEDGER
        append LEDGER 50
        create &&TOTALS 5
      step CHECK 10m
        read LEDGER
        read &&TOTALS
        append LEDGER 5
    job AFTER
      step COUNT 5m
        read LEDGER
        create CLOSING 1
    """

  expect_night(text, "crash:POSTING.CHECK", exit_code: 0, """
    00:00:00  BEFORE starts on alpha
    00:05:01  BEFORE.COUNT finished
    00:05:01  BEFORE is complete
    00:05:01  POSTING starts on beta
    00:15:02  POSTING.POST finished
    00:21:02  * beta crashes
    00:21:59  no word of POSTING.CHECK from beta
    00:22:59  Recovery plan for POSTING, attempt 2
                beta doesn't answer, so its temporary files count as lost
                restart at POST on alpha
                repeat POST: CHECK needs &&TOTALS
                repeat CHECK: no completion notice came
                cut    LEDGER back to 1,000 records
    00:26:02  * beta is back, with an empty disk
    00:33:00  POSTING.POST finished
    00:43:01  POSTING.CHECK finished
    00:43:01  POSTING is complete
    00:43:01  AFTER starts on beta
    00:48:02  AFTER.COUNT finished
    00:48:02  AFTER is complete

    Final catalog
    FILE     RECORDS  CHECKSUM
    CLOSING        1  c793856751fdd27c
    LEDGER     1,055  536eb34c2e1f7749
    OPENING        1  79324bbfdf70e083

    """)
}

test "whichever two faults strike, the catalog is that of a night with none" with scenarios {
  kinds = ["crash", "lose-notice", "cut-off"]
  first = "{each("crash", "lose-notice", "cut-off")}:POSTING.{each("SORT", "CHECK", "UPDATE")}"
  with_bank(() => {
    expected = final_catalog("batch")
    for kind in kinds {
      expect final_catalog("batch {first} {kind}:POSTING.UPDATE") == expected
    }
  })
}

test "when the window closes, partial output is removed and the exit code is 1" with scenarios {
  batch_text = "servers a; window 1h; file LOG 0; job J; step S 50m; append LOG 8; create OUT 8"
  with_batch(with_line_breaks(batch_text), () => {
    expect run_command("batch").exit_code == 0
    expect run_command("batch crash:J.S --reboot 2h") == CommandResult {
      exit_code: 1,
      stdout: """
        00:00:00  J starts on a
        00:30:00  * a crashes
        00:30:57  no word of J.S from a
        01:00:00  the batch window closes, so the chain stops in J
                    S hasn't finished
                    cut    LOG back to 0 records
                    remove OUT

        Final catalog
        FILE  RECORDS  CHECKSUM
        LOG         0  0000000000000000

        """,
    }
  })
}

test "a seed repeats a night of random faults, which still ends with the same catalog"
    with scenarios {
  stormy = "batch --crash-every 1h --loss 30 --duplicates 20 --late 10 --seed"
  with_bank(() => {
    expect story("{stormy} 1") == story("{stormy} 1") and story("{stormy} 1") != story("{stormy} 2")
    expect story("{stormy} 1").contains("Recovery plan")
    expect final_catalog("{stormy} 1") == final_catalog("batch")
  })
}

// The last times depend on how every earlier message fared, so one message more would move them.
test "a stormy night with no checkpoints goes as it did before there were any" with scenarios {
  with_bank(() => {
    printed = story("batch --crash-every 1h --loss 30 --duplicates 20 --late 10 --seed 1")
    expect printed.lines().filter(line => not line.starts_with(" ")).last_items(4) == [
      "02:10:16  Recovery plan for REPORTS, attempt 3",
      "02:25:18  REPORTS.COMPARE finished",
      "02:45:19  REPORTS.PRINT finished",
      "02:45:19  REPORTS is complete",
    ]
  })
}
