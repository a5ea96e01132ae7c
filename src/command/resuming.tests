// Whole nights in which steps take checkpoints.
import server/scenarios { run_command }
import ../main { expect_night, long_update, with_batch }

const reports = """
  servers alpha beta
  file AUDIT 50
  job REPORTS
    step COMPARE 60m
      checkpoint 25m
      create &&CHANGES 19
      append AUDIT 12
    step PRINT 20m
      checkpoint 15m
      read &&CHANGES
      create STATEMENTS 19
  """

const monthly = """
  servers alpha beta gamma
  file AUDIT 50
  group FEES 30
  job MONTHLY
    step EXTRACT 20m
      create &&NAMES 8
      create COUNTS 2
    step CHARGE 50m
      checkpoint 20m
      read FEES(0)
      create FEES(+1) 33
      append AUDIT 10
    step MAIL 5m
      read &&NAMES
      create LETTERS 8
  """

test "a long step resumes from its last checkpoint, and meets its window" with scenarios {
  expect_night(long_update.utf8_lossy(), "crash:POSTING.UPDATE", exit_code: 0, """
    00:00:00  POSTING starts on alpha
                TRANS(0) is TRANS.G0002
                MASTER(0) is MASTER.G0003
                MASTER(+1) is MASTER.G0004
    00:20:01  POSTING.SORT finished
    02:44:01  * alpha crashes
    02:44:58  no word of POSTING.UPDATE from alpha
    02:45:58  Recovery plan for POSTING, attempt 2
                alpha doesn't answer, so its temporary files count as lost
                restart at UPDATE on beta
                keep   SORT
                resume UPDATE from checkpoint 4 of 7
                cut    MASTER.G0004 back to 5,025 records
                cut    AUDIT back to 6,200 records
                TRANS(0) is still TRANS.G0002
                MASTER(0) is still MASTER.G0003
                MASTER(+1) is still MASTER.G0004
    02:49:01  * alpha is back, with an empty disk
    04:45:59  POSTING.UPDATE finished
    04:45:59  POSTING is complete
    04:45:59  REPORTS starts on gamma
                MASTER(0) is MASTER.G0004
    05:26:00  REPORTS.PRINT finished
    05:26:00  REPORTS is complete

    Final catalog
    FILE          RECORDS  CHECKSUM
    AUDIT           7,400  ce1f5923336470dd
    MASTER.G0001    9,800  f02274f8abd65f14
    MASTER.G0002    9,900  b94391b18d3f11ec
    MASTER.G0003   10,000  c80924d1f63a653c
    MASTER.G0004   10,050  b0abe5ec511bae5a
    SORTED          2,400  42b9f819d19a4c49
    STATEMENTS      1,900  acf48212a49af1f4
    TRANS.G0001     2,100  1f0b7c740508ea68
    TRANS.G0002     2,400  f794a150128ff12e

    """)
}

test "without its checkpoints, that step misses the window" with scenarios {
  with_batch(long_update.utf8_lossy().replace("checkpoint 30m", ""), () => {
    expect run_command("batch crash:POSTING.UPDATE").exit_code == 1
  })
}

test "a step that reads what it appends to resumes again and again" with scenarios {
  text = """
    servers alpha beta
    file LEDGER 100
    job INTEREST
      step ACCRUE 100m
        read LEDGER
        append LEDGER 37
        create ODD 1
        checkpoint 7m
    """

  expect_night(
    text,
    "crash:INTEREST.ACCRUE crash:INTEREST.ACCRUE lose-notice:INTEREST.ACCRUE",
    exit_code: 0,
    """
      00:00:00  INTEREST starts on alpha
      01:00:00  * alpha crashes
      01:00:57  no word of INTEREST.ACCRUE from alpha
      01:01:57  Recovery plan for INTEREST, attempt 2
                  alpha doesn't answer, so its temporary files count as lost
                  restart at ACCRUE on beta
                  resume ACCRUE from checkpoint 8 of 14
                  cut    LEDGER back to 120 records
                  cut    ODD back to 0 records
      01:05:00  * alpha is back, with an empty disk
      01:28:21  * beta crashes
      01:29:19  no word of INTEREST.ACCRUE from beta
      01:30:19  Recovery plan for INTEREST, attempt 3
                  beta doesn't answer, so its temporary files count as lost
                  restart at ACCRUE on alpha
                  resume ACCRUE from checkpoint 11 of 14
                  cut    LEDGER back to 128 records
                  cut    ODD back to 0 records
      01:33:21  * beta is back, with an empty disk
      01:53:20  * a completion notice from alpha is lost
      01:54:21  no word of INTEREST.ACCRUE from alpha
      01:54:21  Recovery plan for INTEREST, attempt 4
                  alpha is still up
                  restart at ACCRUE on beta
                  resume ACCRUE from checkpoint 14 of 14
                  cut    LEDGER back to 136 records
                  cut    ODD back to 0 records
      01:56:22  INTEREST.ACCRUE finished
      01:56:22  INTEREST is complete

      Final catalog
      FILE    RECORDS  CHECKSUM
      LEDGER      137  78c941af03416d5e
      ODD           1  26e795fb03e68c6f

      """,
  )
}

test "a step resumes on another server, and the one that was cut off is shut out" with scenarios {
  text = """
    servers alpha beta
    file LEDGER 100
    job INTEREST
      step ACCRUE 50m
        checkpoint 20m
        read LEDGER
        append LEDGER 40
    """

  expect_night(text, "cut-off:INTEREST.ACCRUE", exit_code: 0, """
    00:00:00  INTEREST starts on alpha
    00:30:00  * alpha is cut off until 00:33:00
    00:30:57  no word of INTEREST.ACCRUE from alpha
    00:31:57  Recovery plan for INTEREST, attempt 2
                alpha doesn't answer, so its temporary files count as lost
                restart at ACCRUE on beta
                resume ACCRUE from checkpoint 1 of 2
                cut    LEDGER back to 116 records
    00:33:00  the store refuses alpha, which drops its old step
    01:01:58  INTEREST.ACCRUE finished
    01:01:58  INTEREST is complete

    Final catalog
    FILE    RECORDS  CHECKSUM
    LEDGER      140  609117d1a08501d1

    """)
}

test "a job stays on its server to keep a checkpoint" with scenarios {
  expect_night(reports, "lose-notice:REPORTS.COMPARE", exit_code: 0, """
    00:00:00  REPORTS starts on alpha
    01:00:01  * a completion notice from alpha is lost
    01:01:02  no word of REPORTS.COMPARE from alpha
    01:01:02  Recovery plan for REPORTS, attempt 2
                alpha is still up
                restart at COMPARE on alpha
                resume COMPARE from checkpoint 2 of 2
                run    PRINT
                cut    AUDIT back to 60 records
    01:11:03  REPORTS.COMPARE finished
    01:31:04  REPORTS.PRINT finished
    01:31:04  REPORTS is complete

    Final catalog
    FILE        RECORDS  CHECKSUM
    AUDIT            62  945d07cc7498f80b
    STATEMENTS       19  7acbd0f1ea3d8b44

    """)
}

test "a checkpoint is kept while an earlier step repeats" with scenarios {
  expect_night(monthly, "crash:MONTHLY.CHARGE", exit_code: 0, """
    00:00:00  MONTHLY starts on alpha
                FEES(0) is FEES.G0001
                FEES(+1) is FEES.G0002
    00:20:01  MONTHLY.EXTRACT finished
    00:50:01  * alpha crashes
    00:50:58  no word of MONTHLY.CHARGE from alpha
    00:51:58  Recovery plan for MONTHLY, attempt 2
                alpha doesn't answer, so its temporary files count as lost
                restart at EXTRACT on beta
                repeat EXTRACT: MAIL needs &&NAMES
                resume CHARGE from checkpoint 1 of 2
                run    MAIL
                remove COUNTS
                cut    FEES.G0002 back to 13 records
                cut    AUDIT back to 54 records
                FEES(0) is still FEES.G0001
                FEES(+1) is still FEES.G0002
    00:55:01  * alpha is back, with an empty disk
    01:11:59  MONTHLY.EXTRACT finished
    01:42:00  MONTHLY.CHARGE finished
    01:47:01  MONTHLY.MAIL finished
    01:47:01  MONTHLY is complete

    Final catalog
    FILE        RECORDS  CHECKSUM
    AUDIT            60  5d06a2fef28fa7a2
    COUNTS            2  a7e5e32c5186e510
    FEES.G0001       30  26e0a832b432cbef
    FEES.G0002       33  0c9e2c840a577f94
    LETTERS           8  11e62ada56280d34

    """)
}

test "a checkpoint falls with a temporary file that its step reads" with scenarios {
  text = """
    servers alpha beta
    file AUDIT 50
    group MASTER 90
    job POSTING
      step SORT 10m
        create &&SORTED 24
      step UPDATE 40m
        checkpoint 10m
        read MASTER(0)
        read &&SORTED
        create MASTER(+1) 95
        append AUDIT 24
    """

  expect_night(text, "crash:POSTING.UPDATE", exit_code: 0, """
    00:00:00  POSTING starts on alpha
                MASTER(0) is MASTER.G0001
                MASTER(+1) is MASTER.G0002
    00:10:01  POSTING.SORT finished
    00:34:01  * alpha crashes
    00:34:58  no word of POSTING.UPDATE from alpha
    00:35:58  Recovery plan for POSTING, attempt 2
                alpha doesn't answer, so its temporary files count as lost
                restart at SORT on beta
                repeat SORT: UPDATE needs &&SORTED
                repeat UPDATE: its checkpoint depends on &&SORTED
                remove MASTER.G0002
                cut    AUDIT back to 50 records
                MASTER(0) is still MASTER.G0001
                MASTER(+1) is still MASTER.G0002
    00:39:01  * alpha is back, with an empty disk
    00:45:59  POSTING.SORT finished
    01:26:00  POSTING.UPDATE finished
    01:26:00  POSTING is complete

    Final catalog
    FILE          RECORDS  CHECKSUM
    AUDIT              74  a668a23482e16408
    MASTER.G0001       90  4584a68429ec82ff
    MASTER.G0002       95  97b57080afe6ed9e

    """)
}

test "a checkpoint falls with a temporary output, and a finished step starts over" with scenarios {
  expect_night(reports, "crash:REPORTS.COMPARE crash:REPORTS.PRINT", exit_code: 0, """
    00:00:00  REPORTS starts on alpha
    00:36:00  * alpha crashes
    00:36:57  no word of REPORTS.COMPARE from alpha
    00:37:57  Recovery plan for REPORTS, attempt 2
                alpha doesn't answer, so its temporary files count as lost
                restart at COMPARE on beta
                repeat COMPARE: its checkpoint depends on &&CHANGES
                run    PRINT
                cut    AUDIT back to 50 records
    00:41:00  * alpha is back, with an empty disk
    01:37:58  REPORTS.COMPARE finished
    01:49:58  * beta crashes
    01:50:55  no word of REPORTS.PRINT from beta
    01:51:55  Recovery plan for REPORTS, attempt 3
                beta doesn't answer, so its temporary files count as lost
                restart at COMPARE on alpha
                repeat COMPARE: PRINT needs &&CHANGES
                repeat PRINT: no completion notice came
                cut    AUDIT back to 50 records
                remove STATEMENTS
    01:54:58  * beta is back, with an empty disk
    02:51:56  REPORTS.COMPARE finished
    03:11:57  REPORTS.PRINT finished
    03:11:57  REPORTS is complete

    Final catalog
    FILE        RECORDS  CHECKSUM
    AUDIT            62  945d07cc7498f80b
    STATEMENTS       19  7acbd0f1ea3d8b44

    """)
}

test "a checkpoint falls with a permanent file that a repeated step creates" with scenarios {
  text = """
    servers alpha beta gamma
    file AUDIT 50
    job MONTHLY
      step EXTRACT 20m
        create &&NAMES 8
        create COUNTS 2
      step CHARGE 50m
        checkpoint 20m
        read COUNTS
        append AUDIT 10
      step MAIL 5m
        read &&NAMES
        create LETTERS 8
    """

  expect_night(text, "crash:MONTHLY.CHARGE", exit_code: 0, """
    00:00:00  MONTHLY starts on alpha
    00:20:01  MONTHLY.EXTRACT finished
    00:50:01  * alpha crashes
    00:50:58  no word of MONTHLY.CHARGE from alpha
    00:51:58  Recovery plan for MONTHLY, attempt 2
                alpha doesn't answer, so its temporary files count as lost
                restart at EXTRACT on beta
                repeat EXTRACT: MAIL needs &&NAMES
                repeat CHARGE: its checkpoint depends on COUNTS
                run    MAIL
                remove COUNTS
                cut    AUDIT back to 50 records
    00:55:01  * alpha is back, with an empty disk
    01:11:59  MONTHLY.EXTRACT finished
    02:02:00  MONTHLY.CHARGE finished
    02:07:01  MONTHLY.MAIL finished
    02:07:01  MONTHLY is complete

    Final catalog
    FILE     RECORDS  CHECKSUM
    AUDIT         60  a567379360625495
    COUNTS         2  a7e5e32c5186e510
    LETTERS        8  11e62ada56280d34

    """)
}

test "the window's closing undoes a step that's waiting to resume" with scenarios {
  expect_night("window 1h\n{monthly}", "crash:MONTHLY.CHARGE", exit_code: 1, """
    00:00:00  MONTHLY starts on alpha
                FEES(0) is FEES.G0001
                FEES(+1) is FEES.G0002
    00:20:01  MONTHLY.EXTRACT finished
    00:50:01  * alpha crashes
    00:50:58  no word of MONTHLY.CHARGE from alpha
    00:51:58  Recovery plan for MONTHLY, attempt 2
                alpha doesn't answer, so its temporary files count as lost
                restart at EXTRACT on beta
                repeat EXTRACT: MAIL needs &&NAMES
                resume CHARGE from checkpoint 1 of 2
                run    MAIL
                remove COUNTS
                cut    FEES.G0002 back to 13 records
                cut    AUDIT back to 54 records
                FEES(0) is still FEES.G0001
                FEES(+1) is still FEES.G0002
    00:55:01  * alpha is back, with an empty disk
    01:00:00  the batch window closes, so the chain stops in MONTHLY
                EXTRACT hasn't finished
                CHARGE hasn't finished
                MAIL hasn't finished
                remove COUNTS
                remove FEES.G0002
                cut    AUDIT back to 50 records

    Final catalog
    FILE        RECORDS  CHECKSUM
    AUDIT            50  535360efb7c08fd2
    FEES.G0001       30  26e0a832b432cbef

    """)
}
