// Whole nights in which groups have limits.
import server/scenarios
import ../main { bank, expect_night, final_catalog, first_plan, long_update, story, with_batch }

const limited: [u8] = embed "../../examples/limits.batch"

// The new master isn't safe until PRINT has finished.
const load_and_print = """
  servers alpha beta
  group MASTER 10000
  limit MASTER 1
  job POSTING
    step LOAD 30m
      create MASTER(+1) 10050
      create &&TOTALS 10
    step PRINT 20m
      read &&TOTALS
  """

test "the oldest generation rolls off when a step leaves its group over the limit" with scenarios {
  text = bank.utf8_lossy()
    .replace("job POSTING", "limit MASTER 3\nlimit TRANS 2\nlimit STATEMENTS 7\njob POSTING")

  expect_night(text, "", exit_code: 0, """
    00:00:00  POSTING starts on alpha
                TRANS(0) is TRANS.G0002
                MASTER(-1) is MASTER.G0002
                MASTER(0) is MASTER.G0003
                MASTER(+1) is MASTER.G0004
    00:10:01  POSTING.SORT finished
    00:15:02  POSTING.FEES finished
    00:20:03  POSTING.CHECK finished
    01:00:04  POSTING.UPDATE finished
                roll off MASTER.G0001
    01:00:04  POSTING is complete
    01:00:04  REPORTS starts on beta
                MASTER(0) is MASTER.G0004
                MASTER(-1) is MASTER.G0003
                STATEMENTS(+1) is STATEMENTS.G0001
    01:15:05  REPORTS.COMPARE finished
    01:35:06  REPORTS.PRINT finished
    01:35:06  REPORTS is complete

    Final catalog
    FILE              RECORDS  CHECKSUM
    AUDIT               7,421  c663ec785842e3be
    FEES                  300  e66eb1932404cf23
    MASTER.G0002        9,900  b94391b18d3f11ec
    MASTER.G0003       10,000  c80924d1f63a653c
    MASTER.G0004       10,050  e49e6e143ddc95ac
    RATES                  40  c81c229aeb42d98b
    STATEMENTS.G0001    1,900  68da4aada1fb6037
    TRANS.G0001         2,100  1f0b7c740508ea68
    TRANS.G0002         2,400  f794a150128ff12e

    """)
}

test "several generations roll off in the catalog's order, once a notice has come" with scenarios {
  text = """
    servers alpha beta
    group LOG 5 6
    group BACKUP 9
    group RATES 3
    limit LOG 2
    limit BACKUP 1
    job ARCHIVE
      step SPLIT 10m
        create LOG(+1) 7
        create LOG(+2) 8
        create BACKUP(+1) 10
      step PRICE 5m
        read LOG(+1)
        create RATES(+1) 4
    job CLOSE
      step SEAL 5m
        read LOG(0)
        create LOG(+1) 2
    """

  expect_night(text, "lose-notice:ARCHIVE.SPLIT", exit_code: 0, """
    00:00:00  ARCHIVE starts on alpha
                LOG(+1) is LOG.G0003
                LOG(+2) is LOG.G0004
                BACKUP(+1) is BACKUP.G0002
                RATES(+1) is RATES.G0002
    00:10:01  * a completion notice from alpha is lost
    00:11:02  no word of ARCHIVE.SPLIT from alpha
    00:11:02  Recovery plan for ARCHIVE, attempt 2
                alpha is still up
                restart at SPLIT on beta
                repeat SPLIT: no completion notice came
                run    PRICE
                remove LOG.G0003
                remove LOG.G0004
                remove BACKUP.G0002
                LOG(+1) is still LOG.G0003
                LOG(+2) is still LOG.G0004
                BACKUP(+1) is still BACKUP.G0002
                RATES(+1) is still RATES.G0002
    00:21:03  ARCHIVE.SPLIT finished
                roll off BACKUP.G0001
                roll off LOG.G0001
                roll off LOG.G0002
    00:26:04  ARCHIVE.PRICE finished
    00:26:04  ARCHIVE is complete
    00:26:04  CLOSE starts on alpha
                LOG(0) is LOG.G0004
                LOG(+1) is LOG.G0005
    00:31:05  CLOSE.SEAL finished
                roll off LOG.G0003
    00:31:05  CLOSE is complete

    Final catalog
    FILE          RECORDS  CHECKSUM
    BACKUP.G0002       10  71dd4f22c8fb7c05
    LOG.G0004           8  b2da894b80b6f418
    LOG.G0005           2  92199c33f89a5350
    RATES.G0001         3  8f4c9111e5a20480
    RATES.G0002         4  bb20a78c8b513be3

    """)
}

test "a generation that's only written up to a checkpoint doesn't count" with scenarios {
  text = long_update.utf8_lossy().replace("group TRANS", "limit MASTER 3\ngroup TRANS")

  expect_night(text, "crash:POSTING.UPDATE", exit_code: 0, """
    00:00:00  POSTING starts on alpha
                TRANS(0) is TRANS.G0002
                MASTER(0) is MASTER.G0003
                MASTER(+1) is MASTER.G0004
    00:20:01  POSTING.SORT finished
    02:44:01  * alpha crashes
    02:44:58  no word of POSTING.UPDATE from alpha
    02:45:58  Recovery plan for POSTING, attempt 2
                alpha doesn't answer, so its temporary files count as lost
                restart at UPDATE on beta
                keep   SORT
                resume UPDATE from checkpoint 4 of 7
                cut    MASTER.G0004 back to 5,025 records
                cut    AUDIT back to 6,200 records
                TRANS(0) is still TRANS.G0002
                MASTER(0) is still MASTER.G0003
                MASTER(+1) is still MASTER.G0004
    02:49:01  * alpha is back, with an empty disk
    04:45:59  POSTING.UPDATE finished
                roll off MASTER.G0001
    04:45:59  POSTING is complete
    04:45:59  REPORTS starts on gamma
                MASTER(0) is MASTER.G0004
    05:26:00  REPORTS.PRINT finished
    05:26:00  REPORTS is complete

    Final catalog
    FILE          RECORDS  CHECKSUM
    AUDIT           7,400  ce1f5923336470dd
    MASTER.G0002    9,900  b94391b18d3f11ec
    MASTER.G0003   10,000  c80924d1f63a653c
    MASTER.G0004   10,050  b0abe5ec511bae5a
    SORTED          2,400  42b9f819d19a4c49
    STATEMENTS      1,900  acf48212a49af1f4
    TRANS.G0001     2,100  1f0b7c740508ea68
    TRANS.G0002     2,400  f794a150128ff12e

    """)
}

test "when the window closes, only the finished steps have rolled anything off" with scenarios {
  text = """
    servers alpha beta
    window 30m
    group TRANS 21 24
    group MASTER 90 95
    limit TRANS 2
    limit MASTER 2
    job POSTING
      step COLLECT 10m
        create TRANS(+1) 26
      step UPDATE 40m
        read TRANS(+1)
        read MASTER(0)
        create MASTER(+1) 100
    """

  expect_night(text, "", exit_code: 1, """
    00:00:00  POSTING starts on alpha
                TRANS(+1) is TRANS.G0003
                MASTER(0) is MASTER.G0002
                MASTER(+1) is MASTER.G0003
    00:10:01  POSTING.COLLECT finished
                roll off TRANS.G0001
    00:30:00  the batch window closes, so the chain stops in POSTING
                UPDATE hasn't finished
                remove MASTER.G0003

    Final catalog
    FILE          RECORDS  CHECKSUM
    MASTER.G0001       90  4584a68429ec82ff
    MASTER.G0002       95  1d613392654df11a
    TRANS.G0002        24  8252fc9ae4ff8e8f
    TRANS.G0003        26  7aabc3269cba19f5

    """)
}

test "a generation that a restart could need rolls off under a later step" with scenarios {
  with_batch(limited.utf8_lossy(), () => {
    expect story("batch").ends_with("""
      00:10:01  POSTING.SORT finished
      00:50:02  POSTING.UPDATE finished
                  roll off MASTER.G0001
                  roll off TRANS.G0001
      01:10:03  POSTING.PRINT finished
      01:10:03  POSTING is complete
      """)
    expect first_plan("batch crash:POSTING.UPDATE").contains("repeat SORT")
    expect final_catalog("batch crash:POSTING.UPDATE") == final_catalog("batch")
  })
}

test "one that stays for a restart doesn't stop a newer one from rolling off" with scenarios {
  text = """
    servers alpha beta
    window 40m
    group MASTER 90
    limit MASTER 1
    job POSTING
      step EXTRACT 10m
        read MASTER(0)
        create &&OLD 9
      step LOAD 10m
        create MASTER(+1) 95
      step RELOAD 10m
        create MASTER(+2) 97
      step PRINT 20m
        read &&OLD
    """

  expect_night(text, "", exit_code: 1, """
    00:00:00  POSTING starts on alpha
                MASTER(0) is MASTER.G0001
                MASTER(+1) is MASTER.G0002
                MASTER(+2) is MASTER.G0003
    00:10:01  POSTING.EXTRACT finished
    00:20:02  POSTING.LOAD finished
    00:30:03  POSTING.RELOAD finished
                roll off MASTER.G0002
    00:40:00  the batch window closes, so the chain stops in POSTING
                PRINT hasn't finished

    Final catalog
    FILE          RECORDS  CHECKSUM
    MASTER.G0001       90  4584a68429ec82ff
    MASTER.G0003       97  a7e0b7081e1e40ce

    """)
}

test "a generation waits for a safe one even on a night with no faults" with scenarios {
  text = """
    servers alpha beta
    group MASTER 90
    group RATES 4
    limit MASTER 1
    limit RATES 1
    job POSTING
      step EXTRACT 10m
        create FEED 20
        create &&TOTALS 5
      step LOAD 10m
        read FEED
        create MASTER(+1) 95
      step PRICE 5m
        create RATES(+1) 6
      step PRINT 10m
        read &&TOTALS
      step SEND 5m
        read MASTER(+1)
        create STATEMENTS 19
    """

  expect_night(text, "", exit_code: 0, """
    00:00:00  POSTING starts on alpha
                MASTER(+1) is MASTER.G0002
                RATES(+1) is RATES.G0002
    00:10:01  POSTING.EXTRACT finished
    00:20:02  POSTING.LOAD finished
    00:25:03  POSTING.PRICE finished
                roll off RATES.G0001
    00:35:04  POSTING.PRINT finished
                roll off MASTER.G0001
    00:40:05  POSTING.SEND finished
    00:40:05  POSTING is complete

    Final catalog
    FILE          RECORDS  CHECKSUM
    FEED               20  4e1f60a6a678267c
    MASTER.G0002       95  3cf69c67b540fd69
    RATES.G0002         6  aa56ac52d0934d7a
    STATEMENTS         19  632a9c777f787f55

    """)
}

test "the old master is still there if a restart removes the new one" with scenarios {
  expect_night("window 1h\n{load_and_print}", "crash:POSTING.PRINT", exit_code: 1, """
    00:00:00  POSTING starts on alpha
                MASTER(+1) is MASTER.G0002
    00:30:01  POSTING.LOAD finished
    00:42:01  * alpha crashes
    00:42:58  no word of POSTING.PRINT from alpha
    00:43:58  Recovery plan for POSTING, attempt 2
                alpha doesn't answer, so its temporary files count as lost
                restart at LOAD on beta
                repeat LOAD: PRINT needs &&TOTALS
                repeat PRINT: no completion notice came
                remove MASTER.G0002
                MASTER(+1) is still MASTER.G0002
    00:47:01  * alpha is back, with an empty disk
    01:00:00  the batch window closes, so the chain stops in POSTING
                LOAD hasn't finished
                PRINT hasn't finished
                remove MASTER.G0002

    Final catalog
    FILE          RECORDS  CHECKSUM
    MASTER.G0001   10,000  aeccd688314cc325

    """)
}

test "the old master rolls off once the new one is safe" with scenarios {
  expect_night("window 2h\n{load_and_print}", "crash:POSTING.PRINT", exit_code: 0, """
    00:00:00  POSTING starts on alpha
                MASTER(+1) is MASTER.G0002
    00:30:01  POSTING.LOAD finished
    00:42:01  * alpha crashes
    00:42:58  no word of POSTING.PRINT from alpha
    00:43:58  Recovery plan for POSTING, attempt 2
                alpha doesn't answer, so its temporary files count as lost
                restart at LOAD on beta
                repeat LOAD: PRINT needs &&TOTALS
                repeat PRINT: no completion notice came
                remove MASTER.G0002
                MASTER(+1) is still MASTER.G0002
    00:47:01  * alpha is back, with an empty disk
    01:13:59  POSTING.LOAD finished
    01:34:00  POSTING.PRINT finished
                roll off MASTER.G0001
    01:34:00  POSTING is complete

    Final catalog
    FILE          RECORDS  CHECKSUM
    MASTER.G0002   10,050  071fdd2e5e6f733b

    """)
}

test "a restart that removes a whole group's worth leaves what the job found" with scenarios {
  text = """
    servers alpha beta
    window 70m
    group LOG 5 6 7
    limit LOG 3
    job OPEN
      step SEAL 5m
        create LOG(+1) 8
    job ARCHIVE
      step SPLIT 30m
        create LOG(+1) 9
        create LOG(+2) 10
        create LOG(+3) 11
        create &&INDEX 3
      step PRINT 20m
        read &&INDEX
    """

  expect_night(text, "crash:ARCHIVE.PRINT", exit_code: 1, """
    00:00:00  OPEN starts on alpha
                LOG(+1) is LOG.G0004
    00:05:01  OPEN.SEAL finished
                roll off LOG.G0001
    00:05:01  OPEN is complete
    00:05:01  ARCHIVE starts on beta
                LOG(+1) is LOG.G0005
                LOG(+2) is LOG.G0006
                LOG(+3) is LOG.G0007
    00:35:02  ARCHIVE.SPLIT finished
    00:47:02  * beta crashes
    00:47:59  no word of ARCHIVE.PRINT from beta
    00:48:59  Recovery plan for ARCHIVE, attempt 2
                beta doesn't answer, so its temporary files count as lost
                restart at SPLIT on alpha
                repeat SPLIT: PRINT needs &&INDEX
                repeat PRINT: no completion notice came
                remove LOG.G0005
                remove LOG.G0006
                remove LOG.G0007
                LOG(+1) is still LOG.G0005
                LOG(+2) is still LOG.G0006
                LOG(+3) is still LOG.G0007
    00:52:02  * beta is back, with an empty disk
    01:10:00  the batch window closes, so the chain stops in ARCHIVE
                SPLIT hasn't finished
                PRINT hasn't finished
                remove LOG.G0005
                remove LOG.G0006
                remove LOG.G0007

    Final catalog
    FILE       RECORDS  CHECKSUM
    LOG.G0002        6  dae3a058ff79065d
    LOG.G0003        7  de740cfcb4a5fc2a
    LOG.G0004        8  d3be987e7ad2f30a

    """)
}

test "a safe generation fills a place, even if an older one isn't safe" with scenarios {
  text = """
    servers alpha beta
    window 1h
    group LOG 5 6
    limit LOG 2
    job ARCHIVE
      step SPLIT 30m
        create LOG(+1) 7
        create &&INDEX 3
      step SEAL 5m
        create LOG(+2) 8
      step PRINT 20m
        read &&INDEX
    """

  expect_night(text, "crash:ARCHIVE.PRINT", exit_code: 1, """
    00:00:00  ARCHIVE starts on alpha
                LOG(+1) is LOG.G0003
                LOG(+2) is LOG.G0004
    00:30:01  ARCHIVE.SPLIT finished
    00:35:02  ARCHIVE.SEAL finished
                roll off LOG.G0001
    00:47:02  * alpha crashes
    00:47:59  no word of ARCHIVE.PRINT from alpha
    00:48:59  Recovery plan for ARCHIVE, attempt 2
                alpha doesn't answer, so its temporary files count as lost
                restart at SPLIT on beta
                repeat SPLIT: PRINT needs &&INDEX
                keep   SEAL
                repeat PRINT: no completion notice came
                remove LOG.G0003
                LOG(+1) is still LOG.G0003
                LOG(+2) is still LOG.G0004
    00:52:02  * alpha is back, with an empty disk
    01:00:00  the batch window closes, so the chain stops in ARCHIVE
                SPLIT hasn't finished
                PRINT hasn't finished
                remove LOG.G0003

    Final catalog
    FILE       RECORDS  CHECKSUM
    LOG.G0002        6  dae3a058ff79065d
    LOG.G0004        8  9ecef2bcad747e6a

    """)
}

test "a generation that a repeated step creates rolls off again" with scenarios {
  text = """
    servers alpha beta
    group LOG 5
    limit LOG 1
    job ARCHIVE
      step SPLIT 10m
        create LOG(+1) 7
        create &&INDEX 3
      step SEAL 5m
        create LOG(+2) 8
      step PRINT 20m
        read &&INDEX
    """

  expect_night(text, "crash:ARCHIVE.PRINT", exit_code: 0, """
    00:00:00  ARCHIVE starts on alpha
                LOG(+1) is LOG.G0002
                LOG(+2) is LOG.G0003
    00:10:01  ARCHIVE.SPLIT finished
    00:15:02  ARCHIVE.SEAL finished
                roll off LOG.G0001
                roll off LOG.G0002
    00:27:02  * alpha crashes
    00:27:59  no word of ARCHIVE.PRINT from alpha
    00:28:59  Recovery plan for ARCHIVE, attempt 2
                alpha doesn't answer, so its temporary files count as lost
                restart at SPLIT on beta
                repeat SPLIT: PRINT needs &&INDEX
                keep   SEAL
                repeat PRINT: no completion notice came
                remove LOG.G0002
                LOG(+1) is still LOG.G0002
                LOG(+2) is still LOG.G0003
    00:32:02  * alpha is back, with an empty disk
    00:39:00  ARCHIVE.SPLIT finished
                roll off LOG.G0002
    00:59:01  ARCHIVE.PRINT finished
    00:59:01  ARCHIVE is complete

    Final catalog
    FILE       RECORDS  CHECKSUM
    LOG.G0003        8  9ccf78aa8ebbf414

    """)
}

test "a stormy night with checkpoints and a limit goes just as its seed says" with scenarios {
  text = """
    servers alpha beta
    file AUDIT 50
    group MASTER 90 95
    limit MASTER 2
    job POSTING
      step SORT 10m
        create SORTED 24
      step UPDATE 40m
        checkpoint 10m
        read SORTED
        read MASTER(0)
        create MASTER(+1) 100
        append AUDIT 24
    """

  faults = "--crash-every 1h --loss 20 --duplicates 20 --late 10 --seed 2"
  expect_night(text, faults, exit_code: 0, """
    00:00:02  POSTING starts on alpha
                MASTER(0) is MASTER.G0002
                MASTER(+1) is MASTER.G0003
    00:10:04  POSTING.SORT finished
    00:13:47  * alpha crashes
    00:16:27  no word of POSTING.UPDATE from alpha
    00:17:27  Recovery plan for POSTING, attempt 2
                alpha doesn't answer, so its temporary files count as lost
                restart at UPDATE on beta
                keep   SORT
                repeat UPDATE: no completion notice came
                remove MASTER.G0003
                cut    AUDIT back to 50 records
                MASTER(0) is still MASTER.G0002
                MASTER(+1) is still MASTER.G0003
    00:18:47  * alpha is back, with an empty disk
    00:57:30  POSTING.UPDATE finished
                roll off MASTER.G0001
    00:57:32  POSTING is complete

    Final catalog
    FILE          RECORDS  CHECKSUM
    AUDIT              74  f46e95309cfcd1cf
    MASTER.G0002       95  1d613392654df11a
    MASTER.G0003      100  e14836fca3fdfd76
    SORTED             24  c2a6a8bcc254cc36

    """)
}
