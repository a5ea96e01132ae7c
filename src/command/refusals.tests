// What the command says about a mistake in its arguments or its batch file.
import server/scenarios { CommandResult, run_command }
import ../helpers { with_line_breaks }
import ../main { with_bank, with_batch }

fn refusal(message: Str) -> CommandResult {
  CommandResult { exit_code: 2, stderr: "overnight: {message}\n" }
}

test "a fault has to name a kind and a step" with scenarios {
  with_bank(() => {
    expect run_command("batch crash:POSTING.PRINT")
      == refusal("the batch has no step POSTING.PRINT")
    for fault in ["crash", "crash:POSTING", "melt:POSTING.SORT"] {
      result = run_command("batch {fault}")
      expect result.exit_code == 2 and result.stderr.contains("has to be crash:JOB.STEP")
    }
  })
}

test "an option that's out of range is refused" with scenarios {
  option = each("--loss 100", "--late -1", "--crash-every 0s", "--reboot 0s")
  with_bank(() => { expect run_command("batch {option}").exit_code == 2 })
}

test "a batch file that's missing or wrong is refused" with scenarios {
  with_batch("servers a\nfile LOG", () => {
    expect run_command("batch") == refusal("line 2: expected `file NAME RECORDS`")
    expect run_command("x") == refusal("\"x\": no such file or folder")
  })
}

test "a CR that isn't followed by LF is refused, even in a comment" with scenarios {
  (text, line) = each(
    ("servers a\rjob J\rstep S 1s\rcreate X 5\r", 1),
    ("servers a\r\njob J\r\nstep S 1s # post\rcreate X 5\r\n", 3),
  )

  with_batch(text, () => {
    expect run_command("batch") == refusal("line {line}: a line must end with LF or CR LF")
  })
}

test "a checkpoint that's as long as its step is refused" with scenarios {
  with_batch(
    "servers alpha\njob POSTING\nstep UPDATE 40m\ncheckpoint 40m\ncreate TOTALS 3\n",
    () => {
      expect run_command("batch")
        == refusal("line 4: a checkpoint's duration has to be shorter than UPDATE's")
    },
  )
}

test "a wrong limit, a generation that has rolled off or an unknown statement is refused"
    with scenarios {
  (text, message) = each(
    (
      "servers alpha; group MASTER 90 95; limit MASTER 2; job POSTING; step UPDATE 40m; read MASTER(0); create MASTER(+1) 100"
        + "; job REPORTS; step COMPARE 15m; read MASTER(-1); read MASTER(-2)",
      "line 11: MASTER(-2) won't exist when this step runs",
    ),
    (
      "servers alpha; group MASTER 90 95 100; limit MASTER 2",
      "line 3: MASTER starts with 3 generations, so its limit can't be lower",
    ),
    (
      "servers alpha; group MASTER 90; limit MASTER 2; limit MASTER 3",
      "line 4: MASTER already has a limit",
    ),
    (
      "servers alpha; group MASTER 90; keep MASTER 3",
      "line 3: expected servers, window, file, group, limit, job, step, checkpoint, read, create or append",
    ),
  )

  with_batch(with_line_breaks(text), () => { expect run_command("batch") == refusal(message) })
}
