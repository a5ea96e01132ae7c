// The command: it runs a batch file, and prints what happened and the file catalog.
import cli
import io
import system
import ./batch
import ./faults { Fault, Faults, Interval }
import ./network { Flaws, Percent }
import ./night
import ./report

// Simulates a night of batch jobs on servers that fail.
data Options {
  batch_file: cli.File,     // the servers, files and jobs
  script: List<Fault>,      // crash:JOB.STEP, lose-notice:JOB.STEP or cut-off:JOB.STEP
  reboot: Interval = 5m,    // how long a crashed server stays down
  crash_every: Interval?,   // crash each server at random, this often on average
  loss: Percent = 0,        // lose this percentage of messages
  duplicates: Percent = 0,  // deliver this percentage twice
  late: Percent = 0,        // delay this percentage by up to 5 minutes
  seed: Int = 0,            // choose a different random night
}

Options is cli.Cli { batch_file as "BATCH", script as "FAULT" }

fn Options.faults(self) -> Faults {
  Faults {
    script: @script,
    reboot: @reboot,
    crash_every: @crash_every,
    flaws: Flaws { loss: @loss, duplicates: @duplicates, late: @late },
    seed: @seed,
  }
}

fn report_error(exit_code: u8, message: Str) -> u8 {
  io.report(exit_code, "overnight: {system.unquoted_line(message)}")
}

fn main() -> u8 {
  options = cli.read<Options>("overnight") catch e { return cli.report(e) }
  text = io.read_text(options.batch_file.path()) catch e { return report_error(2, "{e}") }
  work = batch.parse(text) catch e {
    place = if e.line is some(line) { "line {line}: " } else { "" }
    return report_error(2, "{place}{e.message}")
  }

  if options.script.first_where(fault => not fault.is_in(work)) is some(fault) {
    return report_error(2, "the batch has no step {fault.job}.{fault.step}")
  }

  outcome = night.run(work, options.faults())
  io.with_stdout(print => print(report.text(outcome, work.servers))) catch e {
    return report_error(3, "the output is incomplete: {e}")
  }

  match outcome.ending {
    :finished => 0
    :out_of_time => 1
  }
}
