// What happened during the night, for the report. No node's rules depend on these.
import ./files { File }
import ./jobs { Reference }

pub data Entry { time: Duration, event: Event }

pub type Event =
  | job_started(job: Text, server: Size, pins: Pins)
  | step_finished(job: Text, step: Text)
  | job_finished(job: Text)

// The generation that each of a job's relative names stands for.
pub type Pins = Map<Reference, File>
