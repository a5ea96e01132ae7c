// What happened during the night, for the report. No node's rules depend on these.
import ./files { File, Restores }
import ./jobs { Reference }
import ./plans { Plan }

pub data Entry { time: Duration, event: Event }

pub type Event =
  | job_started(job: Text, server: Size, pins: Pins)
  | step_finished(job: Text, step: Text, rolled_off: List<File>)
  | job_finished(job: Text)
  | silence(job: Text, step: Text, server: Size)
  | recovery(Recovery)
  | window_closed(job: Text, unfinished: List<Text>, restores: Restores)
  | shut_out(server: Size)
  // The simulation causes these, and no node is told of them.
  | crashed(server: Size)
  | rebooted(server: Size)
  | cut_off(server: Size, until: Duration)
  | notice_lost(server: Size)

// The generation that each of a job's relative names stands for.
pub type Pins = Map<Reference, File>

pub data Recovery {
  job: Text,
  attempt: Int,
  old_server: Size,
  fate: Fate,
  new_server: Size,
  steps: List<Text>,  // These go with the plan's verdicts.
  plan: Plan,
  pins: Pins,
}

// What the roll call showed of the server that fell silent.
pub type Fate = absent | rebooted | alive
