// What is to go wrong during a night.
import ./batch { Batch }
import ./network { Flaws }

pub data Faults {
  script: List<Fault> = [],  // Each run of a step takes the first of these that names it.
  reboot: Interval = 5m,
  crash_every: Interval? = none,  // This is how long a server stays up, on average.
  flaws: Flaws = Flaws {},
  seed: Int = 0,
}

pub type Interval = Duration where it >= 1s, "has to be at least 1s"

pub data Fault { kind: Kind, job: Text, step: Text }

pub table Kind | word: Str {
  crash        | "crash"
  lose_notice  | "lose-notice"
  cut_off      | "cut-off"
}

pub Fault is Shown, FromText {
  misfit = "has to be crash:JOB.STEP, lose-notice:JOB.STEP or cut-off:JOB.STEP"

  fn text(self) -> Text { "{@kind.word}:{@job}.{@step}" }

  fn read(text: Str) -> Fault? {
    (word, target) = text.cut(':')
    (job, step) = (try target).cut('.')
    Fault { kind: try Kind.all.first_where(kind => kind.word == word), job, step: try step }
  }
}

pub fn Fault.is_in(self, batch: Batch) -> Bool {
  batch.jobs.any(job => job.name == @job and job.steps.any(step => step.name == @step))
}
