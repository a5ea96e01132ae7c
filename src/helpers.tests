import ./batch { Batch }
import ./files { File }
import ./generations { Generations }
import ./jobs { Job }

// Tests may separate a batch's lines by semicolons, to keep it short.
pub fn with_line_breaks(text: Str) -> Text { text.replace(";", "\n") }

pub fn batch_of(text: Str) -> Batch {
  batch.parse(with_line_breaks(text)) catch e { panic("{e.message}") }
}

// Pins a job with these steps, given a file LOG of 10 records, and two generations of DAY.
pub fn job_of(steps: Str) -> Job<File> {
  work = batch_of("servers a; file LOG 10; group DAY 5 5; job J; {steps}")
  var generations = Generations()
  for file, _ in work.lengths { generations.add(file) }
  generations.pin(work.jobs[0])
}
