import ./batch { Batch }
import ./files { File }
import ./generations { Generations }
import ./jobs { Job }

// Reads a batch whose lines may be separated by semicolons.
pub fn batch_of(text: Str) -> Batch {
  batch.parse(text.replace(";", "\n")) catch e { panic("{e.message}") }
}

// Pins a job with these steps, given a file LOG of 10 records, and two generations of DAY.
pub fn job_of(steps: Str) -> Job<File> {
  work = batch_of("servers a; file LOG 10; group DAY 5 5; job J; {steps}")
  var generations = Generations()
  for file, _ in work.lengths { generations.add(file) }
  generations.pin(work.jobs[0])
}
