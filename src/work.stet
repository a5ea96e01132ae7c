// A stand-in for a step's program. It reads its inputs, and then writes each output in parts,
// spread over the step's time. What it writes depends on all that it read, so a step that's given
// the wrong generation, or a file that wasn't cut back, leaves different checksums.
import fnv
import ./checkpoints { Checkpoint }
import ./files { File, Lengths, Operation, Outcome }
import ./jobs { Step }

const parts = 4

type Action = read | create | append(up_to: Size)
type Task { due: Duration, file: File, action: Action }

pub type Work {
  tasks: Deque<Task>,
  seed: u64,
  schedule: Schedule,
  sent: Lengths = Map(),  // This is how many of each output's records have gone to its disk.
  pub readonly lengths: Lengths = Map(),  // These are of the files that it has written.
}

// How a step's writes come to be among its tasks.
type Schedule =
  // A step with no checkpoints has just `parts` writes to each output. They're all laid out when it
  // begins, and it makes each one, however slow the store is. Pacing would merge the late ones, and
  // so change the messages that are sent, and the times that a seed prints.
  | laid_out
  // A step with checkpoints has that many for each checkpoint, which can be more than the store has
  // time for. So it plans them as they come due, and merges them to catch up.
  | paced(Pace)

type Pace {
  step: Step<File>,
  began: Duration,         // For a resumed step, this is as if it hadn't been interrupted.
  planned: Duration = 0s,  // The writes for this much of its work are done, or among the tasks.
  reported: Int = 0,       // This is the last checkpoint that it has taken.
}

pub fn Work.new(job: Str, step: Step<File>, now: Duration, resumes_from: Checkpoint?) -> Work {
  match resumes_from {
    none => begin(job, step, now)
    some(checkpoint) => resume(step, now, checkpoint)
  }
}

fn begin(job: Str, step: Step<File>, now: Duration) -> Work {
  var tasks = opening_tasks(step, now)
  schedule: Schedule = if step.checkpoint_every is none {
    lay_out_writes(step, now, edit tasks)
    :laid_out
  } else {
    :paced(Pace { step, began: now })
  }

  Work { tasks, seed: fnv.hash_64("{job}.{step.name}"), schedule }
}

// It doesn't read its inputs again, since one of them may now end with its own records.
fn resume(step: Step<File>, now: Duration, checkpoint: Checkpoint) -> Work {
  worked = checkpoints.work_at(step, checkpoint.number)
  pace = Pace { step, began: now - worked, planned: worked, reported: checkpoint.number }
  Work {
    tasks: Deque(),
    seed: checkpoint.seed,
    schedule: :paced(pace),
    sent: records_by(step, worked),
  }
}

// A step begins by reading its inputs, and then creating its new files.
fn opening_tasks(step: Step<File>, now: Duration) -> Deque<Task> {
  var tasks = Deque<Task>()
  for access in step.accesses {
    if access.mode is :read {
      tasks.push_back(Task { due: now, file: access.file, action: :read })
    }
  }

  for access in step.accesses {
    if access.mode is :create(_) {
      tasks.push_back(Task { due: now, file: access.file, action: :create })
    }
  }

  tasks
}

fn lay_out_writes(step: Step<File>, now: Duration, edit tasks: Deque<Task>) {
  for part in 1..=parts {
    due = now + step.takes / parts * part
    for access in step.accesses {
      if access.mode is :create(records) | :append(records) {
        tasks.push_back(Task { due, file: access.file, action: :append(records * part / parts) })
      }
    }
  }
}

pub fn Work.is_done(self) -> Bool {
  @tasks.is_empty() and not (@schedule is :paced(pace) and pace.planned < pace.step.takes)
}

// Plans the writes that have come due. It waits for the last ones and their checkpoint, except at
// the step's end, where one write to each output takes the place of any that are left.
pub fn Work.keep_pace(edit self, now: Duration) {
  :paced(pace) = edit @schedule else return
  due = pace.work_due(now)
  is_behind = not @tasks.is_empty() or pace.checkpoint_due() is not none
  if due == pace.planned or (is_behind and due < pace.step.takes) { return }

  @tasks.retain(task => task.action is not :append(_))
  for file, records in records_by(pace.step, due) {
    @tasks.push_back(Task { due: now, file, action: :append(records) })
  }

  pace.planned = due
}

// Returns how much of the work should be written by now. Each stretch from one checkpoint to the
// next, or to the end, is written in parts.
fn Pace.work_due(self, now: Duration) -> Duration {
  worked = now - @began
  if worked >= @step.takes { return @step.takes }
  number = checkpoints.last_within(@step, worked)
  start = checkpoints.work_at(@step, number)
  stretch = min(checkpoints.work_at(@step, number + 1), @step.takes) - start
  start + stretch / parts * ((worked - start) * parts / stretch)
}

fn Pace.checkpoint_due(self) -> Int? {
  number = checkpoints.last_within(@step, @planned)
  if number > @reported { number } else { none }
}

// Returns how many records a step has written to each output, after this much of its work.
fn records_by(step: Step<File>, worked: Duration) -> Lengths {
  var written: Lengths = Map()
  for access in step.accesses {
    if access.mode is :create(records) | :append(records) {
      written[access.file] = checkpoints.share(step, records, worked)
    }
  }

  written
}

// Returns the latest checkpoint whose records are all written, if it's new. Call `complete` for the
// last operation first.
pub fn Work.take_checkpoint(edit self) -> Checkpoint? {
  :paced(pace) = edit @schedule else return none
  if not @tasks.is_empty() { return none }
  number = try pace.checkpoint_due()
  pace.reported = number

  // A step that was catching up has already written past the checkpoint.
  var lengths: Lengths = Map()
  for file, records in records_by(pace.step, checkpoints.work_at(pace.step, number)) {
    lengths[file] = @lengths[file] - Size(@sent[file] - records)
  }

  Checkpoint { number, seed: @seed, lengths }
}

// Returns the next operation and its file, if it's due. Call `complete` before asking again.
pub fn Work.start_next(edit self, now: Duration) -> (File, Operation)? {
  if (try @tasks.first()).due > now { return none }
  Task { file, action, .. } = try @tasks.pop_front()
  operation: Operation = match action {
    :read => :read(file)
    :create => :create(file)
    :append(to) => {
      from = replace(edit @sent.get_or_insert(file, 0), to)
      :append(file, Frozen.of(files.make_records(file, @seed, from, to)))
    }
  }

  (file, operation)
}

pub fn Work.complete(edit self, outcome: Outcome) {
  // The notice will have the last length that a disk gave for each file, and no other.
  claim every file: File {
    if outcome is :length(written, length) and written == file {
      @lengths.get(file) == length
    } else {
      @lengths.get(file) == (old @lengths).get(file)
    }
  }

  match outcome {
    :checksum(checksum) => @seed = files.mix(@seed, checksum)
    :length(file, length) => @lengths[file] = length
    :restored => panic("a step never asks for a cleanup")
  }
}
