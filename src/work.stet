// A stand-in for a step's program. It reads its inputs, and then writes each output in parts,
// spread over the step's time. What it writes depends on all that it read, so a step that's given
// the wrong generation, or a file that wasn't cut back, leaves different checksums.
import fnv
import ./files { File, Lengths, Operation, Outcome }
import ./jobs { Step }

const parts = 4

type Action = read | create | append(from: Size, to: Size)
type Task { due: Duration, file: File, action: Action }

pub type Work {
  tasks: Deque<Task>,
  seed: u64,
  pub readonly lengths: Lengths = Map(),  // These are of the files that it has written.
}

pub fn Work.new(job: Str, step: Step<File>, now: Duration) -> Work {
  var tasks = Deque<Task>()
  for access in step.accesses {
    if access.mode is :read {
      tasks.push_back(Task { due: now, file: access.file, action: :read })
    }
  }

  for access in step.accesses {
    if access.mode is :create(_) {
      tasks.push_back(Task { due: now, file: access.file, action: :create })
    }
  }

  for part in 1..=parts {
    due = now + step.takes / parts * part
    for access in step.accesses {
      if access.mode is :create(records) | :append(records) {
        action = Action.append(records * (part - 1) / parts, records * part / parts)
        tasks.push_back(Task { due, file: access.file, action })
      }
    }
  }

  Work { tasks, seed: fnv.hash_64("{job}.{step.name}") }
}

pub fn Work.is_done(self) -> Bool { @tasks.is_empty() }

// Returns the next operation and its file, if it's due. Call `complete` before asking again.
pub fn Work.start_next(edit self, now: Duration) -> (File, Operation)? {
  if (try @tasks.first()).due > now { return none }
  Task { file, action, .. } = try @tasks.pop_front()
  operation: Operation = match action {
    :read => :read(file)
    :create => :create(file)
    :append(from, to) => :append(file, Frozen.of(files.make_records(file, @seed, from, to)))
  }

  (file, operation)
}

pub fn Work.complete(edit self, outcome: Outcome) {
  // The notice will have the last length that a disk gave for each file, and no other.
  claim every file: File {
    if outcome is :length(written, length) and written == file {
      @lengths.get(file) == length
    } else {
      @lengths.get(file) == (old @lengths).get(file)
    }
  }

  match outcome {
    :checksum(checksum) => @seed = files.mix(@seed, checksum)
    :length(file, length) => @lengths[file] = length
    :restored => panic("a step never asks for a cleanup")
  }
}
