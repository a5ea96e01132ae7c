// Reads a batch file, and works out what one machine that never fails would make of it. All that it
// shares with the program is how a step's records are made from what it reads.
import fnv
import time
import ./files { File, Record }

// `word` is how the batch file names the file.
pub data Use { verb: Text, word: Text, file: File, records: Size }
pub data ModelStep { name: Text, takes: Duration, interval: Duration = 0s, used: List<Use> = [] }
pub data ModelJob { name: Text, steps: List<ModelStep> = [] }

pub type Contents = Map<File, List<Record>>

pub data Model {
  servers: List<Text> = [],
  start: Contents = Map(),
  limits: Map<Text, Int> = Map(),
  jobs: List<ModelJob> = [],
}

// The text has to be a valid batch.
pub fn Model.new(text: Str) -> Model {
  var model = Model {}, made = List<File>(), made_before_job = List<File>()
  for line in text.lines() {
    words = line.cut('#').0.words().list()
    match words {
      [] | ["window", _] => {}
      ["servers", ..] => for name in words[1..] { model.servers.push(name) }
      ["file", name, length] => model.add_file(:plain(name), length)
      ["group", name, ..] => for index, length in words[2..] {
        model.add_file(:generation(name, index + 1), length)
        made.push(:generation(name, index + 1))
      }
      ["limit", group, limit] => model.limits[group] = number(limit)
      ["job", name] => {
        model.jobs.push(ModelJob { name })
        made_before_job = made
      }
      ["step", name, takes] =>
        model.last_job().steps.push(ModelStep { name, takes: duration(takes) })
      ["checkpoint", interval] => model.last_step().interval = duration(interval)
      [verb, word, ..] => {
        file = file_named(word, made_before_job)
        if verb == "create" { made.push(file) }
        model.last_step().used
          .push(Use { verb, word, file, records: number(words.get(2) else "0") })
      }
      else => panic("the model can't read {line}")
    }
  }

  model
}

fn Model.add_file(edit self, file: File, length: Str) {
  @start[file] = files.make_records(file, 0, 0, number(length))
}

fn Model.last_job(self) -> edit ModelJob { @jobs.last() else panic("there's no job") }

fn Model.last_step(self) -> edit ModelStep {
  @last_job().steps.last() else panic("there's no step")
}

fn duration(word: Str) -> Duration {
  time.parse_duration(word) else panic("{word} isn't a duration")
}

fn number(word: Str) -> Int { word.to_int() else panic("{word} isn't a number") }

fn file_named(word: Str, made: [File]) -> File {
  if word.strip_prefix("&&") is some(name) { return :temporary(name) }
  (group, some(offset)) = word.cut('(') else return :plain(word)
  count = made.count(file => file is :generation(name, _) and name == group)
  :generation(group, count + number(offset.trim_suffix(")")))
}

// The step has to have a checkpoint line.
pub fn ModelStep.checkpoint_count(self) -> Int {
  var count = 0
  while @interval * (count + 1) < @takes { count += 1 }
  count
}

// Returns the files that are left once each step has done as much work as `work_done` says, given
// the positions of its job and itself. Nothing rolls off.
pub fn Model.files_after(self, work_done: fn(Size, Size) -> Duration) -> Contents {
  var disk = copy @start
  for position, job in @jobs {
    for index, step in job.steps {
      worked = work_done(position, index)
      if worked > 0s { run_step(job.name, step, worked, edit disk) }
    }

    disk.retain((file, _) => file is not :temporary(_))
  }

  disk
}

pub fn Model.final_files(self) -> Contents {
  var disk = @files_after((job, step) => @jobs[job].steps[step].takes)
  for file in @too_old(disk.keys(), safe: disk.keys()) { disk.swap_remove(file) }
  disk
}

// Returns those of these files that have enough newer, safe ones to fill their group, by name.
pub fn Model.too_old(self, present: [File], safe: [File]) -> List<File> {
  displaced = present.filter(file => {
    :generation(group, own) = file else return false
    newer = safe.count(other => other is :generation(name, later) and name == group and later > own)
    @limits.get(group) is some(limit) and newer >= limit
  })

  displaced.sorted_by(file => "{file}")
}

// Whether a step uses a generation that the steps before it have displaced.
pub fn Model.uses_one_too_old(self) -> Bool {
  var made = @start.keys()
  for step in @jobs.flat_map(job => job.steps) {
    gone = @too_old(made, safe: made)
    for use in step.used {
      if gone.has(use.file) { return true }
      if use.verb == "create" { made.push(use.file) }
    }
  }

  false
}

fn run_step(job: Str, step: ModelStep, worked: Duration, edit disk: Contents) {
  var seed = fnv.hash_64("{job}.{step.name}")
  for use in step.used {
    if use.verb == "read" {
      seed = files.mix(seed, files.summarize(disk[use.file]).checksum)
    }
  }

  for use in step.used {
    records =
      files.make_records(use.file, seed, 0, use.records * worked.micros() / step.takes.micros())
    if use.verb == "create" {
      disk[use.file] = records
    } else if use.verb == "append" {
      disk[use.file].extend(records)
    }
  }
}
