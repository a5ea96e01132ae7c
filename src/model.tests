// Reads a batch file, and works out what one machine that never fails would make of it. All that it
// shares with the program is how a step's records are made from what it reads.
import fnv
import ./files { File, Record }

// `word` is how the batch file names the file.
pub data Use { verb: Text, word: Text, file: File, records: Size }
pub data ModelStep { name: Text, used: List<Use> = [] }
pub data ModelJob { name: Text, steps: List<ModelStep> = [] }

pub type Contents = Map<File, List<Record>>

pub data Model { servers: List<Text> = [], start: Contents = Map(), jobs: List<ModelJob> = [] }

// The text has to be a valid batch.
pub fn Model.new(text: Str) -> Model {
  var model = Model {}, made = List<File>(), made_before_job = List<File>()
  for line in text.lines() {
    words = line.cut('#').0.words().list()
    match words {
      [] | ["window", _] => {}
      ["servers", ..] => for name in words[1..] { model.servers.push(name) }
      ["file", name, length] => model.add_file(:plain(name), length)
      ["group", name, ..] => for index, length in words[2..] {
        model.add_file(:generation(name, index + 1), length)
        made.push(:generation(name, index + 1))
      }
      ["job", name] => {
        model.jobs.push(ModelJob { name })
        made_before_job = made
      }
      ["step", name, _] => model.last_job().steps.push(ModelStep { name })
      [verb, word, ..] => {
        file = file_named(word, made_before_job)
        if verb == "create" { made.push(file) }
        edit step = model.last_job().steps.last() else panic("there's no step")
        step.used.push(Use { verb, word, file, records: number(words.get(2) else "0") })
      }
      else => panic("the model can't read {line}")
    }
  }

  model
}

fn Model.add_file(edit self, file: File, length: Str) {
  @start[file] = files.make_records(file, 0, 0, number(length))
}

fn Model.last_job(self) -> edit ModelJob { @jobs.last() else panic("there's no job") }

fn number(word: Str) -> Int { word.to_int() else panic("{word} isn't a number") }

fn file_named(word: Str, made: [File]) -> File {
  if word.strip_prefix("&&") is some(name) { return :temporary(name) }
  (group, some(offset)) = word.cut('(') else return :plain(word)
  count = made.count(file => file is :generation(name, _) and name == group)
  :generation(group, count + number(offset.trim_suffix(")")))
}

// Returns the files that are left after the steps that `has_run` accepts, given the positions of
// a job and a step.
pub fn Model.files_after(self, has_run: fn(Size, Size) -> Bool) -> Contents {
  var disk = copy @start
  for position, job in @jobs {
    for index, step in job.steps {
      if has_run(position, index) { run_step(job.name, step, edit disk) }
    }

    disk.retain((file, _) => file is not :temporary(_))
  }

  disk
}

fn run_step(job: Str, step: ModelStep, edit disk: Contents) {
  var seed = fnv.hash_64("{job}.{step.name}")
  for use in step.used {
    if use.verb == "read" {
      seed = files.mix(seed, files.summarize(disk[use.file]).checksum)
    }
  }

  for use in step.used {
    records = files.make_records(use.file, seed, 0, use.records)
    if use.verb == "create" {
      disk[use.file] = records
    } else if use.verb == "append" {
      disk[use.file].extend(records)
    }
  }
}
