// Makes up batches, and works out what one machine that never fails would make of them. All that it
// shares with the program is how a step's records are made from what it reads.
import fnv
import random
import ./files { File, Record }

// A name is a temporary file if it starts with &&, and a group if it has an offset.
data Use { verb: Text, name: Text, offset: Int?, records: Size }
data ModelStep { name: Text, seconds: Int, used: List<Use> }
data ModelJob { name: Text, steps: List<ModelStep> }

pub type Sample { servers: Int, jobs: List<ModelJob> }

pub fn Sample.new(edit rng: random.Rng) -> Sample {
  var jobs = List<ModelJob>(), days = 2
  var plain: List<Text> = ["LOG"]
  for job in 0..rng.between(1, 3) {
    // These are the files that the job can use so far. There are few, so that steps share them.
    var usable: List<(Text, Int?)> = plain.map(name => (name, none))
    var new_days = 0, steps = List<ModelStep>()
    usable.extend([("DAY", 0), ("DAY", 1 - days)])
    for step in 0..rng.between(1, 7) {
      var used = List<Use>()
      for (name, offset) in usable {
        chance = if name.starts_with("&&") { 0.35 } else { 0.15 }
        if rng.chance(chance) { used.push(Use { verb: "read", name, offset, records: 0 }) }
        if rng.chance(0.12) {
          used.push(Use { verb: "append", name, offset, records: rng.below(9) })
        }
      }

      created: (Text, Int?)? = match rng.below(6) {
        0..=2 => ("&&T{step}", none)
        3 => ("DAY", new_days + 1)
        4 => ("F{job}-{step}", none)
        else => none
      }

      if created is some((name, offset)) {
        used.push(Use { verb: "create", name, offset, records: rng.below(9) })
        usable.push((name, offset))
        if name == "DAY" { new_days += 1 }
        if name.starts_with("F") { plain.push(name) }
      }

      rng.shuffle(edit used)
      steps.push(ModelStep { name: "S{step}", seconds: rng.between(1, 120), used })
    }

    days += new_days
    jobs.push(ModelJob { name: "J{job}", steps })
  }

  Sample { servers: rng.between(1, 4), jobs }
}

pub fn Sample.text(self) -> Text {
  var text = "file LOG 3\ngroup DAY 4 5\n"
  for server in 0..@servers { text.add("servers s{server}\n") }
  for job in @jobs {
    text.add("job {job.name}\n")
    for step in job.steps {
      text.add("step {step.name} {step.seconds}s\n")
      for use in step.used {
        text.add("  {use.verb} {use.name}")
        if use.offset is some(offset) {
          text.add(if offset > 0 { "(+{offset})" } else { "({offset})" })
        }

        text.add(if use.verb == "read" { "\n" } else { " {use.records}\n" })
      }
    }
  }

  text
}

// Returns the files that are left after the steps that `has_run` accepts.
pub fn Sample.files_after(self, has_run: fn(Str, Str) -> Bool) -> Map<File, List<Record>> {
  var disk = Map<File, List<Record>>()
  for (file, length) in [
    (File.plain("LOG"), 3),
    (:generation("DAY", 1), 4),
    (:generation("DAY", 2), 5),
  ] {
    disk[file] = files.make_records(file, 0, 0, length)
  }

  for job in @jobs {
    newest = disk.count((file, _) => file is :generation(_, _))
    for step in job.steps {
      if has_run(job.name, step.name) { run_step(job.name, step, newest, edit disk) }
    }

    disk.retain((file, _) => file is not :temporary(_))
  }

  disk
}

fn run_step(job: Str, step: ModelStep, newest: Int, edit disk: Map<File, List<Record>>) {
  var seed = fnv.hash_64("{job}.{step.name}")
  for use in step.used {
    if use.verb == "read" {
      seed = files.mix(seed, files.summarize(disk[use.file(newest)]).checksum)
    }
  }

  for use in step.used {
    file = use.file(newest)
    records = files.make_records(file, seed, 0, use.records)
    if use.verb == "create" {
      disk[file] = records
    } else if use.verb == "append" {
      disk[file].extend(records)
    }
  }
}

fn Use.file(self, newest: Int) -> File {
  if @offset is some(offset) { return :generation(@name, newest + offset) }
  if @name.strip_prefix("&&") is some(name) { :temporary(name) } else { :plain(@name) }
}
