// Makes up batch files, and faults for them.
import random
import ./batch { Batch }
import ./faults { Fault, Faults, Kind }
import ./helpers { batch_of }
import ./model { Model }
import ./network { Flaws }

// A generation group, with how many it had when the current job began, and how many that has added.
type Group { name: Text, earlier: Int, added: Int = 0 }

type Writer { text: Text = "", groups: List<Group> = [], plain: List<Text> = [] }

pub fn batch_text(edit rng: random.Rng) -> Text {
  var writer = Writer { text: "file LOG 3\n", plain: ["LOG"] }
  for server in 0..rng.between(1, 4) { writer.text.add("servers s{server}\n") }
  for name in ["DAY", "WEEK", "MONTH"][..rng.between(1, 3)] {
    lengths = List.filled_by(rng.below(4), _ => " {rng.below(9)}")
    writer.text.add("group {name}{lengths.join("")}\n")
    writer.groups.push(Group { name, earlier: lengths.size })
  }

  for job in 0..rng.between(1, 3) { writer.add_job(job, edit rng) }
  writer.text
}

fn Writer.add_job(edit self, job: Int, edit rng: random.Rng) {
  @text.add("job J{job}\n")

  // These are the files that the job can use so far. There are few, so that steps share them.
  var usable = copy @plain
  for edit group in @groups {
    group.earlier += replace(edit group.added, 0)
    if group.earlier > 0 { usable.push("{group.name}(0)") }
    if group.earlier > 1 {
      usable.push("{group.name}(-{rng.between(1, group.earlier - 1)})")
    }
  }

  for step in 0..rng.between(1, 7) {
    var lines = uses_of(usable, edit rng)
    rng.shuffle(edit lines)

    // Each goes somewhere after the last, since (+1) has to be listed before (+2).
    var position = 0
    for index in 0..[0, 1, 1, 1, 2, 3][rng.below(6)] {
      name = @new_name(job, "{step}-{index}", edit rng)
      position = rng.between(position, lines.size)
      lines.insert(position, "create {name} {rng.below(9)}\n")
      position += 1
      usable.push(name)
    }

    @text.add("step S{step} {rng.between(1, 120)}s\n" + lines.join(""))
  }
}

// Different jobs give their temporary files the same names.
fn Writer.new_name(edit self, job: Int, suffix: Str, edit rng: random.Rng) -> Text {
  match rng.below(6) {
    0..=2 => "&&T{suffix}"
    3..=4 => {
      edit group = @groups[rng.below(@groups.size)]
      group.added += 1
      "{group.name}(+{group.added})"
    }
    else => {
      name = "F{job}-{suffix}"
      @plain.push(name)
      name
    }
  }
}

// Reads some of the files, and appends to some.
fn uses_of(names: [Text], edit rng: random.Rng) -> List<Text> {
  var lines = List<Text>()
  for name in names {
    if rng.chance(if name.starts_with("&&") { 0.35 } else { 0.15 }) { lines.push("read {name}\n") }
    if rng.chance(0.12) { lines.push("append {name} {rng.below(9)}\n") }
  }

  lines
}

// Tries lines at random, with no thought for the rules, and keeps each one that the program
// accepts.
pub fn accepted_text(edit rng: random.Rng) -> Text {
  names = [
    "A", "a", "B", "&&A", "&&B", "DAY(-2)", "DAY(-1)", "DAY(0)", "DAY(+1)", "DAY(+2)", "NEW(0)",
    "NEW(+1)",
  ]
  var text = "servers s0 s1\nfile A 2\ngroup DAY 3\ngroup NEW\n"
  for index in 0..40 {
    name = names[rng.below(names.size)]
    line = match rng.below(12) {
      0..=1 => "job J{index}"
      2..=4 => "step S{index} {rng.between(1, 20)}s"
      5..=6 => "read {name}"
      7..=8 => "append {name} {rng.below(9)}"
      else => "create {name} {rng.below(9)}"
    }

    _ = batch.parse(text + line) catch _ { continue }
    text.add("{line}\n")
  }

  text
}

// Gives most of a batch's steps a checkpoint line.
pub fn with_checkpoints(text: Str, edit rng: random.Rng) -> Text {
  var changed = ""
  for line in text.lines() {
    changed.add("{line}\n")
    ["step", _, takes] = line.words().list() else continue
    ms = 1000 * (takes.trim_suffix("s").to_int() else panic("{takes} isn't in seconds"))
    if ms == 1000 or rng.chance(0.2) { continue }

    // Some divide the step's time evenly, and some are as short or as long as they can be.
    interval = [ms / rng.between(2, 8), rng.below(ms / 2), 1000, ms - 1][rng.below(4)]
    changed.add("checkpoint {max(interval, 1000)}ms\n")
  }

  changed
}

// Tries lines at random for groups with small limits, and keeps each one that the program accepts.
// The model has to agree on which of them use a generation that has rolled off.
pub fn limited_text(edit rng: random.Rng) -> Text {
  var text = "servers s0 s1\nfile LOG 2\n"
  for group in ["WEEK", "DAY"] {
    limit = rng.between(1, 3)
    text.add("group {group}{" 3".repeat(rng.between(limit - 1, limit))}\nlimit {group} {limit}\n")
  }

  for job in 0..rng.between(1, 2) {
    text.add("job J{job}\n")
    var usable: List<Text> = ["LOG", "DAY(-2)", "DAY(-1)", "DAY(0)", "WEEK(-1)", "WEEK(0)"]
    for step in 0..rng.between(1, 6) {
      text.add("step S{step} {rng.between(1, 60)}s\n")
      for line in uses_of(usable, edit rng) {
        if not is_accepted(text.replace("limit", "#") + line) { continue }
        expect is_accepted(text + line) == not Model(text + line).uses_one_too_old()
        if is_accepted(text + line) { text.add(line) }
      }

      for prefix in ["&&T", "DAY(+", "DAY(+", "WEEK(+"] {
        if rng.chance(0.5) { continue }
        number = usable.count(name => name.starts_with(prefix)) + 1
        name = if prefix == "&&T" { "{prefix}{number}" } else { "{prefix}{number})" }
        text.add("create {name} {rng.below(9)}\n")
        usable.push(name)
      }
    }
  }

  text
}

fn is_accepted(text: Str) -> Bool {
  _ = batch.parse(text) catch _ { return false }
  true
}

pub fn faults_for(work: Batch, edit rng: random.Rng) -> Faults {
  var script = List<Fault>()
  for job in work.jobs {
    for step in job.steps {
      while rng.chance(0.3) {
        script.push(Fault { kind: Kind.all[rng.below(3)], job: job.name, step: step.name })
      }
    }
  }

  Faults {
    script,
    reboot: [1s, 30s, 5m][rng.below(3)],
    crash_every: if rng.chance(0.5) { 1m * rng.between(15, 60) } else { none },
    flaws: Flaws {
      loss: rng.below(3) * 30,
      duplicates: rng.below(3) * 45,
      late: rng.below(3) * 25,
    },
    seed: rng.below(1 << 40),
  }
}

test "the batches have several groups, empty ones, and steps that create several files" {
  var seen = Set<Text>()
  for seed in 0..100 {
    var rng = random.new(seed)
    text = batch_text(edit rng)
    if text.contains("group DAY\n") { seen.add("an empty group") }
    for job in batch_of(text).jobs {
      for step in job.steps {
        created = step.accesses.filter(access => access.mode is :create(_))
        groups = created.filter_map(access => {
          if access.file is :relative(group, _) { group } else { none }
        })

        if Set.of(groups).size > 1 { seen.add("two groups") }
        if Set.of(groups).size < groups.size { seen.add("two generations") }
        if created.count(access => access.file is :exact(:temporary(_))) > 1 {
          seen.add("two temporaries")
        }
      }
    }
  }

  expect seen == Set.of(["an empty group", "two groups", "two generations", "two temporaries"])
}
