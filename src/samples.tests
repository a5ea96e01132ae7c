// Makes up batch files, and faults for them.
import random
import ./batch { Batch }
import ./faults { Fault, Faults, Kind }
import ./network { Flaws }

pub fn batch_text(edit rng: random.Rng) -> Text {
  var text = "file LOG 3\ngroup DAY 4 5\n", days = 2
  var plain: List<Text> = ["LOG"]
  for job in 0..rng.between(1, 3) {
    text.add("job J{job}\n")

    // These are the files that the job can use so far. There are few, so that steps share them.
    var usable = plain + ["DAY(0)", "DAY({1 - days})"], new_days = 0
    for step in 0..rng.between(1, 7) {
      var lines = uses_of(usable, edit rng)
      created: Text? = match rng.below(6) {
        0..=2 => "&&T{step}"
        3 => "DAY(+{new_days + 1})"
        4 => "F{job}-{step}"
        else => none
      }

      if created is some(name) {
        lines.push("create {name} {rng.below(9)}\n")
        usable.push(name)
        if name.starts_with("DAY") { new_days += 1 }
        if name.starts_with("F") { plain.push(name) }
      }

      rng.shuffle(edit lines)
      text.add("step S{step} {rng.between(1, 120)}s\n" + lines.join(""))
    }

    days += new_days
  }

  for server in 0..rng.between(1, 4) { text.add("servers s{server}\n") }
  text
}

// Reads some of the files, and appends to some.
fn uses_of(names: [Text], edit rng: random.Rng) -> List<Text> {
  var lines = List<Text>()
  for name in names {
    if rng.chance(if name.starts_with("&&") { 0.35 } else { 0.15 }) { lines.push("read {name}\n") }
    if rng.chance(0.12) { lines.push("append {name} {rng.below(9)}\n") }
  }

  lines
}

pub fn faults_for(work: Batch, edit rng: random.Rng) -> Faults {
  var script = List<Fault>()
  for job in work.jobs {
    for step in job.steps {
      while rng.chance(0.3) {
        script.push(Fault { kind: Kind.all[rng.below(3)], job: job.name, step: step.name })
      }
    }
  }

  Faults {
    script,
    reboot: [1s, 30s, 5m][rng.below(3)],
    crash_every: if rng.chance(0.5) { 1m * rng.between(15, 60) } else { none },
    flaws: Flaws {
      loss: rng.below(3) * 30,
      duplicates: rng.below(3) * 45,
      late: rng.below(3) * 25,
    },
    seed: rng.below(1 << 40),
  }
}
