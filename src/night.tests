import ./audit { Audit }
import ./faults { Fault }
import ./helpers { batch_of }
import ./model { Model }
import ./network { Flaws }
import ./samples

test "a batch with nothing to do finishes" {
  expect run(batch_of(each("servers a", "servers a; job J", "servers a; job J; step S 1s"))).ending
    == :finished
}

test "steps write their records to the store, and temporary files never reach it" {
  night = run(batch_of("""
    servers a b; file LOG 3
    job J; step A 1m; create &&T 5; step B 1m; read &&T; create OUT 7; append LOG 2
    job K; step C 1m; append OUT 1; create EMPTY 0
    """))
  expect night.disk.files.map((file, records) => "{file} {records.size}")
    == ["LOG 5", "OUT 8", "EMPTY 0"]
}

// Runs a batch through these faults under an audit, and compares its files with the model's.
fn checked_night(text: Str, faults: Faults, window: Duration = 1000h) -> Night {
  model = Model(text)
  var audit = Audit(model)
  night = run_watched(batch_of("window {window}\n{text}"), faults, (world, letter) => {
    audit.follow(world.now, letter, world.log, world.store.disk)
  })

  audit.check_ending(night)
  if night.ending is :finished { expect night.disk.files == model.files_after((_, _) => true) }
  night
}

fn random_night(seed: Int, window: Duration) -> Night {
  var rng = random.new(seed)
  text = samples.batch_text(edit rng)
  checked_night(text, samples.faults_for(batch_of(text), edit rng), window)
}

test "whatever fails, the batch finishes with the files of one machine that never fails" (
  seed: Int,
) {
  set_time_limit(120s)
  expect random_night(seed, window: 1000h).ending == :finished
}

test "whenever the window closes, the files hold the finished steps' output and no other" (
  seed: Int,
  seconds: u16,
) {
  set_time_limit(120s)
  _ = random_night(seed, window: 1s * (1 + Int(seconds) % 1800))
}

test "any batch that's accepted runs as the model does, whenever its window closes" (seed: Int) {
  set_time_limit(120s)
  var rng = random.new(seed)
  text = samples.accepted_text(edit rng)
  faults = samples.faults_for(batch_of(text), edit rng)
  expect checked_night(text, faults).ending == :finished
  _ = checked_night(text, faults, window: 1s * rng.between(1, 300))
}

test "if nothing fails, no step repeats" (seed: Int) {
  set_time_limit(120s)
  var rng = random.new(seed)
  night = checked_night(samples.batch_text(edit rng), Faults { seed })
  expect night.ending == :finished and not night.log.any(entry => entry.event is :recovery(_))
}

test "the made-up nights reach each kind of recovery" {
  set_time_limit(120s)
  var seen = Set<Text>()
  for seed in 0..150 {
    for entry in random_night(seed, window: 1h).log {
      if entry.event is :shut_out(_) { seen.add("shut out") }
      if entry.event is :window_closed(_, _, _) { seen.add("out of time") }
      :recovery(recovery) = entry.event else continue
      seen.add(
        "{recovery.fate.name}, {if recovery.old_server == recovery.new_server { "stays" } else { "moves" }}"
      )
      verdicts = recovery.plan.verdicts
      for index, verdict in verdicts {
        if verdict is :repeat(:follows(_, :plain(_) | :generation(_, _))) { seen.add("follows") }
        if verdict is :repeat(:recreates(_, _)) { seen.add("recreates") }
        if verdict is :keep and index > 0 and verdicts[index - 1] is not :keep { seen.add("skips") }
      }
    }
  }

  expect seen.keys().sorted() == [
    "absent, moves", "alive, moves", "alive, stays", "follows", "out of time", "rebooted, moves",
    "rebooted, stays", "recreates", "shut out", "skips",
  ]
}

const bad_network_1: [u8] = embed "nights/bad-network-1.batch"
const bad_network_2: [u8] = embed "nights/bad-network-2.batch"
const bad_network_3: [u8] = embed "nights/bad-network-3.batch"

fn script_of(words: Str) -> List<Fault> {
  words.words().map(word => Fault.read(word) else panic("{word} isn't a fault"))
}

// With 80% of messages lost or late, these kept taking a live server for dead, and starting over.
test "a long chain of temporary files gets through on a very bad network" {
  set_time_limit(120s)
  flaws = Flaws { loss: 60, late: 50 }
  (text, faults) = match each(1..=3) {
    1 => {
      script = script_of("cut-off:J0.S2 cut-off:J2.S0 cut-off:J2.S3")
      (bad_network_1, Faults { script, reboot: 1s, crash_every: 15m, flaws, seed: 1034561934773 })
    }
    2 => {
      script = script_of("lose-notice:J0.S3 lose-notice:J0.S3 cut-off:J0.S3")
        + script_of("lose-notice:J1.S0 lose-notice:J1.S2")
      (bad_network_2, Faults { script, reboot: 30s, crash_every: 29m, flaws, seed: 800192565574 })
    }
    else => {
      script = script_of("cut-off:J0.S1 cut-off:J0.S3 crash:J1.S1")
        + script_of("lose-notice:J2.S5 lose-notice:J2.S6")
      (bad_network_3, Faults { script, reboot: 30s, flaws, seed: 615663241254 })
    }
  }

  expect checked_night(text.utf8_lossy(), faults).ending == :finished
}

// The store needs two or three seconds to write to each of these files once.
test "checkpoints cost no time, even if the store can't keep up with them" (seed: u8) {
  outputs = List.filled_by(50, index => "create F{index} 1000").join("; ")
  plain = run(batch_of("servers a; job J; step S 1m; {outputs}"), Faults { seed })
  paced = run(batch_of("servers a; job J; step S 1m; {outputs}; checkpoint 1s"), Faults { seed })
  expect paced.disk.files == plain.disk.files
  expect (paced.log[1].time - plain.log[1].time).abs() < 1s
}

test "on a calm night, each line is printed at the same second with checkpoints as without" (
  seed: u8,
) {
  steps = "servers a; file LOG 1; job J; step A 10s; append LOG 9; #; step B 1m; create OUT 7; #"
  times = ["", "checkpoint 1s", "checkpoint 3s"].map(line => {
    run(batch_of(steps.replace("#", line)), Faults { seed }).log.map(entry => entry.time.seconds())
  })

  expect times[1] == times[0] and times[2] == times[0]
}
