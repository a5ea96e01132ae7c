import random
import ./helpers { with_line_breaks }

fn mistake_in(text: Str) -> Text {
  _ = parse(text) catch e { return "{e.line else 0}: {e.message}" }
  "no mistake"
}

// Puts these lines in a step, from line 6 on. `declaration` is one line before the job.
fn mistake_in_step(lines: Str, declaration: Str = "file A 1") -> Text {
  mistake_in(with_line_breaks("servers a; group DAY 1 1; {declaration}; job J; step S 1m; {lines}"))
}

test "generations are numbered from 1, oldest first" {
  batch = parse("servers a b  # a comment\n\nfile BANK.LOG 3\ngroup DAY 5 7\ngroup NEW")
  expect batch.servers == ["a", "b"]
  expect batch.lengths == Map.of_pairs([
    (:plain("BANK.LOG"), 3),
    (:generation("DAY", 1), 5),
    (:generation("DAY", 2), 7),
  ])
}

test "a mistake in a declaration is reported with its line" {
  expect mistake_in("") == "0: there are no servers"
  expect mistake_in("servers a a") == "1: there's already a server named a"
  expect mistake_in("window 1h\nwindow 2h") == "2: there's already a window"
  expect mistake_in("servers a.b") == "1: `a.b` isn't a name"
  expect mistake_in("servers a\nfile A") == "2: expected `file NAME RECORDS`"
  expect mistake_in("file A -1") == "1: `-1` isn't a number of records"
  expect mistake_in("file A. 1") == "1: `A.` isn't a file name"
  expect mistake_in("file A.G0001 1") == "1: `A.G0001` is the exact name of a generation"
  expect mistake_in("file A 1\ngroup A") == "2: there's already a file or group named A"
  expect mistake_in("group A\nfile A 1") == "2: there's already a file or group named A"
}

test "a job's steps and their files are read in order" {
  batch = parse("servers a\ngroup DAY 1\njob J\n step S 1h30m\n  read DAY(0)\n  create &&T 4")
  accesses: List<Access<Reference>> = [
    Access { file: :relative("DAY", 0), mode: :read },
    Access { file: :exact(:temporary("T")), mode: :create(4) },
  ]
  expect batch.jobs == [Job { name: "J", steps: [Step { name: "S", takes: 90m, accesses }] }]
}

test "a job or a step that's out of place is refused" {
  expect mistake_in("step S 1m") == "1: a step has to be in a job"
  expect mistake_in("job J\nread A") == "2: a file can only be used in a step"
  expect mistake_in("job J\njob J") == "2: there's already a job named J"
  expect mistake_in("job J\nstep S 1m\nstep S 1m") == "3: J already has a step named S"
  expect mistake_in("job J\nfile A 1") == "2: files and groups have to come before the first job"
  expect mistake_in("job J\nstep S {each("0s", "-1m", "soon")}")
    .starts_with("2: expected a duration")
}

test "a step can only use files that will exist, and only create ones that won't" {
  expect mistake_in_step("read B") == "6: B won't exist when this step runs"
  expect mistake_in_step("append DAY(-2) 1") == "6: DAY(-2) won't exist when this step runs"
  expect mistake_in_step("read DAY(+1)") == "6: DAY(+1) won't exist when this step runs"
  expect mistake_in_step("create A 1") == "6: A will already exist"
  expect mistake_in_step("create DAY(-2) 1") == "6: a new generation is named DAY(+1)"
  expect mistake_in_step("create DAY(+2) 1") == "6: DAY(+1) has to be created before DAY(+2)"
  expect mistake_in_step("create B 1; read B") == "7: S already uses B"
  expect mistake_in_step("append A 1; append A 1") == "7: S already uses A"
  expect mistake_in_step("append A 1; read A") == "no mistake"
}

test "the next job sees a new generation as (0), and doesn't see a temporary file" {
  expect mistake_in_step("create DAY(+1) 1; job K; step S 1m; read DAY(-2)") == "no mistake"
  expect mistake_in_step("create &&T 1; job K; step S 1m; read &&T")
    == "9: &&T won't exist when this step runs"
}

test "a generation needs a group and an offset" {
  expect mistake_in_step("read A(0)") == "6: there's no group named A"
  name = each("DAY", "DAY(1)", "DAY(0", "DAY()", "DAY(-9999999999)")
  expect mistake_in_step("read {name}") == "6: {offset_usage("DAY")}"
}

test "a checkpoint line may be anywhere among its step's lines" {
  lines = each("checkpoint 59s\nread A", "read A\ncheckpoint 59s")
  steps = parse("servers a\nfile A 1\njob J\nstep S 1m\n{lines}\nstep T 1m").jobs[0].steps
  expect steps.map(step => step.checkpoint_every) == [59s, none]
}

test "a step has one checkpoint line at most, of at least 1s and shorter than the step" {
  expect mistake_in_step("checkpoint 1s") == "no mistake"
  expect mistake_in_step("checkpoint {each("999ms", "0s", "-1s", "often")}")
    .starts_with("6: expected a duration")
  expect mistake_in_step("checkpoint {each("1m", "2m")}")
    == "6: a checkpoint's duration has to be shorter than S's"
  expect mistake_in_step("checkpoint 1s; read A; checkpoint 1s")
    == "8: S already has a checkpoint line"
  expect mistake_in_step(each("checkpoint", "checkpoint 1s 2s"))
    == "6: expected `checkpoint DURATION`"
  expect mistake_in_step("job K; checkpoint 1s") == "7: a checkpoint has to be in a step"
  expect mistake_in("checkpoint 1s") == "1: a checkpoint has to be in a step"
}

test "an unknown statement gets a message that lists every keyword" {
  expect mistake_in("pause 1s")
    == "1: expected servers, window, file, group, limit, job, step, checkpoint, read, create or append"
}

test "a group has one limit at most, after its own line and before the first job" {
  expect mistake_in("group A\ngroup B\nlimit A 1\nlimit B 1\nservers a") == "no mistake"
  expect mistake_in("limit A 1\ngroup A") == "1: there's no group named A"
  expect mistake_in("file A 1\nlimit A 1") == "2: there's no group named A"
  expect mistake_in("group A\nlimit A 2\nlimit A {each(2, 3)}") == "3: A already has a limit"
  expect mistake_in("group A\njob J\nlimit A 1") == "3: limits have to come before the first job"
}

test "a limit is a whole number, at least 1, and at least what the group starts with" {
  expect mistake_in("servers a\ngroup A 5 5\nlimit A {each(2, 3, Int.max_value())}") == "no mistake"
  expect mistake_in("group A 5 5\nlimit A 1")
    == "2: A starts with 2 generations, so its limit can't be lower"
  for word in ["0", "-1", "+1", "1.5", "few", "9223372036854775808"] {
    expect mistake_in("group A\nlimit A {word}")
      == "2: `{word}` isn't a number of generations, of at least 1"
  }

  for line in ["limit", "limit A", "limit A 1 2"] {
    expect mistake_in("group A\n{line}") == "2: expected `limit GROUP N`"
  }
}

const keep_two = "limit DAY 2"

test "a generation can be used until the step that displaces it has finished" {
  expect mistake_in_step("create DAY(+1) 1; read DAY(-1)", keep_two) == "no mistake"
  expect mistake_in_step("create DAY(+1) 1; step T 1m; read DAY(0)", keep_two) == "no mistake"
  late_use = each("read DAY(-1)", "append DAY(-1) 1")
  expect mistake_in_step("create DAY(+1) 1; step T 1m; {late_use}", keep_two)
    == "8: DAY(-1) won't exist when this step runs"
  expect mistake_in_step("create DAY(+1) 1; job K; step T 1m; read DAY(-1)", keep_two)
    == "no mistake"
  expect mistake_in_step("create DAY(+1) 1; job K; job L; step T 1m; read DAY(-2)", keep_two)
    == "10: DAY(-2) won't exist when this step runs"
}

test "a job's own generation can roll off, and can't be created again" {
  three = "create DAY(+1) 1; create DAY(+2) 1; create DAY(+3) 1; step T 1m"
  expect mistake_in_step("{three}; read DAY(+2); create DAY(+4) 1", keep_two) == "no mistake"
  expect mistake_in_step("{three}; read DAY(+1)", keep_two)
    == "10: DAY(+1) won't exist when this step runs"
  expect mistake_in_step("{three}; create DAY(+1) 1", keep_two)
    == "10: DAY(+1) will already have rolled off"
  expect mistake_in_step("{three}; create DAY(0) 1", keep_two)
    == "10: a new generation is named DAY(+1)"
}

test "however its lines end, a batch is read whole, or refused at its first lone CR" (seed: Int) {
  var rng = random.new(seed), text = ""
  statements = ["servers a", "job J", "step S 1s", "create X 5"]
  for index, statement in statements {
    text.add(statement + ["", " ", " # note"][rng.below(3)])
    for _ in 0..rng.between(if index == statements.size - 1 { 0 } else { 1 }, 2) {
      text.add(["\n", "\n", "\r\n", "\r\n", "\r"][rng.below(5)])
    }
  }

  (before, after) = text.replace("\r\n", "\n").cut('\r')
  if after is none {
    expect parse(text) == parse(statements.join("\n"))
  } else {
    expect mistake_in(text) == "{before.count("\n") + 1}: a line must end with LF or CR LF"
  }
}
