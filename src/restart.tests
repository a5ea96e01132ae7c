import random
import ./helpers { job_of }
import ./jobs { Access }

// Names the steps that have to run if the last one failed.
fn to_run(text: Str, temporaries_lost: Bool = true) -> Text {
  steps = job_of(text).steps
  reasons = plan(steps, List.filled_by(steps.size, i => i < steps.size - 1), temporaries_lost)
  var names = ""
  for index, step in steps {
    if reasons[index] is not none { names.add(step.name) }
  }

  names
}

test "a step whose inputs are all permanent repeats alone" {
  expect to_run("step A 1m; create DAY(+1) 1; step B 1m; read DAY(+1); append LOG 1") == "B"
}

test "a chain of lost temporary files is followed to its start" {
  steps = """
    step A 1m; create &&T 1
    step B 1m; append &&T 1
    step C 1m; read &&T; create &&U 1
    step D 1m; read &&U
    """
  expect to_run(steps) == "ABCD"
  expect to_run(steps, temporaries_lost: false) == "D"
}

test "a lost temporary file that nobody needs isn't recreated" {
  expect to_run("step A 1m; create &&T 1; step B 1m; read &&T; step C 1m; read LOG") == "C"
}

// A has to repeat, to recreate &&T for C.
fn with_middle_step(first: Str, middle: Str) -> Text {
  to_run("step A 1m; create &&T 1; {first}; step B 1m; {middle}; step C 1m; read &&T")
}

test "a step in between repeats only if it shares a file that either of them changes" {
  expect with_middle_step("read DAY(0)", "append LOG 1") == "AC"
  expect with_middle_step("read LOG", "read LOG") == "AC"
  expect with_middle_step("read DAY(0)", "create DAY(+1) 1") == "AC"
  expect with_middle_step("read DAY(0)", "append DAY(0) 1") == "ABC"
  expect with_middle_step("append LOG 1", "append LOG 1") == "ABC"
  expect with_middle_step("create DAY(+1) 1", "read DAY(+1)") == "ABC"
}

test "a step that's drawn in brings back the temporary files that it needs" {
  steps = job_of("""
    step A 1m; create &&U 1
    step B 1m; create &&T 1; read LOG
    step C 1m; read &&U; append LOG 1
    step D 1m; read &&T
    """).steps
  expect plan(steps, [true, true, true, false], true) == [
    :recreates(2, :temporary("U")),
    :recreates(3, :temporary("T")),
    :follows(1, :plain("LOG")),
    :unfinished,
  ]
}

// A slow model, which compares the steps in pairs. Where a step has several true reasons, it
// settles which one is printed.
fn plan_by_pairs(steps: [Step<File>], finished: [Bool], temporaries_lost: Bool) -> List<Reason?> {
  var reasons: List<Reason?> =
    finished.map(is_done => if is_done { none } else { Reason.unfinished })
  var to_visit =
    List.filled_by(steps.size, index => Size(index)).filter(index => not finished[index]).reversed()
  while to_visit.pop() is some(running) {
    for other, step in steps {
      for needed in steps[running].accesses {
        for done in step.accesses {
          if reasons[other] is not none or needed.file != done.file { continue }
          if running < other and (needed.mode is not :read or done.mode is not :read) {
            reasons[other] = :follows(running, done.file)
          } else if temporaries_lost and done.file is :temporary(_) and done.mode is not :read {
            reasons[other] = :recreates(running, done.file)
          }

          if reasons[other] is not none { to_visit.push(other) }
        }
      }
    }
  }

  reasons
}

test "a plan gives the same reasons as comparing the steps in pairs" (seed: Int) {
  var rng = random.new(seed)
  steps = List.filled_by(rng.below(16), index => {
    accesses = List.filled_by(rng.below(5), _ => {
      name = "F{rng.below(5)}"
      file = if rng.chance(0.5) { File.plain(name) } else { File.temporary(name) }
      Access { file, mode: if rng.chance(0.6) { :read } else { :append(1) } }
    })

    Step { name: "S{index}", takes: 1s, accesses }
  })

  finished = steps.map(_ => rng.chance(0.8))
  for is_lost in [false, true] {
    expect plan(steps, finished, is_lost) == plan_by_pairs(steps, finished, is_lost)
  }
}
