import ./helpers { job_of }

// Lists the generations of DAY that are needed while just the named steps count as finished. The
// job finds 1 and 2.
fn needed(text: Str, finished: Str) -> List<Int> {
  steps = job_of(text).steps
  reports: List<Lengths?> =
    steps.map(step => if finished.contains(step.name) { Map<File, Size>() } else { none })
  needs = Needs(steps, repeat_risk.last_to_force(steps))
  [1, 2, 3].filter(number => needs.is_needed(:generation("DAY", number), reports))
}

test "a generation is needed until the steps that read or append to it have finished" {
  steps = "step A 1m; read DAY(-1); create DAY(+1) 1; step B 1m; append DAY(0) 1; step C 1m"
  expect needed(steps, "") == [1, 2]
  expect needed(steps, "A") == [2]
  expect needed(steps, "AB") == []
}

test "it's needed for as long as a lost temporary file could make one of them repeat" {
  steps = """
    step A 1m; create &&T 1; append LOG 1
    step B 1m; read LOG; read DAY(-1)
    step C 1m; read DAY(0); create &&UNUSED 1
    step D 1m; read &&T
    step E 1m; read LOG
    """
  expect needed(steps, "ABC") == [1]
  expect needed(steps, "ABCD") == []
}

test "one that a restart would create again is only needed until it has been read" {
  steps = "step A 1m; create &&T 1; create DAY(+1) 1; step B 1m; read DAY(+1); step C 1m; read &&T"
  expect needed(steps, "A") == [3]
  expect needed(steps, "AB") == []
}

test "but it's still needed if a later restart would repeat only its reader" {
  steps = """
    step A 1m; create &&T 1; create DAY(+1) 1
    step B 1m; create &&U 1; read DAY(+1)
    step C 1m; read &&T
    step D 1m; read &&U
    """
  expect needed(steps, each("AB", "ABC")) == [3]
  expect needed(steps, "ABCD") == []
}
