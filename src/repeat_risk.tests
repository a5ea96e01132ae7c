import ./helpers { job_of }

test "a step can be made to run by a later one, directly or by way of others" {
  steps = job_of("""
    step A 1m; create &&U 1
    step B 1m; create &&T 1; read LOG
    step C 1m; read &&U; append LOG 1
    step D 1m; create &&V 1; read DAY(0)
    step E 1m; read &&V
    step F 1m; read &&T
    step G 1m; read LOG
    """).steps
  expect last_to_force(steps) == [5, 5, 5, 4, 4, 5, 6]
}
