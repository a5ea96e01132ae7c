import ./helpers { job_of }

test "a new generation is safe once no crash could make its step repeat" {
  steps = job_of("""
    step A 1m; create &&T 1; append LOG 1
    step B 1m; read LOG; create DAY(+1) 1
    step C 1m; create DAY(+2) 1
    step D 1m; read &&T
    step E 1m; read DAY(+1)
    """).steps
  safety = Safety(steps, repeat_risk.last_to_force(steps))
  safe =
    List.filled_by(5, step => safety.safe_after(step).filter(file => file is :generation(_, _)))
  expect safe == [[], [], [:generation("DAY", 4)], [:generation("DAY", 3)], []]
}
