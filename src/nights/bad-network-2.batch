servers s0 s1 s2 s3
file LOG 3
group DAY 4 5
job J0
step S0 61s
  create F0-0 7
step S1 74s
  create &&T1 4
step S2 114s
  create &&T2 3
  append F0-0 3
step S3 80s
  create &&T3 6
step S4 109s
  read &&T1
  read &&T2
  append DAY(-1) 1
  create &&T4 8
job J1
step S0 98s
  create DAY(+1) 2
  read LOG
step S1 15s
  create F1-1 1
step S2 28s
  append LOG 0
  read F1-1
  append F0-0 6
  read LOG
step S3 119s
  append DAY(-1) 2
  append F0-0 4
  read DAY(+1)
step S4 95s
  read F0-0
  read DAY(0)
  create &&T4 1
step S5 60s
  create &&T5 4
job J2
step S0 90s
  append DAY(-2) 8
  create &&T0 7
  read LOG
  read F0-0
  append DAY(0) 6
step S1 35s
  create &&T1 7
step S2 108s
  create &&T2 0
step S3 8s
  append DAY(-2) 1
  append LOG 1
  append F0-0 0
  create F2-3 6
step S4 75s
  append &&T0 8
  append &&T1 0
  create DAY(+1) 2
  append F0-0 8
  read &&T0
step S5 49s
  read &&T1
  read F2-3
  append DAY(+1) 1
  create &&T5 3
  append LOG 6
  read &&T2
step S6 119s
  read &&T1
  append &&T5 3
