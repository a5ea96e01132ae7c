servers s0 s1 s2 s3
file LOG 3
group DAY 4 5
job J0
step S0 50s
  read DAY(0)
  create F0-0 3
  read DAY(-1)
step S1 18s
  create &&T1 7
step S2 90s
  create DAY(+1) 5
  append DAY(0) 0
  read &&T1
step S3 60s
  read LOG
  create &&T3 4
step S4 15s
  read DAY(+1)
  read &&T3
  create F0-4 3
step S5 117s
  append F0-0 3
  read &&T1
  create &&T5 4
  append DAY(-1) 1
  read LOG
  read &&T3
  append &&T3 2
job J1
step S0 73s
  create DAY(+1) 3
step S1 119s
  create DAY(+2) 5
  append LOG 1
job J2
step S0 86s
  read LOG
  append LOG 0
  read F0-0
  create &&T0 3
  append DAY(-4) 6
step S1 36s
  read DAY(-4)
  append F0-0 2
  read &&T0
  create &&T1 0
step S2 94s
  append &&T0 5
  read &&T1
  create F2-2 5
step S3 30s
  read &&T0
  create &&T3 1
  read F2-2
  append &&T0 7
step S4 92s
  append &&T0 2
  read DAY(0)
  create F2-4 0
step S5 45s
  create F2-5 5
  read LOG
  read DAY(0)
step S6 51s
  append LOG 2
  read &&T0
  read F0-4
  create &&T6 4
  read F2-5
