servers s0 s1 s2 s3
file LOG 3
group DAY 4 5
job J0
step S0 46s
  create &&T0 2
step S1 17s
  create &&T1 6
  read LOG
step S2 99s
  read &&T1
  create &&T2 7
step S3 53s
  append &&T2 1
job J1
step S0 86s
  append DAY(-1) 6
  read DAY(0)
  create &&T0 2
step S1 114s
  create F1-1 4
step S2 102s
  read &&T0
job J2
step S0 67s
  create &&T0 4
step S1 29s
  read &&T0
  read DAY(-1)
  create DAY(+1) 3
  read F1-1
  append DAY(-1) 7
step S2 109s
  read &&T0
  create F2-2 2
step S3 81s
  create &&T3 5
  read &&T0
  read F2-2
step S4 110s
  create &&T4 4
  read DAY(-1)
  read F1-1
  append DAY(+1) 2
  append F2-2 1
step S5 9s
  create F2-5 7
  read &&T0
step S6 65s
  append F2-2 0
  read &&T3
  append &&T3 6
