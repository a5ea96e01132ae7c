# A small bank's night. The numbers count records.
servers alpha beta gamma

file AUDIT 5000
file RATES 40
group MASTER 9800 9900 10000  # three generations, oldest first
group TRANS 2100 2400
group STATEMENTS              # none yet

job POSTING
  step SORT 10m
    read TRANS(0)
    create &&SORTED 2400
  step FEES 5m
    read MASTER(-1)
    read RATES
    create FEES 300
  step CHECK 5m
    read &&SORTED
    append AUDIT 20
  step UPDATE 40m
    read &&SORTED
    read FEES
    read MASTER(0)
    create MASTER(+1) 10050
    append AUDIT 2400

job REPORTS
  step COMPARE 15m
    read MASTER(0)            # the one that POSTING made
    read MASTER(-1)           # yesterday's
    create &&CHANGES 1900
  step PRINT 20m
    read &&CHANGES
    create STATEMENTS(+1) 1900
    append AUDIT 1
