# A four-hour UPDATE in a six-hour window. Without its checkpoints, one crash would miss that.
servers alpha beta gamma
window 6h

file AUDIT 5000
group MASTER 9800 9900 10000
group TRANS 2100 2400

job POSTING
  step SORT 20m
    read TRANS(0)
    create SORTED 2400        # not &&SORTED, which would be lost with its server
  step UPDATE 4h
    checkpoint 30m
    read SORTED
    read MASTER(0)
    create MASTER(+1) 10050
    append AUDIT 2400

job REPORTS
  step PRINT 40m
    read MASTER(0)
    create STATEMENTS 1900
