# Each group keeps just its newest generations.
servers alpha beta

group MASTER 9800 9900 10000
group TRANS 2400
limit MASTER 3
limit TRANS 1

job POSTING
  step SORT 10m
    read TRANS(0)
    create &&SORTED 2400
    create TRANS(+1) 0        # TRANS(0) stays for now, in case &&SORTED is lost
  step UPDATE 40m
    read &&SORTED
    read MASTER(0)
    create MASTER(+1) 10050
  step PRINT 20m
    read MASTER(+1)
    create STATEMENTS 1900
