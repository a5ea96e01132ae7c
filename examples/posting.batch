servers alpha beta
file AUDIT 50
group MASTER 90 95

job POSTING
  step SORT 10m
    create &&SORTED 24
  step UPDATE 40m
    read &&SORTED
    read MASTER(0)
    create MASTER(+1) 100
    append AUDIT 24
