numbers
  4470 12 type mobile until 2027-03-31
  4470 12 type premium from 2027-04-01
  44 12 type national
switch s
  origin o to t
  numbers
    4420 12 type local from 2027-03-15
  table t
    2-9 7 add 44207 done until 2027-03-14
    2-9 8 add 4420 done from 2027-03-15
    0 11 strip 1 add 44 done
