numbers
  4470 12 reject
  447 12 type mobile trim
  449 12 type premium trim from 2027-04-01
  441-443 12 type national
  49 8-13 type international trim
switch s
  origin o to t
  numbers
    4420 12 type local trim
  table t
    00 any strip 2 done
    0 11+ strip 1 add 44 done
    155 any strip 3 type operator to t
