s/o,9460123,60,2027-03-14
s/o,9460123,60,2027-03-15
s/o,79460123,60,2027-03-15
s/o,79460123,60
s/o,01134960123,60
s/o,01134960123,60,2027-02-29
