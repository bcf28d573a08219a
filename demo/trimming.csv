s/o,0770090012345,60
s/o,070123456789,60
s/o,011349601239,60
s/o,090987901234,60,2027-04-01
s/o,090987901234,60
s/o,+44770090012345,60
