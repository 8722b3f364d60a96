station,wave,time
BRG,P,2027-01-05T03:02:05.536Z
ALP,P,2027-01-05T03:02:06.346Z
BRG,S,2027-01-05T03:02:09.376Z
ALP,S,2027-01-05T03:02:10.851Z
DOM,P,2027-01-05T03:04:08.392Z
BRG,P,2027-01-05T03:04:09.499Z
DOM,S,2027-01-05T03:04:14.489Z
BRG,S,2027-01-05T03:04:16.382Z
