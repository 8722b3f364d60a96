station,wave,time
DOM,S,2027-01-05T03:00:04.200Z
RV2,P,2027-01-05T03:00:13.175Z
ALP,P,2027-01-05T03:00:14.431Z
RV1,P,2027-01-05T03:00:14.962Z
RV2,S,2027-01-05T03:00:15.512Z
RV3,P,2027-01-05T03:00:16.008Z
COL,P,2027-01-05T03:00:16.844Z
RV3,P,2027-01-05T03:00:17.024Z
ALP,S,2027-01-05T03:00:17.620Z
RV4,P,2027-01-05T03:00:18.295Z
RV1,S,2027-01-05T03:00:18.457Z
BRG,P,2027-01-05T03:00:19.409Z
RV2,P,2027-01-05T03:00:19.658Z
DOM,P,2027-01-05T03:00:20.050Z
COL,S,2027-01-05T03:00:20.078Z
RV3,S,2027-01-05T03:00:20.302Z
RV3,S,2027-01-05T03:00:20.319Z
DOM,P,2027-01-05T03:00:20.630Z
RV4,P,2027-01-05T03:00:20.700Z
BRG,P,2027-01-05T03:00:22.401Z
RV4,S,2027-01-05T03:00:22.482Z
COL,P,2027-01-05T03:00:22.845Z
RV1,P,2027-01-05T03:00:23.641Z
RV2,S,2027-01-05T03:00:24.837Z
ALP,P,2027-01-05T03:00:25.889Z
BRG,S,2027-01-05T03:00:26.199Z
DOM,S,2027-01-05T03:00:26.344Z
DOM,S,2027-01-05T03:00:27.015Z
RV4,S,2027-01-05T03:00:28.424Z
BRG,S,2027-01-05T03:00:29.416Z
RV1,S,2027-01-05T03:00:31.550Z
COL,S,2027-01-05T03:00:31.950Z
ALP,S,2027-01-05T03:00:35.269Z
BRG,P,2027-01-05T03:01:11.900Z
RV3,P,2027-01-05T03:02:04.540Z
RV2,P,2027-01-05T03:02:05.292Z
RV3,S,2027-01-05T03:02:07.628Z
RV4,P,2027-01-05T03:02:07.762Z
RV1,P,2027-01-05T03:02:08.870Z
RV2,S,2027-01-05T03:02:09.141Z
RV4,S,2027-01-05T03:02:13.080Z
RV1,S,2027-01-05T03:02:14.970Z
RV2,P,2027-01-05T03:03:08.400Z
COL,P,2027-01-05T03:04:03.255Z
RV3,P,2027-01-05T03:04:04.239Z
RV4,P,2027-01-05T03:04:05.021Z
COL,S,2027-01-05T03:04:05.683Z
RV3,S,2027-01-05T03:04:07.319Z
RV4,S,2027-01-05T03:04:08.605Z
