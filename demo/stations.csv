station,latitude,longitude
ALP,46.85,7.60
BRG,46.80,8.45
COL,46.20,8.50
DOM,46.12,7.70
RV1,46.50,7.45
RV2,46.50,7.80
RV3,46.50,8.15
RV4,46.50,8.55
