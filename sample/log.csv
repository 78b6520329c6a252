time_s,chainage_m
0,12000
1,12013.9
2,12028.1
3,12042.6
