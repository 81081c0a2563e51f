id,tenant,suites,start,end,signed
L1,Ash Legal,400,2023-07-01,2028-06-30,2023-03-01
L2,Birch Design,410,2022-10-01,2027-09-30,2022-06-15
L3,Cedar Health,420,2022-04-01,2027-03-31,2021-12-10
