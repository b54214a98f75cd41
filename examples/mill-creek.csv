station,cut,fill,ground,grade,impassable,name
0,0,0,412.7,412.7,,
50,0,17,413.3,413.4,,
100,0,401,412.1,414.0,,
150,0,1020,410.2,414.6,,
200,0,1444,409.3,415.1,,
250,0,1432,409.8,415.6,,
300,0,1117,411.3,416.0,,
350,0,630,413.5,416.4,,
400,24,0,416.8,416.6,,
450,986,0,421.1,416.9,,
500,2202,0,425.2,417.0,,
550,3031,0,427.6,417.1,,
600,3116,0,427.8,417.0,,Quarry Hill
650,2759,0,426.8,417.0,,
700,2218,0,425.1,416.8,,
750,1390,0,422.2,416.6,,
800,360,0,418.0,416.3,,
850,0,564,413.4,416.0,,
900,0,1375,410.0,415.6,,
950,0,1814,408.1,415.2,,
1000,0,1977,407.2,414.7,,
1050,0,1866,407.1,414.3,,
1100,0,1279,408.6,413.8,,
1150,0,356,411.7,413.4,,
1200,474,0,415.1,412.9,,
1250,1063,0,417.0,412.5,,
1300,1132,0,416.9,412.2,,
1350,861,0,415.6,411.9,,
1400,450,0,413.7,411.6,,
1450,0,102,410.9,411.4,,
1500,0,894,407.4,411.3,,
1550,0,1692,404.6,411.2,,
1600,0,1916,403.9,411.2,,
1650,0,3290,400.1,411.3,,
1700,0,0,395.9,411.5,yes,Mill Creek
1750,0,3436,400.1,411.7,,
1800,0,1969,404.5,412.0,,
1850,0,1648,405.9,412.4,,
1900,0,963,408.8,412.9,,
1950,0,346,411.7,413.4,,
2000,132,0,414.6,413.9,,
2050,700,0,417.6,414.5,,
2100,1340,0,420.6,415.1,,
2150,1652,0,422.3,415.8,,
2200,1678,0,423.0,416.4,,
2250,1904,0,424.4,417.1,,
2300,2542,0,426.9,417.7,,
2350,3428,0,429.9,418.4,,
2400,3999,0,431.9,418.9,,
2450,3958,0,432.4,419.5,,Long Ridge
2500,3604,0,432.0,420.0,,
2550,3206,0,431.4,420.4,,
2600,2593,0,430.1,420.8,,
2650,1617,0,427.5,421.1,,
2700,594,0,424.0,421.3,,
2750,0,108,421.0,421.5,,
2800,0,611,418.8,421.6,,
2850,0,1094,417.0,421.6,,
2900,0,1631,415.1,421.5,,
2950,0,1957,413.9,421.4,,
3000,0,1710,414.5,421.2,,
3050,0,1041,416.5,420.9,,
3100,0,411,418.7,420.6,,
3150,37,0,420.4,420.2,,
3200,491,0,422.0,419.8,,
3250,1026,0,423.7,419.4,,
3300,1343,0,424.4,418.9,,
3350,1133,0,423.2,418.4,,
3400,588,0,420.6,418.0,,
3450,118,0,418.1,417.6,,
3500,0,172,416.3,417.2,,
3550,0,426,414.8,416.8,,
3600,0,664,413.5,416.5,,
