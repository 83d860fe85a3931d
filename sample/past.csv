storm,region,damage_date,report_date,claims
Agnes,Coast,2024-01-22,2024-01-22,12
Agnes,Coast,2024-01-22,2024-01-23,68
Agnes,Coast,2024-01-22,2024-01-24,59
Agnes,Coast,2024-01-22,2024-01-25,41
Agnes,Coast,2024-01-22,2024-01-26,43
Agnes,Coast,2024-01-22,2024-01-27,8
Agnes,Coast,2024-01-22,2024-01-28,13
Agnes,Coast,2024-01-22,2024-01-29,32
Agnes,Coast,2024-01-22,2024-01-30,19
Agnes,Coast,2024-01-22,2024-01-31,15
Agnes,Coast,2024-01-22,2024-02-01,15
Agnes,Coast,2024-01-22,2024-02-02,10
Agnes,Coast,2024-01-22,2024-02-03,1
Agnes,Coast,2024-01-22,2024-02-04,3
Agnes,Coast,2024-01-22,2024-02-05,13
Agnes,Coast,2024-01-22,2024-02-06,6
Agnes,Coast,2024-01-22,2024-02-07,4
Agnes,Coast,2024-01-22,2024-02-08,7
Agnes,Coast,2024-01-22,2024-02-09,1
Agnes,Coast,2024-01-22,2024-02-11,1
Agnes,Coast,2024-01-22,2024-02-12,5
Agnes,Coast,2024-01-22,2024-02-13,2
Agnes,Coast,2024-01-22,2024-02-14,2
Agnes,Coast,2024-01-22,2024-02-15,3
Agnes,Coast,2024-01-22,2024-02-16,3
Agnes,Coast,2024-01-22,2024-02-17,1
Agnes,Coast,2024-01-22,2024-02-21,2
Agnes,Coast,2024-01-22,2024-02-27,1
Agnes,Coast,2024-01-22,2024-02-29,1
Agnes,Coast,2024-01-22,2024-03-01,2
Agnes,Coast,2024-01-22,2024-03-08,1
Agnes,Coast,2024-01-22,2024-03-14,1
Agnes,Coast,2024-01-22,2024-03-21,1
Agnes,Coast,2024-01-22,2024-03-22,1
Agnes,Coast,2024-01-23,2024-01-23,11
Agnes,Coast,2024-01-23,2024-01-24,45
Agnes,Coast,2024-01-23,2024-01-25,52
Agnes,Coast,2024-01-23,2024-01-26,36
Agnes,Coast,2024-01-23,2024-01-27,9
Agnes,Coast,2024-01-23,2024-01-28,8
Agnes,Coast,2024-01-23,2024-01-29,35
Agnes,Coast,2024-01-23,2024-01-30,18
Agnes,Coast,2024-01-23,2024-01-31,10
Agnes,Coast,2024-01-23,2024-02-01,7
Agnes,Coast,2024-01-23,2024-02-02,11
Agnes,Coast,2024-01-23,2024-02-03,2
Agnes,Coast,2024-01-23,2024-02-04,2
Agnes,Coast,2024-01-23,2024-02-05,8
Agnes,Coast,2024-01-23,2024-02-06,4
Agnes,Coast,2024-01-23,2024-02-07,3
Agnes,Coast,2024-01-23,2024-02-08,2
Agnes,Coast,2024-01-23,2024-02-09,2
Agnes,Coast,2024-01-23,2024-02-12,2
Agnes,Coast,2024-01-23,2024-02-13,1
Agnes,Coast,2024-01-23,2024-02-14,3
Agnes,Coast,2024-01-23,2024-02-15,1
Agnes,Coast,2024-01-23,2024-02-16,1
Agnes,Coast,2024-01-23,2024-02-20,1
Agnes,Coast,2024-01-23,2024-02-23,2
Agnes,Coast,2024-01-23,2024-02-26,3
Agnes,Coast,2024-01-23,2024-02-27,1
Agnes,Coast,2024-01-23,2024-02-28,1
Agnes,Coast,2024-01-23,2024-03-08,1
Agnes,Coast,2024-01-24,2024-01-24,4
Agnes,Coast,2024-01-24,2024-01-25,9
Agnes,Coast,2024-01-24,2024-01-26,12
Agnes,Coast,2024-01-24,2024-01-27,1
Agnes,Coast,2024-01-24,2024-01-28,2
Agnes,Coast,2024-01-24,2024-01-29,13
Agnes,Coast,2024-01-24,2024-01-30,2
Agnes,Coast,2024-01-24,2024-01-31,7
Agnes,Coast,2024-01-24,2024-02-01,3
Agnes,Coast,2024-01-24,2024-02-02,5
Agnes,Coast,2024-01-24,2024-02-05,3
Agnes,Coast,2024-01-24,2024-02-06,1
Agnes,Coast,2024-01-24,2024-02-07,2
Agnes,Coast,2024-01-24,2024-02-09,1
Agnes,Coast,2024-01-24,2024-02-12,1
Agnes,Coast,2024-01-24,2024-02-13,1
Agnes,Coast,2024-01-24,2024-02-14,1
Agnes,Coast,2024-01-24,2024-02-16,1
Agnes,Coast,2024-01-24,2024-03-13,1
Agnes,North,2024-01-22,2024-01-22,17
Agnes,North,2024-01-22,2024-01-23,56
Agnes,North,2024-01-22,2024-01-24,38
Agnes,North,2024-01-22,2024-01-25,36
Agnes,North,2024-01-22,2024-01-26,22
Agnes,North,2024-01-22,2024-01-27,2
Agnes,North,2024-01-22,2024-01-28,5
Agnes,North,2024-01-22,2024-01-29,10
Agnes,North,2024-01-22,2024-01-30,8
Agnes,North,2024-01-22,2024-01-31,11
Agnes,North,2024-01-22,2024-02-01,5
Agnes,North,2024-01-22,2024-02-02,2
Agnes,North,2024-01-22,2024-02-04,1
Agnes,North,2024-01-22,2024-02-05,4
Agnes,North,2024-01-22,2024-02-06,2
Agnes,North,2024-01-22,2024-02-07,2
Agnes,North,2024-01-22,2024-02-09,1
Agnes,North,2024-01-22,2024-02-11,1
Agnes,North,2024-01-22,2024-02-16,2
Agnes,North,2024-01-22,2024-02-19,1
Agnes,North,2024-01-22,2024-03-17,1
Agnes,North,2024-01-23,2024-01-23,7
Agnes,North,2024-01-23,2024-01-24,45
Agnes,North,2024-01-23,2024-01-25,41
Agnes,North,2024-01-23,2024-01-26,26
Agnes,North,2024-01-23,2024-01-28,4
Agnes,North,2024-01-23,2024-01-29,10
Agnes,North,2024-01-23,2024-01-30,13
Agnes,North,2024-01-23,2024-01-31,7
Agnes,North,2024-01-23,2024-02-01,9
Agnes,North,2024-01-23,2024-02-02,3
Agnes,North,2024-01-23,2024-02-03,1
Agnes,North,2024-01-23,2024-02-05,3
Agnes,North,2024-01-23,2024-02-06,3
Agnes,North,2024-01-23,2024-02-08,1
Agnes,North,2024-01-23,2024-02-12,1
Agnes,North,2024-01-23,2024-02-13,1
Agnes,North,2024-01-23,2024-02-15,1
Agnes,North,2024-01-23,2024-02-19,1
Agnes,North,2024-01-23,2024-02-29,1
Agnes,North,2024-01-24,2024-01-24,2
Agnes,North,2024-01-24,2024-01-25,6
Agnes,North,2024-01-24,2024-01-26,8
Agnes,North,2024-01-24,2024-01-27,5
Agnes,North,2024-01-24,2024-01-29,7
Agnes,North,2024-01-24,2024-01-30,3
Agnes,North,2024-01-24,2024-01-31,3
Agnes,North,2024-01-24,2024-02-02,1
Agnes,North,2024-01-24,2024-02-03,2
Agnes,North,2024-01-24,2024-02-05,3
Agnes,North,2024-01-24,2024-02-06,2
Agnes,North,2024-01-24,2024-02-08,1
Agnes,North,2024-01-24,2024-02-09,1
Agnes,North,2024-01-24,2024-03-06,1
Agnes,Valley,2024-01-22,2024-01-22,8
Agnes,Valley,2024-01-22,2024-01-23,28
Agnes,Valley,2024-01-22,2024-01-24,26
Agnes,Valley,2024-01-22,2024-01-25,19
Agnes,Valley,2024-01-22,2024-01-26,19
Agnes,Valley,2024-01-22,2024-01-27,2
Agnes,Valley,2024-01-22,2024-01-28,4
Agnes,Valley,2024-01-22,2024-01-29,8
Agnes,Valley,2024-01-22,2024-01-30,6
Agnes,Valley,2024-01-22,2024-01-31,7
Agnes,Valley,2024-01-22,2024-02-01,2
Agnes,Valley,2024-01-22,2024-02-02,5
Agnes,Valley,2024-01-22,2024-02-03,1
Agnes,Valley,2024-01-22,2024-02-04,2
Agnes,Valley,2024-01-22,2024-02-05,5
Agnes,Valley,2024-01-22,2024-02-06,1
Agnes,Valley,2024-01-22,2024-02-07,1
Agnes,Valley,2024-01-22,2024-02-09,1
Agnes,Valley,2024-01-22,2024-02-13,2
Agnes,Valley,2024-01-22,2024-02-16,1
Agnes,Valley,2024-01-22,2024-02-19,1
Agnes,Valley,2024-01-22,2024-02-21,1
Agnes,Valley,2024-01-23,2024-01-23,5
Agnes,Valley,2024-01-23,2024-01-24,20
Agnes,Valley,2024-01-23,2024-01-25,23
Agnes,Valley,2024-01-23,2024-01-26,16
Agnes,Valley,2024-01-23,2024-01-27,4
Agnes,Valley,2024-01-23,2024-01-28,4
Agnes,Valley,2024-01-23,2024-01-29,10
Agnes,Valley,2024-01-23,2024-01-30,7
Agnes,Valley,2024-01-23,2024-01-31,6
Agnes,Valley,2024-01-23,2024-02-01,5
Agnes,Valley,2024-01-23,2024-02-02,5
Agnes,Valley,2024-01-23,2024-02-04,1
Agnes,Valley,2024-01-23,2024-02-05,3
Agnes,Valley,2024-01-23,2024-02-06,1
Agnes,Valley,2024-01-23,2024-02-09,1
Agnes,Valley,2024-01-23,2024-02-10,1
Agnes,Valley,2024-01-23,2024-02-12,2
Agnes,Valley,2024-01-23,2024-02-13,1
Agnes,Valley,2024-01-23,2024-03-20,1
Agnes,Valley,2024-01-24,2024-01-24,2
Agnes,Valley,2024-01-24,2024-01-25,11
Agnes,Valley,2024-01-24,2024-01-26,3
Agnes,Valley,2024-01-24,2024-01-27,1
Agnes,Valley,2024-01-24,2024-01-28,1
Agnes,Valley,2024-01-24,2024-01-29,5
Agnes,Valley,2024-01-24,2024-01-30,3
Agnes,Valley,2024-01-24,2024-02-01,1
Agnes,Valley,2024-01-24,2024-02-05,1
Agnes,Valley,2024-01-24,2024-02-06,1
Agnes,Valley,2024-01-24,2024-02-09,2
Agnes,Valley,2024-01-24,2024-02-15,1
Agnes,Valley,2024-01-24,2024-02-16,1
Bram,Coast,2024-10-17,2024-10-17,21
Bram,Coast,2024-10-17,2024-10-18,104
Bram,Coast,2024-10-17,2024-10-19,23
Bram,Coast,2024-10-17,2024-10-20,23
Bram,Coast,2024-10-17,2024-10-21,110
Bram,Coast,2024-10-17,2024-10-22,48
Bram,Coast,2024-10-17,2024-10-23,53
Bram,Coast,2024-10-17,2024-10-24,30
Bram,Coast,2024-10-17,2024-10-25,24
Bram,Coast,2024-10-17,2024-10-26,2
Bram,Coast,2024-10-17,2024-10-27,3
Bram,Coast,2024-10-17,2024-10-28,34
Bram,Coast,2024-10-17,2024-10-29,12
Bram,Coast,2024-10-17,2024-10-30,12
Bram,Coast,2024-10-17,2024-10-31,10
Bram,Coast,2024-10-17,2024-11-01,11
Bram,Coast,2024-10-17,2024-11-02,2
Bram,Coast,2024-10-17,2024-11-03,2
Bram,Coast,2024-10-17,2024-11-04,8
Bram,Coast,2024-10-17,2024-11-05,5
Bram,Coast,2024-10-17,2024-11-06,1
Bram,Coast,2024-10-17,2024-11-07,6
Bram,Coast,2024-10-17,2024-11-08,1
Bram,Coast,2024-10-17,2024-11-11,4
Bram,Coast,2024-10-17,2024-11-12,1
Bram,Coast,2024-10-17,2024-11-15,1
Bram,Coast,2024-10-17,2024-11-18,1
Bram,Coast,2024-10-17,2024-11-19,1
Bram,Coast,2024-10-17,2024-11-24,2
Bram,Coast,2024-10-17,2024-11-26,3
Bram,Coast,2024-10-17,2024-11-29,2
Bram,Coast,2024-10-17,2024-12-04,1
Bram,Coast,2024-10-17,2024-12-10,1
Bram,Coast,2024-10-18,2024-10-18,15
Bram,Coast,2024-10-18,2024-10-19,14
Bram,Coast,2024-10-18,2024-10-20,27
Bram,Coast,2024-10-18,2024-10-21,101
Bram,Coast,2024-10-18,2024-10-22,53
Bram,Coast,2024-10-18,2024-10-23,39
Bram,Coast,2024-10-18,2024-10-24,34
Bram,Coast,2024-10-18,2024-10-25,28
Bram,Coast,2024-10-18,2024-10-26,1
Bram,Coast,2024-10-18,2024-10-27,5
Bram,Coast,2024-10-18,2024-10-28,26
Bram,Coast,2024-10-18,2024-10-29,12
Bram,Coast,2024-10-18,2024-10-30,15
Bram,Coast,2024-10-18,2024-10-31,10
Bram,Coast,2024-10-18,2024-11-01,9
Bram,Coast,2024-10-18,2024-11-02,2
Bram,Coast,2024-10-18,2024-11-03,2
Bram,Coast,2024-10-18,2024-11-04,10
Bram,Coast,2024-10-18,2024-11-05,1
Bram,Coast,2024-10-18,2024-11-06,6
Bram,Coast,2024-10-18,2024-11-07,2
Bram,Coast,2024-10-18,2024-11-08,1
Bram,Coast,2024-10-18,2024-11-11,3
Bram,Coast,2024-10-18,2024-11-12,4
Bram,Coast,2024-10-18,2024-11-13,2
Bram,Coast,2024-10-18,2024-11-18,1
Bram,Coast,2024-10-18,2024-11-20,2
Bram,Coast,2024-10-18,2024-12-02,2
Bram,Coast,2024-10-18,2024-12-04,1
Bram,Coast,2024-10-18,2024-12-05,2
Bram,Coast,2024-10-18,2024-12-09,2
Bram,Coast,2024-10-19,2024-10-19,2
Bram,Coast,2024-10-19,2024-10-20,6
Bram,Coast,2024-10-19,2024-10-21,22
Bram,Coast,2024-10-19,2024-10-22,16
Bram,Coast,2024-10-19,2024-10-23,9
Bram,Coast,2024-10-19,2024-10-24,5
Bram,Coast,2024-10-19,2024-10-25,6
Bram,Coast,2024-10-19,2024-10-26,1
Bram,Coast,2024-10-19,2024-10-28,11
Bram,Coast,2024-10-19,2024-10-29,5
Bram,Coast,2024-10-19,2024-10-30,6
Bram,Coast,2024-10-19,2024-10-31,1
Bram,Coast,2024-10-19,2024-11-01,3
Bram,Coast,2024-10-19,2024-11-04,1
Bram,Coast,2024-10-19,2024-11-05,1
Bram,Coast,2024-10-19,2024-11-06,1
Bram,Coast,2024-10-19,2024-11-08,1
Bram,Coast,2024-10-19,2024-11-12,1
Bram,Coast,2024-10-19,2024-11-15,1
Bram,Coast,2024-10-19,2024-11-18,1
Bram,North,2024-10-17,2024-10-17,24
Bram,North,2024-10-17,2024-10-18,71
Bram,North,2024-10-17,2024-10-19,11
Bram,North,2024-10-17,2024-10-20,12
Bram,North,2024-10-17,2024-10-21,67
Bram,North,2024-10-17,2024-10-22,37
Bram,North,2024-10-17,2024-10-23,18
Bram,North,2024-10-17,2024-10-24,13
Bram,North,2024-10-17,2024-10-25,18
Bram,North,2024-10-17,2024-10-26,4
Bram,North,2024-10-17,2024-10-27,6
Bram,North,2024-10-17,2024-10-28,16
Bram,North,2024-10-17,2024-10-29,8
Bram,North,2024-10-17,2024-10-30,5
Bram,North,2024-10-17,2024-10-31,1
Bram,North,2024-10-17,2024-11-01,5
Bram,North,2024-10-17,2024-11-02,1
Bram,North,2024-10-17,2024-11-03,1
Bram,North,2024-10-17,2024-11-04,2
Bram,North,2024-10-17,2024-11-05,1
Bram,North,2024-10-17,2024-11-06,2
Bram,North,2024-10-17,2024-11-07,1
Bram,North,2024-10-17,2024-11-08,2
Bram,North,2024-10-17,2024-11-19,2
Bram,North,2024-10-17,2024-11-29,1
Bram,North,2024-10-18,2024-10-18,25
Bram,North,2024-10-18,2024-10-19,9
Bram,North,2024-10-18,2024-10-20,16
Bram,North,2024-10-18,2024-10-21,59
Bram,North,2024-10-18,2024-10-22,45
Bram,North,2024-10-18,2024-10-23,27
Bram,North,2024-10-18,2024-10-24,15
Bram,North,2024-10-18,2024-10-25,14
Bram,North,2024-10-18,2024-10-27,1
Bram,North,2024-10-18,2024-10-28,10
Bram,North,2024-10-18,2024-10-29,7
Bram,North,2024-10-18,2024-10-30,7
Bram,North,2024-10-18,2024-10-31,4
Bram,North,2024-10-18,2024-11-01,4
Bram,North,2024-10-18,2024-11-02,1
Bram,North,2024-10-18,2024-11-03,1
Bram,North,2024-10-18,2024-11-04,5
Bram,North,2024-10-18,2024-11-06,2
Bram,North,2024-10-18,2024-11-08,1
Bram,North,2024-10-18,2024-11-11,1
Bram,North,2024-10-18,2024-11-13,2
Bram,North,2024-10-18,2024-11-15,1
Bram,North,2024-10-18,2024-11-19,2
Bram,North,2024-10-18,2024-11-28,1
Bram,North,2024-10-19,2024-10-19,2
Bram,North,2024-10-19,2024-10-20,2
Bram,North,2024-10-19,2024-10-21,23
Bram,North,2024-10-19,2024-10-22,13
Bram,North,2024-10-19,2024-10-23,6
Bram,North,2024-10-19,2024-10-24,5
Bram,North,2024-10-19,2024-10-25,2
Bram,North,2024-10-19,2024-10-26,1
Bram,North,2024-10-19,2024-10-27,1
Bram,North,2024-10-19,2024-10-28,5
Bram,North,2024-10-19,2024-10-29,1
Bram,North,2024-10-19,2024-10-30,2
Bram,North,2024-10-19,2024-10-31,1
Bram,North,2024-10-19,2024-11-01,1
Bram,North,2024-10-19,2024-11-02,1
Bram,North,2024-10-19,2024-11-04,1
Bram,North,2024-10-19,2024-11-05,1
Bram,North,2024-10-19,2024-11-11,1
Bram,Valley,2024-10-17,2024-10-17,14
Bram,Valley,2024-10-17,2024-10-18,37
Bram,Valley,2024-10-17,2024-10-19,8
Bram,Valley,2024-10-17,2024-10-20,9
Bram,Valley,2024-10-17,2024-10-21,43
Bram,Valley,2024-10-17,2024-10-22,23
Bram,Valley,2024-10-17,2024-10-23,20
Bram,Valley,2024-10-17,2024-10-24,10
Bram,Valley,2024-10-17,2024-10-25,8
Bram,Valley,2024-10-17,2024-10-26,2
Bram,Valley,2024-10-17,2024-10-27,4
Bram,Valley,2024-10-17,2024-10-28,15
Bram,Valley,2024-10-17,2024-10-29,3
Bram,Valley,2024-10-17,2024-10-30,5
Bram,Valley,2024-10-17,2024-10-31,3
Bram,Valley,2024-10-17,2024-11-01,1
Bram,Valley,2024-10-17,2024-11-04,3
Bram,Valley,2024-10-17,2024-11-05,1
Bram,Valley,2024-10-17,2024-11-06,1
Bram,Valley,2024-10-17,2024-11-08,1
Bram,Valley,2024-10-17,2024-11-11,2
Bram,Valley,2024-10-17,2024-11-13,1
Bram,Valley,2024-10-17,2024-11-18,1
Bram,Valley,2024-10-17,2024-11-19,1
Bram,Valley,2024-10-17,2024-11-20,1
Bram,Valley,2024-10-18,2024-10-18,14
Bram,Valley,2024-10-18,2024-10-19,6
Bram,Valley,2024-10-18,2024-10-20,11
Bram,Valley,2024-10-18,2024-10-21,46
Bram,Valley,2024-10-18,2024-10-22,28
Bram,Valley,2024-10-18,2024-10-23,13
Bram,Valley,2024-10-18,2024-10-24,13
Bram,Valley,2024-10-18,2024-10-25,10
Bram,Valley,2024-10-18,2024-10-26,3
Bram,Valley,2024-10-18,2024-10-28,7
Bram,Valley,2024-10-18,2024-10-29,4
Bram,Valley,2024-10-18,2024-10-30,2
Bram,Valley,2024-10-18,2024-10-31,1
Bram,Valley,2024-10-18,2024-11-01,2
Bram,Valley,2024-10-18,2024-11-04,7
Bram,Valley,2024-10-18,2024-11-06,1
Bram,Valley,2024-10-18,2024-11-07,3
Bram,Valley,2024-10-18,2024-11-08,1
Bram,Valley,2024-10-18,2024-11-11,1
Bram,Valley,2024-10-18,2024-11-15,1
Bram,Valley,2024-10-18,2024-11-20,1
Bram,Valley,2024-10-18,2024-11-21,1
Bram,Valley,2024-10-19,2024-10-19,2
Bram,Valley,2024-10-19,2024-10-20,1
Bram,Valley,2024-10-19,2024-10-21,9
Bram,Valley,2024-10-19,2024-10-22,9
Bram,Valley,2024-10-19,2024-10-23,3
Bram,Valley,2024-10-19,2024-10-24,5
Bram,Valley,2024-10-19,2024-10-25,4
Bram,Valley,2024-10-19,2024-10-28,4
Bram,Valley,2024-10-19,2024-10-29,1
Bram,Valley,2024-10-19,2024-10-30,2
Bram,Valley,2024-10-19,2024-10-31,2
Bram,Valley,2024-10-19,2024-11-01,1
Bram,Valley,2024-10-19,2024-11-06,1
Bram,Valley,2024-10-19,2024-11-11,1
Bram,Valley,2024-10-19,2024-12-13,1
Bram,Valley,2024-10-19,2024-12-17,1
Cora,Coast,2025-12-22,2025-12-22,2
Cora,Coast,2025-12-22,2025-12-23,18
Cora,Coast,2025-12-22,2025-12-24,22
Cora,Coast,2025-12-22,2025-12-25,10
Cora,Coast,2025-12-22,2025-12-26,10
Cora,Coast,2025-12-22,2025-12-27,4
Cora,Coast,2025-12-22,2025-12-28,7
Cora,Coast,2025-12-22,2025-12-29,45
Cora,Coast,2025-12-22,2025-12-30,22
Cora,Coast,2025-12-22,2025-12-31,27
Cora,Coast,2025-12-22,2026-01-01,4
Cora,Coast,2025-12-22,2026-01-02,27
Cora,Coast,2025-12-22,2026-01-03,2
Cora,Coast,2025-12-22,2026-01-04,5
Cora,Coast,2025-12-22,2026-01-05,28
Cora,Coast,2025-12-22,2026-01-06,16
Cora,Coast,2025-12-22,2026-01-07,12
Cora,Coast,2025-12-22,2026-01-08,14
Cora,Coast,2025-12-22,2026-01-09,9
Cora,Coast,2025-12-22,2026-01-10,1
Cora,Coast,2025-12-22,2026-01-11,4
Cora,Coast,2025-12-22,2026-01-12,17
Cora,Coast,2025-12-22,2026-01-13,10
Cora,Coast,2025-12-22,2026-01-14,6
Cora,Coast,2025-12-22,2026-01-15,7
Cora,Coast,2025-12-22,2026-01-16,8
Cora,Coast,2025-12-22,2026-01-18,3
Cora,Coast,2025-12-22,2026-01-19,6
Cora,Coast,2025-12-22,2026-01-20,7
Cora,Coast,2025-12-22,2026-01-21,5
Cora,Coast,2025-12-22,2026-01-22,7
Cora,Coast,2025-12-22,2026-01-23,3
Cora,Coast,2025-12-22,2026-01-26,6
Cora,Coast,2025-12-22,2026-01-27,6
Cora,Coast,2025-12-22,2026-01-28,3
Cora,Coast,2025-12-22,2026-01-29,7
Cora,Coast,2025-12-22,2026-01-30,1
Cora,Coast,2025-12-22,2026-01-31,1
Cora,Coast,2025-12-22,2026-02-02,8
Cora,Coast,2025-12-22,2026-02-03,2
Cora,Coast,2025-12-22,2026-02-04,1
Cora,Coast,2025-12-22,2026-02-05,2
Cora,Coast,2025-12-22,2026-02-06,3
Cora,Coast,2025-12-22,2026-02-07,1
Cora,Coast,2025-12-22,2026-02-08,1
Cora,Coast,2025-12-22,2026-02-09,2
Cora,Coast,2025-12-22,2026-02-10,3
Cora,Coast,2025-12-22,2026-02-12,1
Cora,Coast,2025-12-22,2026-02-16,2
Cora,Coast,2025-12-22,2026-02-18,2
Cora,Coast,2025-12-23,2025-12-23,4
Cora,Coast,2025-12-23,2025-12-24,15
Cora,Coast,2025-12-23,2025-12-25,7
Cora,Coast,2025-12-23,2025-12-26,5
Cora,Coast,2025-12-23,2025-12-27,7
Cora,Coast,2025-12-23,2025-12-28,8
Cora,Coast,2025-12-23,2025-12-29,38
Cora,Coast,2025-12-23,2025-12-30,23
Cora,Coast,2025-12-23,2025-12-31,11
Cora,Coast,2025-12-23,2026-01-01,6
Cora,Coast,2025-12-23,2026-01-02,26
Cora,Coast,2025-12-23,2026-01-03,1
Cora,Coast,2025-12-23,2026-01-04,7
Cora,Coast,2025-12-23,2026-01-05,21
Cora,Coast,2025-12-23,2026-01-06,18
Cora,Coast,2025-12-23,2026-01-07,13
Cora,Coast,2025-12-23,2026-01-08,18
Cora,Coast,2025-12-23,2026-01-09,4
Cora,Coast,2025-12-23,2026-01-10,1
Cora,Coast,2025-12-23,2026-01-11,3
Cora,Coast,2025-12-23,2026-01-12,14
Cora,Coast,2025-12-23,2026-01-13,8
Cora,Coast,2025-12-23,2026-01-14,9
Cora,Coast,2025-12-23,2026-01-15,5
Cora,Coast,2025-12-23,2026-01-16,7
Cora,Coast,2025-12-23,2026-01-17,2
Cora,Coast,2025-12-23,2026-01-18,1
Cora,Coast,2025-12-23,2026-01-19,8
Cora,Coast,2025-12-23,2026-01-20,6
Cora,Coast,2025-12-23,2026-01-21,5
Cora,Coast,2025-12-23,2026-01-22,2
Cora,Coast,2025-12-23,2026-01-23,7
Cora,Coast,2025-12-23,2026-01-24,1
Cora,Coast,2025-12-23,2026-01-25,1
Cora,Coast,2025-12-23,2026-01-26,5
Cora,Coast,2025-12-23,2026-01-27,2
Cora,Coast,2025-12-23,2026-01-28,3
Cora,Coast,2025-12-23,2026-01-29,3
Cora,Coast,2025-12-23,2026-01-30,2
Cora,Coast,2025-12-23,2026-02-02,1
Cora,Coast,2025-12-23,2026-02-03,1
Cora,Coast,2025-12-23,2026-02-04,4
Cora,Coast,2025-12-23,2026-02-05,2
Cora,Coast,2025-12-23,2026-02-08,1
Cora,Coast,2025-12-23,2026-02-09,2
Cora,Coast,2025-12-23,2026-02-10,1
Cora,Coast,2025-12-23,2026-02-13,1
Cora,Coast,2025-12-23,2026-02-14,1
Cora,Coast,2025-12-23,2026-02-16,2
Cora,Coast,2025-12-23,2026-02-18,3
Cora,Coast,2025-12-24,2025-12-26,2
Cora,Coast,2025-12-24,2025-12-27,1
Cora,Coast,2025-12-24,2025-12-28,5
Cora,Coast,2025-12-24,2025-12-29,13
Cora,Coast,2025-12-24,2025-12-30,4
Cora,Coast,2025-12-24,2025-12-31,2
Cora,Coast,2025-12-24,2026-01-01,1
Cora,Coast,2025-12-24,2026-01-02,10
Cora,Coast,2025-12-24,2026-01-03,3
Cora,Coast,2025-12-24,2026-01-04,2
Cora,Coast,2025-12-24,2026-01-05,4
Cora,Coast,2025-12-24,2026-01-06,1
Cora,Coast,2025-12-24,2026-01-07,2
Cora,Coast,2025-12-24,2026-01-08,4
Cora,Coast,2025-12-24,2026-01-11,1
Cora,Coast,2025-12-24,2026-01-12,4
Cora,Coast,2025-12-24,2026-01-13,1
Cora,Coast,2025-12-24,2026-01-14,2
Cora,Coast,2025-12-24,2026-01-15,3
Cora,Coast,2025-12-24,2026-01-16,2
Cora,Coast,2025-12-24,2026-01-18,1
Cora,Coast,2025-12-24,2026-01-19,3
Cora,Coast,2025-12-24,2026-01-20,2
Cora,Coast,2025-12-24,2026-01-21,2
Cora,Coast,2025-12-24,2026-01-22,2
Cora,Coast,2025-12-24,2026-01-26,2
Cora,Coast,2025-12-24,2026-01-29,1
Cora,Coast,2025-12-24,2026-02-02,1
Cora,Coast,2025-12-24,2026-02-04,1
Cora,Coast,2025-12-24,2026-02-05,1
Cora,Coast,2025-12-24,2026-02-06,1
Cora,Coast,2025-12-24,2026-02-13,1
Cora,Coast,2025-12-24,2026-02-17,1
Cora,Coast,2025-12-24,2026-02-20,2
Cora,North,2025-12-22,2025-12-22,4
Cora,North,2025-12-22,2025-12-23,30
Cora,North,2025-12-22,2025-12-24,32
Cora,North,2025-12-22,2025-12-25,4
Cora,North,2025-12-22,2025-12-26,5
Cora,North,2025-12-22,2025-12-27,7
Cora,North,2025-12-22,2025-12-28,7
Cora,North,2025-12-22,2025-12-29,28
Cora,North,2025-12-22,2025-12-30,17
Cora,North,2025-12-22,2025-12-31,13
Cora,North,2025-12-22,2026-01-01,1
Cora,North,2025-12-22,2026-01-02,27
Cora,North,2025-12-22,2026-01-03,3
Cora,North,2025-12-22,2026-01-04,5
Cora,North,2025-12-22,2026-01-05,11
Cora,North,2025-12-22,2026-01-06,10
Cora,North,2025-12-22,2026-01-07,4
Cora,North,2025-12-22,2026-01-08,6
Cora,North,2025-12-22,2026-01-09,6
Cora,North,2025-12-22,2026-01-11,1
Cora,North,2025-12-22,2026-01-12,8
Cora,North,2025-12-22,2026-01-13,6
Cora,North,2025-12-22,2026-01-14,1
Cora,North,2025-12-22,2026-01-15,4
Cora,North,2025-12-22,2026-01-16,4
Cora,North,2025-12-22,2026-01-17,1
Cora,North,2025-12-22,2026-01-18,1
Cora,North,2025-12-22,2026-01-19,3
Cora,North,2025-12-22,2026-01-20,1
Cora,North,2025-12-22,2026-01-21,5
Cora,North,2025-12-22,2026-01-22,2
Cora,North,2025-12-22,2026-01-24,1
Cora,North,2025-12-22,2026-01-26,1
Cora,North,2025-12-22,2026-01-27,1
Cora,North,2025-12-22,2026-01-28,3
Cora,North,2025-12-22,2026-01-29,1
Cora,North,2025-12-22,2026-01-30,3
Cora,North,2025-12-22,2026-02-02,2
Cora,North,2025-12-22,2026-02-03,2
Cora,North,2025-12-22,2026-02-11,1
Cora,North,2025-12-22,2026-02-13,1
Cora,North,2025-12-22,2026-02-20,1
Cora,North,2025-12-23,2025-12-23,3
Cora,North,2025-12-23,2025-12-24,14
Cora,North,2025-12-23,2025-12-25,7
Cora,North,2025-12-23,2025-12-26,3
Cora,North,2025-12-23,2025-12-27,2
Cora,North,2025-12-23,2025-12-28,3
Cora,North,2025-12-23,2025-12-29,36
Cora,North,2025-12-23,2025-12-30,11
Cora,North,2025-12-23,2025-12-31,18
Cora,North,2025-12-23,2026-01-01,2
Cora,North,2025-12-23,2026-01-02,16
Cora,North,2025-12-23,2026-01-03,2
Cora,North,2025-12-23,2026-01-04,1
Cora,North,2025-12-23,2026-01-05,21
Cora,North,2025-12-23,2026-01-06,5
Cora,North,2025-12-23,2026-01-07,6
Cora,North,2025-12-23,2026-01-08,6
Cora,North,2025-12-23,2026-01-09,3
Cora,North,2025-12-23,2026-01-12,4
Cora,North,2025-12-23,2026-01-13,2
Cora,North,2025-12-23,2026-01-14,4
Cora,North,2025-12-23,2026-01-15,1
Cora,North,2025-12-23,2026-01-16,3
Cora,North,2025-12-23,2026-01-17,1
Cora,North,2025-12-23,2026-01-18,1
Cora,North,2025-12-23,2026-01-19,4
Cora,North,2025-12-23,2026-01-20,1
Cora,North,2025-12-23,2026-01-21,2
Cora,North,2025-12-23,2026-01-23,1
Cora,North,2025-12-23,2026-01-24,1
Cora,North,2025-12-23,2026-01-25,1
Cora,North,2025-12-23,2026-01-26,2
Cora,North,2025-12-23,2026-01-27,2
Cora,North,2025-12-23,2026-01-28,1
Cora,North,2025-12-23,2026-01-29,1
Cora,North,2025-12-23,2026-02-02,1
Cora,North,2025-12-23,2026-02-04,1
Cora,North,2025-12-23,2026-02-10,2
Cora,North,2025-12-23,2026-02-12,1
Cora,North,2025-12-23,2026-02-14,1
Cora,North,2025-12-23,2026-02-16,1
Cora,North,2025-12-24,2025-12-24,2
Cora,North,2025-12-24,2025-12-25,2
Cora,North,2025-12-24,2025-12-26,1
Cora,North,2025-12-24,2025-12-27,1
Cora,North,2025-12-24,2025-12-28,3
Cora,North,2025-12-24,2025-12-29,6
Cora,North,2025-12-24,2025-12-30,9
Cora,North,2025-12-24,2025-12-31,3
Cora,North,2025-12-24,2026-01-01,3
Cora,North,2025-12-24,2026-01-02,5
Cora,North,2025-12-24,2026-01-03,1
Cora,North,2025-12-24,2026-01-04,2
Cora,North,2025-12-24,2026-01-05,3
Cora,North,2025-12-24,2026-01-07,1
Cora,North,2025-12-24,2026-01-08,1
Cora,North,2025-12-24,2026-01-09,1
Cora,North,2025-12-24,2026-01-14,2
Cora,North,2025-12-24,2026-01-16,2
Cora,North,2025-12-24,2026-01-20,2
Cora,North,2025-12-24,2026-01-27,1
Cora,North,2025-12-24,2026-01-28,1
Cora,North,2025-12-24,2026-02-02,1
Cora,Valley,2025-12-22,2025-12-22,1
Cora,Valley,2025-12-22,2025-12-23,14
Cora,Valley,2025-12-22,2025-12-24,14
Cora,Valley,2025-12-22,2025-12-25,3
Cora,Valley,2025-12-22,2025-12-26,3
Cora,Valley,2025-12-22,2025-12-27,3
Cora,Valley,2025-12-22,2025-12-28,2
Cora,Valley,2025-12-22,2025-12-29,21
Cora,Valley,2025-12-22,2025-12-30,9
Cora,Valley,2025-12-22,2025-12-31,7
Cora,Valley,2025-12-22,2026-01-01,4
Cora,Valley,2025-12-22,2026-01-02,11
Cora,Valley,2025-12-22,2026-01-03,4
Cora,Valley,2025-12-22,2026-01-04,1
Cora,Valley,2025-12-22,2026-01-05,16
Cora,Valley,2025-12-22,2026-01-06,6
Cora,Valley,2025-12-22,2026-01-07,6
Cora,Valley,2025-12-22,2026-01-08,2
Cora,Valley,2025-12-22,2026-01-09,16
Cora,Valley,2025-12-22,2026-01-11,1
Cora,Valley,2025-12-22,2026-01-12,8
Cora,Valley,2025-12-22,2026-01-13,2
Cora,Valley,2025-12-22,2026-01-14,4
Cora,Valley,2025-12-22,2026-01-15,5
Cora,Valley,2025-12-22,2026-01-16,4
Cora,Valley,2025-12-22,2026-01-17,1
Cora,Valley,2025-12-22,2026-01-19,3
Cora,Valley,2025-12-22,2026-01-21,4
Cora,Valley,2025-12-22,2026-01-22,1
Cora,Valley,2025-12-22,2026-01-23,2
Cora,Valley,2025-12-22,2026-01-26,1
Cora,Valley,2025-12-22,2026-01-27,1
Cora,Valley,2025-12-22,2026-01-28,1
Cora,Valley,2025-12-22,2026-01-29,3
Cora,Valley,2025-12-22,2026-02-02,1
Cora,Valley,2025-12-22,2026-02-04,1
Cora,Valley,2025-12-22,2026-02-06,2
Cora,Valley,2025-12-22,2026-02-18,1
Cora,Valley,2025-12-23,2025-12-23,3
Cora,Valley,2025-12-23,2025-12-24,7
Cora,Valley,2025-12-23,2025-12-25,8
Cora,Valley,2025-12-23,2025-12-26,3
Cora,Valley,2025-12-23,2025-12-27,5
Cora,Valley,2025-12-23,2025-12-28,5
Cora,Valley,2025-12-23,2025-12-29,12
Cora,Valley,2025-12-23,2025-12-30,10
Cora,Valley,2025-12-23,2025-12-31,11
Cora,Valley,2025-12-23,2026-01-01,1
Cora,Valley,2025-12-23,2026-01-02,3
Cora,Valley,2025-12-23,2026-01-03,1
Cora,Valley,2025-12-23,2026-01-04,3
Cora,Valley,2025-12-23,2026-01-05,12
Cora,Valley,2025-12-23,2026-01-06,5
Cora,Valley,2025-12-23,2026-01-07,3
Cora,Valley,2025-12-23,2026-01-08,2
Cora,Valley,2025-12-23,2026-01-09,2
Cora,Valley,2025-12-23,2026-01-10,1
Cora,Valley,2025-12-23,2026-01-12,5
Cora,Valley,2025-12-23,2026-01-13,3
Cora,Valley,2025-12-23,2026-01-14,4
Cora,Valley,2025-12-23,2026-01-15,3
Cora,Valley,2025-12-23,2026-01-16,1
Cora,Valley,2025-12-23,2026-01-18,2
Cora,Valley,2025-12-23,2026-01-19,2
Cora,Valley,2025-12-23,2026-01-20,1
Cora,Valley,2025-12-23,2026-01-21,1
Cora,Valley,2025-12-23,2026-01-22,1
Cora,Valley,2025-12-23,2026-01-23,2
Cora,Valley,2025-12-23,2026-01-24,1
Cora,Valley,2025-12-23,2026-01-25,1
Cora,Valley,2025-12-23,2026-01-26,1
Cora,Valley,2025-12-23,2026-01-27,2
Cora,Valley,2025-12-23,2026-01-28,2
Cora,Valley,2025-12-23,2026-01-30,1
Cora,Valley,2025-12-23,2026-02-02,1
Cora,Valley,2025-12-23,2026-02-09,3
Cora,Valley,2025-12-24,2025-12-24,1
Cora,Valley,2025-12-24,2025-12-25,1
Cora,Valley,2025-12-24,2025-12-27,2
Cora,Valley,2025-12-24,2025-12-29,10
Cora,Valley,2025-12-24,2025-12-30,2
Cora,Valley,2025-12-24,2026-01-02,1
Cora,Valley,2025-12-24,2026-01-04,2
Cora,Valley,2025-12-24,2026-01-05,1
Cora,Valley,2025-12-24,2026-01-06,1
Cora,Valley,2025-12-24,2026-01-11,1
Cora,Valley,2025-12-24,2026-01-13,2
Cora,Valley,2025-12-24,2026-01-16,1
Cora,Valley,2025-12-24,2026-01-19,1
Cora,Valley,2025-12-24,2026-01-23,1
Cora,Valley,2025-12-24,2026-02-03,1
Cora,Valley,2025-12-24,2026-02-16,1
