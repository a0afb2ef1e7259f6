time,arabic,english,french
08:00,2,1,1
08:15,2,1,1
08:30,2,1,1
08:45,2,1,1
09:00,3,1,1
09:15,3,1,1
09:30,3,1,1
09:45,3,1,1
10:00,3,2,1
10:15,3,2,1
10:30,3,2,1
10:45,3,2,1
11:00,3,2,1
11:15,3,2,1
11:30,3,2,1
11:45,3,2,1
12:00,5,2,2
12:15,5,2,2
12:30,5,2,2
12:45,5,2,2
13:00,4,3,2
13:15,4,3,2
13:30,4,3,2
13:45,4,3,2
14:00,4,3,2
14:15,4,3,2
14:30,4,3,2
14:45,4,3,2
15:00,4,3,1
15:15,4,3,1
15:30,4,3,1
15:45,4,3,1
16:00,3,2,1
16:15,3,2,1
16:30,3,2,1
16:45,3,2,1
17:00,2,1,1
17:15,2,1,1
17:30,2,1,1
17:45,2,1,1
18:00,1,1,1
18:15,1,1,1
18:30,1,1,1
18:45,1,1,1
19:00,1,1,1
19:15,1,1,1
19:30,1,1,1
19:45,1,1,1
