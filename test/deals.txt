seed, the eight orders on the counter, yours, the computer's
0 14 19 21 28 34 40 43 48 49 47
1 14 18 23 27 34 36 41 47 42 48
2 11 19 21 29 34 37 44 47 46 42
3 14 19 22 28 33 37 42 49 34 50
4 12 20 23 30 32 39 43 49 38 31
5 12 19 24 30 33 39 43 50 38 37
6 14 20 25 26 31 36 41 50 48 49
7 14 17 25 30 35 40 41 46 33 38
8 15 19 23 30 32 37 43 49 46 48
9 11 17 21 29 35 39 44 48 40 33
10 15 18 21 26 33 37 45 46 42 47
11 12 16 22 28 31 37 43 50 35 44
12 12 20 25 30 32 37 44 50 45 41
13 12 19 25 26 34 38 41 48 39 43
14 14 19 25 30 32 39 42 49 45 41
15 14 18 22 26 33 37 45 50 48 41
16 15 16 25 26 35 39 45 48 38 31
17 14 19 25 30 34 40 45 50 43 41
18 14 19 22 30 33 38 45 49 37 50
19 14 18 21 27 34 39 42 49 35 38
20 14 16 23 27 32 36 45 48 41 31
21 11 20 24 27 34 36 45 48 33 50
22 15 16 21 26 31 37 41 48 39 43
23 13 17 22 27 31 40 45 49 48 47
24 15 20 24 30 35 36 41 46 42 31
25 15 17 22 26 32 39 42 46 31 43
26 12 18 22 26 31 38 45 46 35 37
27 12 19 23 29 35 37 42 48 31 41
28 12 18 21 27 34 37 43 49 44 47
29 14 16 25 29 34 38 42 48 32 50
30 11 16 22 30 35 36 42 50 33 34
31 14 18 23 28 35 38 44 48 34 41
32 14 17 22 26 31 36 43 49 32 44
33 12 19 21 30 31 39 45 48 38 33
34 14 18 23 30 34 38 41 50 39 40
35 12 18 24 29 31 36 44 47 35 37
36 14 20 23 26 32 38 44 49 36 48
37 11 18 24 30 34 37 45 46 35 48
38 11 16 21 29 32 36 42 49 44 31
39 11 18 22 29 31 37 41 49 50 39
