
1227904885 13799 24 2 4785
