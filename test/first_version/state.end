
1002237290 22078 8 2 4959
