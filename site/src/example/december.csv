Month,District,Requests,Fixed on time,On-time rate,Backlog,Population,Requests per 1000
2026-01,Old Town,320,232,72.5%,171,48208,6.64
2026-01,Harborside,251,215,85.7%,113,31409,7.99
2026-01,Northgate,397,262,66.0%,247,86492,4.59
2026-01,Millbrook,102,93,91.2%,40,22820,4.47
2026-01,University,198,170,85.9%,90,57308,3.46
2026-01,The Heights,44,43,97.7%,16,12620,3.49
2026-02,Old Town,395,269,68.1%,218,48298,8.18
2026-02,Harborside,334,275,82.3%,129,31450,10.62
2026-02,Northgate,496,303,61.1%,320,86724,5.72
2026-02,Millbrook,131,119,90.8%,39,22820,5.74
2026-02,University,261,225,86.2%,93,57450,4.54
2026-02,The Heights,59,54,91.5%,16,12623,4.67
2026-03,Old Town,501,318,63.5%,296,48360,10.36
2026-03,Harborside,405,311,76.8%,170,31517,12.85
2026-03,Northgate,719,415,57.7%,462,86965,8.27
2026-03,Millbrook,163,135,82.8%,53,22844,7.14
2026-03,University,353,283,80.2%,128,57616,6.13
2026-03,The Heights,77,70,90.9%,19,12618,6.10
2026-04,Old Town,410,280,68.3%,291,48450,8.46
2026-04,Harborside,368,300,81.5%,169,31563,11.66
2026-04,Northgate,609,375,61.6%,477,87225,6.98
2026-04,Millbrook,154,134,87.0%,54,22867,6.73
2026-04,University,289,233,80.6%,132,57735,5.01
2026-04,The Heights,75,67,89.3%,21,12636,5.94
2026-05,Old Town,351,240,68.4%,269,48555,7.23
2026-05,Harborside,304,250,82.2%,154,31649,9.61
2026-05,Northgate,450,297,66.0%,411,87475,5.14
2026-05,Millbrook,110,,,43,22888,4.81
2026-05,University,229,198,86.5%,111,57905,3.95
2026-05,The Heights,59,58,98.3%,15,12637,4.67
2026-06,Old Town,266,202,75.9%,215,48667,5.47
2026-06,Harborside,221,197,89.1%,117,31693,6.97
2026-06,Northgate,406,272,67.0%,357,87718,4.63
2026-06,Millbrook,87,82,94.3%,32,22914,3.80
2026-06,University,185,166,89.7%,87,58069,3.19
2026-06,The Heights,41,40,97.6%,11,12634,3.25
2026-07,Old Town,229,175,76.4%,175,48760,4.70
2026-07,Harborside,210,182,86.7%,99,31763,6.61
2026-07,Northgate,343,244,71.1%,296,87957,3.90
2026-07,Millbrook,75,72,96.0%,24,22954,3.27
2026-07,University,178,163,91.6%,70,58194,3.06
2026-07,The Heights,36,35,97.2%,9,12652,2.85
2026-08,Old Town,221,174,78.7%,147,48845,4.52
2026-08,Harborside,205,182,88.8%,85,31830,6.44
2026-08,Northgate,310,222,71.6%,251,88166,3.52
2026-08,Millbrook,74,73,98.6%,18,22971,3.22
2026-08,University,161,154,95.7%,53,58346,2.76
2026-08,The Heights,36,35,97.2%,7,12681,2.84
2026-09,Old Town,241,182,75.5%,142,48904,4.93
2026-09,Harborside,227,199,87.7%,82,31899,7.12
2026-09,Northgate,391,269,68.8%,259,88413,4.42
2026-09,Millbrook,86,82,95.3%,18,23006,3.74
2026-09,University,173,161,93.1%,49,58491,2.96
2026-09,The Heights,39,38,97.4%,6,12668,3.08
2026-10,Old Town,323,244,75.5%,160,49018,6.59
2026-10,Harborside,255,219,85.9%,89,31953,7.98
2026-10,Northgate,457,319,69.8%,280,88642,5.16
2026-10,Millbrook,102,100,98.0%,17,23027,4.43
2026-10,University,208,186,89.4%,57,58631,3.55
2026-10,The Heights,50,49,98.0%,7,12674,3.95
2026-11,Old Town,300,222,74.0%,168,49084,6.11
2026-11,Harborside,302,266,88.1%,95,31982,9.44
2026-11,Northgate,497,353,71.0%,299,88888,5.59
2026-11,Millbrook,100,95,95.0%,19,23052,4.34
2026-11,University,245,221,90.2%,65,58784,4.17
2026-11,The Heights,57,56,98.2%,8,12681,4.49
2026-12,Old Town,381,274,71.9%,200,49209,7.74
2026-12,Harborside,320,267,83.4%,113,pending,
2026-12,Northgate,487,323,66.3%,324,89160,5.46
2026-12,Millbrook,128,120,93.8%,24,23081,5.55
2026-12,University,254,227,89.4%,72,58967,4.31
2026-12,The Heights,55,54,98.2%,8,12724,4.32
