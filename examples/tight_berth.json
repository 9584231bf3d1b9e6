{
  "ship": {
    "hydrostatics": [
      {"weight": 10000, "draft": 1.85, "balance_point": 9.6, "moment_to_trim": 700, "moment_to_heel": 3900},
      {"weight": 20000, "draft": 3.55, "balance_point": 9.2, "moment_to_trim": 770, "moment_to_heel": 4500},
      {"weight": 30000, "draft": 5.2, "balance_point": 8.7, "moment_to_trim": 815, "moment_to_heel": 4700},
      {"weight": 40000, "draft": 6.8, "balance_point": 8.1, "moment_to_trim": 850, "moment_to_heel": 4700},
      {"weight": 50000, "draft": 8.38, "balance_point": 7.3, "moment_to_trim": 895, "moment_to_heel": 4600},
      {"weight": 60000, "draft": 9.92, "balance_point": 6.3, "moment_to_trim": 955, "moment_to_heel": 4600},
      {"weight": 70000, "draft": 11.43, "balance_point": 5.1, "moment_to_trim": 1020, "moment_to_heel": 4700},
      {"weight": 80000, "draft": 12.9, "balance_point": 4.0, "moment_to_trim": 1070, "moment_to_heel": 4900},
      {"weight": 90000, "draft": 14.36, "balance_point": 3.1, "moment_to_trim": 1100, "moment_to_heel": 5200}
    ],
    "limits": {"max_draft": 12.93, "max_trim_by_head": 0.15, "max_trim_by_stern": 2.23, "max_list": 0.5, "max_end_draft": 13.01, "min_stern_draft": 4.78}
  },
  "start": {"weight": 20000, "forward": 0},
  "pours": [
    {"hold": "1", "weight": 2290, "forward": 76},
    {"hold": "1", "weight": 2300, "forward": 76},
    {"hold": "1", "weight": 2730, "forward": 76},
    {"hold": "1", "weight": 2590, "forward": 76},
    {"hold": "2", "weight": 2030, "forward": 53},
    {"hold": "2", "weight": 2490, "forward": 53},
    {"hold": "2", "weight": 1830, "forward": 53},
    {"hold": "2", "weight": 2220, "forward": 53},
    {"hold": "3", "weight": 2550, "forward": 30},
    {"hold": "3", "weight": 3140, "forward": 30},
    {"hold": "3", "weight": 2350, "forward": 30},
    {"hold": "4", "weight": 2790, "forward": 4},
    {"hold": "4", "weight": 2820, "forward": 4},
    {"hold": "4", "weight": 2990, "forward": 4},
    {"hold": "5", "weight": 1550, "forward": -21},
    {"hold": "5", "weight": 1230, "forward": -21},
    {"hold": "5", "weight": 1480, "forward": -21},
    {"hold": "5", "weight": 1110, "forward": -21},
    {"hold": "5", "weight": 1300, "forward": -21},
    {"hold": "5", "weight": 1530, "forward": -21},
    {"hold": "6", "weight": 1370, "forward": -45},
    {"hold": "6", "weight": 1520, "forward": -45},
    {"hold": "6", "weight": 1670, "forward": -45},
    {"hold": "6", "weight": 1530, "forward": -45},
    {"hold": "6", "weight": 1160, "forward": -45},
    {"hold": "6", "weight": 1320, "forward": -45},
    {"hold": "7", "weight": 1720, "forward": -71},
    {"hold": "7", "weight": 2360, "forward": -71},
    {"hold": "7", "weight": 1980, "forward": -71},
    {"hold": "7", "weight": 2250, "forward": -71}
  ]
}
