{
  "ship": {
    "hydrostatics": [
      {"weight": 10000, "draft": 1.85, "balance_point": 9.6, "moment_to_trim": 700, "moment_to_heel": 3900},
      {"weight": 20000, "draft": 3.55, "balance_point": 9.2, "moment_to_trim": 770, "moment_to_heel": 4500},
      {"weight": 30000, "draft": 5.2, "balance_point": 8.7, "moment_to_trim": 815, "moment_to_heel": 4700},
      {"weight": 40000, "draft": 6.8, "balance_point": 8.1, "moment_to_trim": 850, "moment_to_heel": 4700},
      {"weight": 50000, "draft": 8.38, "balance_point": 7.3, "moment_to_trim": 895, "moment_to_heel": 4600},
      {"weight": 60000, "draft": 9.92, "balance_point": 6.3, "moment_to_trim": 955, "moment_to_heel": 4600},
      {"weight": 70000, "draft": 11.43, "balance_point": 5.1, "moment_to_trim": 1020, "moment_to_heel": 4700},
      {"weight": 80000, "draft": 12.9, "balance_point": 4.0, "moment_to_trim": 1070, "moment_to_heel": 4900},
      {"weight": 90000, "draft": 14.36, "balance_point": 3.1, "moment_to_trim": 1100, "moment_to_heel": 5200}
    ],
    "limits": {"max_draft": 12.2, "max_end_draft": 12.6, "min_stern_draft": 6, "max_trim_by_head": 0.5, "max_trim_by_stern": 2.5, "max_list": 4}
  },
  "start": {"weight": 32000, "forward": 5.5},
  "pours": [
    {"hold": "1", "weight": 2480, "forward": 74.9},
    {"hold": "1", "weight": 1810, "forward": 78.2},
    {"hold": "1", "weight": 2210, "forward": 78.5},
    {"hold": "1", "weight": 2060, "forward": 74.6},
    {"hold": "2", "weight": 2160, "forward": 56.8},
    {"hold": "2", "weight": 1890, "forward": 50.5},
    {"hold": "2", "weight": 1970, "forward": 51.9},
    {"hold": "2", "weight": 2220, "forward": 54.1},
    {"hold": "3", "weight": 1970, "forward": 29.1},
    {"hold": "3", "weight": 2660, "forward": 31.8},
    {"hold": "3", "weight": 1960, "forward": 29.5},
    {"hold": "3", "weight": 2220, "forward": 28.5},
    {"hold": "4", "weight": 1990, "forward": 7.3},
    {"hold": "4", "weight": 2270, "forward": 5.1},
    {"hold": "4", "weight": 1970, "forward": 5.9},
    {"hold": "4", "weight": 2510, "forward": 0.8},
    {"hold": "5", "weight": 2400, "forward": -21.3},
    {"hold": "5", "weight": 2380, "forward": -24.1},
    {"hold": "5", "weight": 1880, "forward": -18.5},
    {"hold": "5", "weight": 2680, "forward": -21.8},
    {"hold": "6", "weight": 1990, "forward": -47.8},
    {"hold": "6", "weight": 2370, "forward": -43.8},
    {"hold": "6", "weight": 2700, "forward": -42.0},
    {"hold": "6", "weight": 1840, "forward": -42.1},
    {"hold": "7", "weight": 2440, "forward": -71.5},
    {"hold": "7", "weight": 2520, "forward": -71.6},
    {"hold": "7", "weight": 1880, "forward": -71.3},
    {"hold": "7", "weight": 2390, "forward": -69.1}
  ],
  "ballast": [
    {"tank": "Fore peak", "weight": 2000, "forward": 103},
    {"tank": "Hold 4", "weight": 7500, "forward": 4, "hold": "4"},
    {"tank": "Aft peak", "weight": 1100, "forward": -102},
    {"tank": "Fwd P", "weight": 2050, "forward": 48.5, "starboard": -8},
    {"tank": "Fwd S", "weight": 2050, "forward": 48.5, "starboard": 8},
    {"tank": "Aft P", "weight": 2650, "forward": -45.3, "starboard": -8},
    {"tank": "Aft S", "weight": 2650, "forward": -45.3, "starboard": 8}
  ]
}
