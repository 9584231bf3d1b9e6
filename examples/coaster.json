{
  "ship": {
    "hydrostatics": [
      {"weight": 2000, "draft": 2.10, "balance_point": 1.2, "moment_to_trim": 62, "moment_to_heel": 95},
      {"weight": 4000, "draft": 3.95, "balance_point": 0.8, "moment_to_trim": 74, "moment_to_heel": 118},
      {"weight": 6000, "draft": 5.70, "balance_point": 0.1, "moment_to_trim": 88, "moment_to_heel": 136},
      {"weight": 8000, "draft": 7.35, "balance_point": -0.7, "moment_to_trim": 101, "moment_to_heel": 160}
    ],
    "limits": {"max_draft": 6.8, "max_end_draft": 6.8, "max_trim_by_head": 1.0, "max_trim_by_stern": 2.5, "max_list": 3.0}
  },
  "start": {"weight": 2400, "forward": -3.5},
  "pours": [
    {"hold": "1", "weight": 700, "forward": 24},
    {"hold": "1", "weight": 700, "forward": 24},
    {"hold": "2", "weight": 900, "forward": 3, "starboard": 0.3},
    {"hold": "2", "weight": 900, "forward": 3, "starboard": -0.3},
    {"hold": "3", "weight": 800, "forward": -22},
    {"hold": "3", "weight": 800, "forward": -22}
  ]
}
