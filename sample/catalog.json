{
  "vehicles": {
    "1RT0EARLY4K000001": {"model": "2004 Ridgeway 1500", "engine": "V6-3.8", "built": "2004-02-16"},
    "1RT0LATER5K000002": {"model": "2005 Ridgeway 1500", "engine": "V6-3.8", "built": "2005-09-01"},
    "1RT0SMALL5K000003": {"model": "2005 Ridgeway Scout", "engine": "L4-2.2", "built": "2005-03-10"}
  },
  "repairs": {
    "water pump": [
      {"fits": [{"engine": "V6-3.8"}], "parts": {"WP-100": 1, "GK-10": 1, "BT-8": 6}},
      {"fits": [{"engine": "L4-2.2"}], "parts": {"WP-900": 1, "BT-8": 4}}
    ],
    "thermostat": [
      {"fits": [{"engine": "V6-3.8"}], "parts": {"TH-20": 1, "BT-8": 2}}
    ]
  }
}
