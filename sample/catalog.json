{
  "vehicles": {
    "1RT0EARLY4K000001": {"model": "2004 Ridgeway 1500", "engine": "V6-3.8", "built": "2004-02-16"},
    "1RT0LATER5K000002": {"model": "2005 Ridgeway 1500", "engine": "V6-3.8", "built": "2005-09-01"},
    "1RT0SMALL5K000003": {"model": "2005 Ridgeway Scout", "engine": "L4-2.2", "built": "2005-03-10"}
  },
  "repairs": {
    "water pump": [
      {"fits": [{"engine": "V6-3.8"}], "parts": {"WP-100": 1, "GK-10": 1, "BT-8": 6}},
      {"fits": [{"engine": "L4-2.2"}], "parts": {"WP-900": 1, "BT-8": 4}}
    ],
    "thermostat": [
      {"fits": [{"engine": "V6-3.8"}], "parts": {"TH-20": 1, "BT-8": 2}}
    ]
  },
  "parts": {
    "WP-100": {
      "name": "Water pump",
      "replaced_by": [{"WP-200": 1}]
    },
    "WP-200": {
      "name": "Water pump",
      "replaced_by": [{"WP-300": 1}]
    },
    "WP-300": {
      "name": "Water pump, long snout",
      "fits": [{"engine": "V6-3.8", "from": "2005-09-01"}],
      "stock": {"on_hand": 1, "price": 58.00},
      "order": {"price": 50.00, "days": 1},
      "replaced_by": [{"WP-400": 1, "AD-40": 1}]
    },
    "WP-400": {
      "name": "Water pump, short snout",
      "fits": [{"engine": "V6-3.8"}],
      "stock": {"on_hand": 3, "price": 64.00},
      "order": {"price": 66.00, "days": 2}
    },
    "AD-40": {
      "name": "Pulley adapter",
      "fits": [{"engine": "V6-3.8"}],
      "stock": {"on_hand": 3, "price": 11.50},
      "order": {"price": 11.50, "days": 1}
    },
    "GK-10": {
      "name": "Pump gasket",
      "fits": [{"engine": "V6-3.8"}],
      "interchanges_with": ["FP-3510"]
    },
    "FP-3510": {
      "name": "Pump gasket, aftermarket",
      "fits": [{"engine": "V6-3.8"}],
      "stock": {"on_hand": 9, "price": 4.25}
    },
    "BT-8": {
      "name": "Bolt, M8 x 30",
      "fits": [{"engine": "*"}],
      "stock": {"on_hand": 200, "price": 0.80},
      "order": {"price": 0.50, "days": 3, "pack": 25}
    },
    "TH-20": {
      "name": "Thermostat",
      "fits": [{"engine": "V6-3.8"}],
      "stock": {"on_hand": 4, "price": 17.00}
    },
    "KT-1": {
      "name": "Water pump kit",
      "fits": [{"engine": "V6-3.8"}],
      "stock": {"on_hand": 2, "price": 74.00},
      "order": {"price": 68.00, "days": 5},
      "contains": {"WP-400": 1, "AD-40": 1, "GK-10": 1}
    },
    "KT-2": {
      "name": "Cooling service kit",
      "fits": [{"engine": "V6-3.8"}],
      "stock": {"on_hand": 1, "price": 89.00},
      "contains": {"WP-400": 1, "AD-40": 1, "GK-10": 1, "TH-20": 1, "BT-8": 8}
    },
    "WP-900": {
      "name": "Water pump",
      "fits": [{"engine": "L4-2.2"}],
      "stock": {"on_hand": 0, "price": 41.00},
      "order": {"price": 43.00, "days": 3}
    }
  }
}
