{"batch": "1", "calls": [
  {"id": "car", "method": "identify_vehicle", "args": {"vin": "1RT0EARLY4K000001"}},
  {"id": "job", "method": "list_parts", "args": {"vehicle": "@car", "repair": "water pump"}},
  {"id": "set", "method": "find_set", "args": {"vehicle": "@car", "parts": ["@job"]}},
  {"id": "typo", "method": "identify_vehicle", "args": {"vin": "1RT0"}}
]}
