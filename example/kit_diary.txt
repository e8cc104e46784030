# The readings leave their units, bases and limits to kits.csv.

2026-12-27 Reef
  nitrate 10
  ammonia 0
  pH 8.1

2027-01-03 Reef
  nitrate 2.5  # the new kit
  nitrate 10 [shop]
  ammonia ND
