# Two tanks, and more kits than is wise.

2027-01-03 Living room
  NO3 10-20 ppm  # between two colors
  ammonia <0.25 ppm
  pH 7.2

2027-01-04 Reef
  nitrate 2.5 mg/L as N
  NO3-N <0.5 ppm
  KH 140 ppm
  nitrate 5 ppm  # the shop's kit
