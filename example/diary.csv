line,date,tank,test,kind,value,low,high,unit,problem,original
4,2027-01-03,Living room,NO3,range,,10,20,mg/L,,NO3 10-20 ppm  # between two colors
5,2027-01-03,Living room,ammonia,below,,,0.25,mg/L,,ammonia <0.25 ppm
6,2027-01-03,Living room,pH,exact,7.2,,,,,pH 7.2
9,2027-01-04,Reef,NO3,exact,11.0675,,,mg/L,,nitrate 2.5 mg/L as N
10,2027-01-04,Reef,NO3,below,,,2.2135,mg/L,,NO3-N <0.5 ppm
11,2027-01-04,Reef,KH,exact,7.84,,,dKH,,KH 140 ppm
12,2027-01-04,Reef,,,,,,,unclear_basis,nitrate 5 ppm  # the shop's kit
