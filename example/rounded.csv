line,date,tank,test,kind,value,low,high,unit,problem,original,kit
4,2026-12-27,Reef,NO3,exact,10,,,mg/L,,nitrate 10,API
5,2026-12-27,Reef,ammonia,below,,,0.3,mg/L,,ammonia 0,API
6,2026-12-27,Reef,pH,exact,8.1,,,,,pH 8.1,
9,2027-01-03,Reef,NO3,exact,11.1,,,mg/L,,nitrate 2.5  # the new kit,Hach
10,2027-01-03,Reef,NO3,exact,10,,,mg/L,,nitrate 10 [shop],shop
11,2027-01-03,Reef,ammonia,below,,,0.3,mg/L,,ammonia ND,API
