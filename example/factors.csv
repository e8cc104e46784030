label,unit,multiply_by,to_label,to_unit,note
NO3,mg/L,1,NO3,mg/L,
NO3,ppm,1,NO3,mg/L,1 ppm is 1 mg/L in fresh water
NO3-N,mg/L,4.427,NO3,mg/L,the ion weighs 62.004 and its nitrogen 14.007
NO3-N,ppm,4.427,NO3,mg/L,
NO2,mg/L,1,NO2,mg/L,
NO2,ppm,1,NO2,mg/L,
NO2-N,mg/L,3.284,NO2,mg/L,
NO2-N,ppm,3.284,NO2,mg/L,
ammonia,mg/L,1,ammonia,mg/L,
ammonia,ppm,1,ammonia,mg/L,
PO4,mg/L,1,PO4,mg/L,
PO4,ppm,1,PO4,mg/L,
PO4,ppb,0.001,PO4,mg/L,
KH,dKH,1,KH,dKH,
KH,ppm,0.056,KH,dKH,as CaCO3
KH,meq/L,2.8,KH,dKH,
GH,dGH,1,GH,dGH,
GH,ppm,0.056,GH,dGH,as CaCO3
pH,,1,pH,,
