kit,label,unit,lowest,tank,since,note
API,NO3,ppm,5,,2026-01-01,
API,ammonia,ppm,0.25,,2026-01-01,
Hach,NO3-N,mg/L,0.5,,2027-01-01,counts only the nitrogen
shop,NO3,ppm,,,,used only where a reading names it
