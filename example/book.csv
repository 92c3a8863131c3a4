policy,premium,building_age,new:building_age,district,deductible,requested:deductible
H-101,550.00,12,13,center,500,
H-102,510.00,29,30,riverside,500,1000
H-103,461.70,4,5,hillside,250,
H-104,640.00,41,42,airport,500,
