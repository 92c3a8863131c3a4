table,value,factor
base,,515.00
building_age,0..9,0.88
building_age,10..29,1
building_age,30..59,1.15
building_age,60..,1.3
district,center,1.1
district,hillside,0.8
district,riverside,1.4
deductible,250,1.08
deductible,500,1
deductible,1000,0.9
deductible,2500,0.78
