table,value,factor
base,,500.00
building_age,0..9,0.9
building_age,10..29,1
building_age,30..59,1.12
building_age,60..,1.25
district,center,1.1
district,hillside,0.95
district,riverside,1.05
deductible,250,1.08
deductible,500,1
deductible,1000,0.92
