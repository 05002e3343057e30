factor,up_to_percent,deduct_percent
impurities,1,0
impurities,2,1
impurities,4,3
moisture,14,0
moisture,15,1.5
moisture,16,3
moisture,18,6
damage,8,0
damage,10,2
damage,15,7
