name,kind,station,price,capacity,offset
Hill Farm,pit,1500,2.50,"6,000",80
Gravel Lane,pit,1850,4.25,,40
Old Quarry,tip,2450,0.75,"8,000",25
Marsh Field,tip,2150,2.40,,60
