id,material,gross_grams,tare_grams,ph
S-1,soil,12.5,2.5,6.8
S-2,water,3.0,4.5,15
S-2,sand,heavy,1.0,
