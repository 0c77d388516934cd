scenario,chance
usual‎,100
never,0

college,rank,fee,required,worth,status,admit usual,admit never,aid usual,aid never
Oak,1,60,,80,,50,90,100,100
Elm,2,60,,80,,50,10,100,100
Ash,3,0,yes,10,applied,50,50,100,100
