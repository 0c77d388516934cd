scenario,chance
good,50
bad,50

college,rank,fee,required,status,admit good,admit bad,aid good,aid bad
Oak,1,60,,denied,60,20,100,100
Elm,2,70,,,80,50,100,100
Ash,3,50,,,85,70,100,100
Yew,4,0,,,50,40,100,100
Fir,5,0,,,90,80,100,100
