scenario,chance
good,50
bad,50

college,rank,fee,required,status,admit good,admit bad,aid good,aid bad
Oak,1,60,,denied,60,20,100,100
Elm,2,50,,,80,50,100,100
Ash,3,40,,,70,20,100,100
