scenario,chance
good,50
bad,50

college,rank,fee,required,admit good,admit bad,aid good,aid bad
Oak,1,60,,60,20,100,100
Elm,2,50,,100,100,100,100
Ash,3,0,,70,25,100,100
