scenario,chance
good,50
bad,50

college,rank,fee,required,status,admit good,admit bad,aid good,aid bad
Oak,1,60,,,60,0,100,100
Elm,2,60,,,40,30,100,100
Ash,3,40,,affordable,90,50,100,20
State,4,0,,,100,100,100,100
