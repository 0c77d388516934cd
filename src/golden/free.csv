scenario,chance
good,50
bad,50

college,rank,fee,required,worth,admit good,admit bad,aid good,aid bad
Oak,1,0,,80,60,60,100,100
Elm,2,0,,80,95,10,100,100
Ash,3,0,,80,10,90,100,100
