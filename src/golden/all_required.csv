scenario,chance
all,100

college,rank,fee,required,admit all,aid all
Oak,1,60,yes,50,100
Elm,2,60,yes,50,100
Fir,3,60,yes,50,100
