scenario,chance
all,100

college,rank,fee,required,admit all,aid all
Oak,1,60,yes,50,100
Elm,2,50,yes,80,50
