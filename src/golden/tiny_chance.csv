scenario,chance
all,100

college,rank,fee,required,admit all,aid all
Oak,1,60,,0.01,10
State,2,40,,100,100
