scenario,chance
strong,25
typical,50
weak,25

college,rank,fee,required,worth,status,admit strong,admit typical,admit weak,aid strong,aid typical,aid weak
Alder,1,90,,100,applied,25,8,1,95,95,95
Birch,2,75,,90,,45,20,4,90,85,80
Cedar,3,80,yes,80,Denied,65,35,10,70,55,40
Dogwood,4,60,,70,admitted,85,55,20,80,60,35
Elm,5,70,,70,UNAFFORDABLE,90,70,35,70,50,30
Fir,6,55,yes,40,,95,80,50,90,85,80
Hazel,7,45,,30,,99,95,85,100,100,95
