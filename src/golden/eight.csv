scenario,chance
strong,25
typical,50
weak,25

college,rank,fee,required,admit strong,admit typical,admit weak,aid strong,aid typical,aid weak
Alder University,1,90,,25,8,1,95,95,95
Birch College,2,75,,45,20,4,90,85,80
Cedar Tech,3,80,,65,35,10,70,55,40
Dogwood College,4,60,,85,55,20,80,60,35
Elm University,5,70,,90,70,35,70,50,30
Fir State,6,55,yes,95,80,50,90,85,80
Ginkgo College,7,0,,95,85,55,65,45,25
Hazel State,8,45,,99,95,85,100,100,95
