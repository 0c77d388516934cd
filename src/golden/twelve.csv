scenario,chance
strong,33.33
typical,33.33
weak,33.34

college,rank,fee,required,admit strong,aid strong,admit typical,aid typical,admit weak,aid weak
Larch College,100,25,yes,99,100,96,100,90,95
Alder University,1,90,,25,95,8,95,0.5,95
Juniper State,20,35.25,,97,55,90,40,70,20
Birch College,2,75,,45,90,20,85,4,80
Katsura Institute,30,0,,100,30,95,20,80,10
Cedar Tech,3,80,,65,70,35,55,10,40
Dogwood College,4,60,,85,80,55,60,20,35
Elm University,9,70,,90,70,70,50,35,30
Fir State,10,55,yes,95,90,80,85,50,80
Ginkgo College,11,0,,0,65,0,45,0,25
Hazel State,12,45,,99,100,95,100,85,95
Ironwood College,19,1000,,80,99.99,60,50,40,0.01
