scenario,chance
strong,25
typical,50
weak,25

college,rank,fee,required,admit strong,admit typical,admit weak,aid strong,aid typical,aid weak
C1,1,60,,30,15,5,80,60,35
C2,2,60,,30,15,5,80,60,35
C3,3,60,,30,15,5,80,60,35
C4,4,60,,30,15,5,80,60,35
C5,5,60,,30,15,5,80,60,35
C6,6,60,,30,15,5,80,60,35
C7,7,60,,30,15,5,80,60,35
C8,8,60,,30,15,5,80,60,35
C9,9,60,,30,15,5,80,60,35
C10,10,60,,70,50,25,100,100,100
C11,11,60,,70,50,25,100,100,100
C12,12,60,,70,50,25,100,100,100
C13,13,60,,70,50,25,100,100,100
C14,14,60,,70,50,25,100,100,100
C15,15,60,,70,50,25,100,100,100
C16,16,60,,70,50,25,100,100,100
C17,17,60,,70,50,25,100,100,100
C18,18,60,,70,50,25,100,100,100
C19,19,60,,70,50,25,100,100,100
C20,20,60,,70,50,25,100,100,100
C21,21,60,,70,50,25,100,100,100
C22,22,60,,70,50,25,100,100,100
C23,23,60,,70,50,25,100,100,100
C24,24,60,,70,50,25,100,100,100
C25,25,60,,70,50,25,100,100,100
C26,26,60,,70,50,25,100,100,100
C27,27,60,,70,50,25,100,100,100
C28,28,60,,70,50,25,100,100,100
C29,29,60,,70,50,25,100,100,100
C30,30,60,,70,50,25,100,100,100
C31,31,60,,70,50,25,100,100,100
C32,32,60,,70,50,25,100,100,100
C33,33,60,,70,50,25,100,100,100
C34,34,60,,70,50,25,100,100,100
C35,35,60,,70,50,25,100,100,100
C36,36,60,,70,50,25,100,100,100
C37,37,60,,70,50,25,100,100,100
C38,38,60,,99,95,85,40,40,40
C39,39,60,,99,95,85,40,40,40
C40,40,60,,99,95,85,40,40,40
