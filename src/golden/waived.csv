scenario,chance
strong,25
typical,50
weak,25

college,rank,fee,required,admit strong,admit typical,admit weak,aid strong,aid typical,aid weak
C1,1,0,,20.70,10.35,4.14,90,90,90
C2,2,0,,21.40,10.70,4.28,90,90,90
C3,3,0,,22.10,11.05,4.42,90,90,90
C4,4,0,,22.80,11.40,4.56,90,90,90
C5,5,0,,23.50,11.75,4.70,90,90,90
C6,6,0,,20.20,10.10,4.04,90,90,90
C7,7,0,,20.90,10.45,4.18,90,90,90
C8,8,0,,21.60,10.80,4.32,90,90,90
C9,9,0,,22.30,11.15,4.46,90,90,90
C10,10,0,,23,11.50,4.60,90,90,90
C11,11,0,,23.70,11.85,4.74,90,90,90
C12,12,0,,20.40,10.20,4.08,90,90,90
C13,13,0,,21.10,10.55,4.22,90,90,90
C14,14,0,,21.80,10.90,4.36,90,90,90
C15,15,0,,22.50,11.25,4.50,90,90,90
C16,16,0,,23.20,11.60,4.64,90,90,90
C17,17,0,,23.90,11.95,4.78,90,90,90
C18,18,0,,20.60,10.30,4.12,90,90,90
C19,19,0,,21.30,10.65,4.26,90,90,90
C20,20,0,,22,11,4.40,90,90,90
C21,21,0,,22.70,11.35,4.54,90,90,90
C22,22,0,,23.40,11.70,4.68,90,90,90
C23,23,0,,20.10,10.05,4.02,90,90,90
C24,24,0,,20.80,10.40,4.16,90,90,90
C25,25,0,,21.50,10.75,4.30,90,90,90
C26,26,0,,22.20,11.10,4.44,90,90,90
C27,27,0,,22.90,11.45,4.58,90,90,90
C28,28,0,,23.60,11.80,4.72,90,90,90
C29,29,0,,20.30,10.15,4.06,90,90,90
C30,30,0,,21,10.50,4.20,90,90,90
C31,31,0,,61.70,40.85,20.34,60,60,60
C32,32,0,,62.40,41.20,20.48,60,60,60
C33,33,0,,63.10,41.55,20.62,60,60,60
C34,34,0,,63.80,41.90,20.76,60,60,60
C35,35,0,,60.50,40.25,20.10,60,60,60
C36,36,50,,96.20,85.60,70.24,80,80,80
C37,37,50,,96.90,85.95,70.38,80,80,80
C38,38,50,,97.60,86.30,70.52,80,80,80
C39,39,50,,98.30,86.65,70.66,80,80,80
C40,40,50,,95,85,70,80,80,80
