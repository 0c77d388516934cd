Scenario,Chance,,,,,,,
good,40%,,,,,,,
College,60.00%,,,,,,,
,,,,,,,,
College,Fee,Rank,Aid College,Admit College,Aid  Good,Admit Good,Required,Notes
State,$40.00,10,100%,80%,100%,95%,TRUE,denied a friend
​,,,,,,,,
"Oak, North",$62.50,2,60%,12.5%,70%,30%,FALSE,
Elm,$50,9,50%,40%,100%,60%,n,
