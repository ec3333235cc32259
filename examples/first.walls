relay north
device ann at north sees checklist harbor
device cal at north sees checklist

lose checklist/ann#1 to cal
write ann checklist Book the interview room
write ann harbor The ferryman won't testify
write ann checklist Cancel the interview room
run 3
