# Cal once represented a witness in the Harbor case, so he's walled off from it.
relay north
device ann at north sees checklist harbor
device bo at north sees checklist harbor
device cal at north sees checklist

# Ann's first update doesn't reach Cal.
lose checklist/ann#1 to cal
write ann checklist Book the interview room
write ann harbor The ferryman won't testify
run 3

# Bo reads the restricted note, and changes the shared checklist.
write bo checklist Cancel the interview room
run 3
show

settle
