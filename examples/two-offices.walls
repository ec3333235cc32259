# The order crosses two restricted cases and two relays. Nobody sees the whole chain.
relay north
relay south
device ann at north sees checklist harbor
device bo at north sees harbor orchard
device dee at south sees checklist orchard
device cal at south sees checklist

lose checklist/ann#1 to cal
write ann checklist Reserve the investigator for Monday
write ann harbor The investigator is busy on Monday
run 3
write bo orchard Move the site visit to Tuesday
run 4
write dee checklist Reserve the investigator for Tuesday too
write cal harbor What's this about?
run 3

# Cal's device forgets the update that it was holding, so the relay has to send it again.
crash cal
write cal checklist Is anyone there?
run 2
restart cal
heal
faults repeat 100%
run 5
settle
