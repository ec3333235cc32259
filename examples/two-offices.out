   0  ann writes checklist/ann#1 after nothing: Reserve the investigator for Monday
   0  ann writes harbor/ann#1 after checklist/ann#1: The investigator is busy on Monday
   2  ann -> north: checklist/ann#1 after nothing
   2  north applies checklist/ann#1
   2  ann -> north: harbor/ann#1 after checklist/ann#1
   2  north applies harbor/ann#1
   3  north -> south: checklist/ann#1 after nothing
   3  south applies checklist/ann#1
   3  north -> south: harbor/ann#1 after checklist/ann#1
   3  south applies harbor/ann#1
   3  north -> ann: ack checklist/ann#1
   3  north -> ann: ack harbor/ann#1
   3  north -> bo: harbor/ann#1 after nothing
   3  bo applies harbor/ann#1
   3  bo writes orchard/bo#1 after harbor/ann#1: Move the site visit to Tuesday
   4  south -> north: ack checklist/ann#1
   4  south -> north: ack harbor/ann#1
   4  south -> dee: checklist/ann#1 after nothing
   4  dee applies checklist/ann#1
   4  south -> cal: checklist/ann#1 after nothing (lost)
   4  bo -> north: ack harbor/ann#1
   5  bo -> north: orchard/bo#1 after harbor/ann#1
   5  north applies orchard/bo#1
   5  dee -> south: ack checklist/ann#1
   6  north -> south: orchard/bo#1 after harbor/ann#1
   6  south applies orchard/bo#1
   6  north -> bo: ack orchard/bo#1
   7  south -> north: ack orchard/bo#1
   7  south -> dee: orchard/bo#1 after checklist/ann#1
   7  dee applies orchard/bo#1
   7  dee writes checklist/dee#1 after orchard/bo#1: Reserve the investigator for Tuesday too
   7  cal can't write in harbor: it's behind a wall
   8  dee -> south: ack orchard/bo#1
   9  south -> cal: checklist/ann#1 after nothing (lost)
   9  dee -> south: checklist/dee#1 after orchard/bo#1
   9  south applies checklist/dee#1
  10  south -> north: checklist/dee#1 after orchard/bo#1
  10  north applies checklist/dee#1
  10  south -> dee: ack checklist/dee#1
  10  south -> cal: checklist/dee#1 after checklist/ann#1
  10  cal holds checklist/dee#1, waiting for checklist/ann#1
  10  cal crashes
  10  cal can't write in checklist: the device is down
  11  north -> south: ack checklist/dee#1
  11  north -> ann: checklist/dee#1 after harbor/ann#1
  11  ann applies checklist/dee#1
  12  ann -> north: ack checklist/dee#1
  12  cal restarts
  13  the network makes a copy of south -> cal: checklist/ann#1 after nothing
  14  south -> cal: checklist/ann#1 after nothing
  14  cal applies checklist/ann#1
  14  south -> cal: checklist/ann#1 after nothing
  14  the network makes a copy of south -> cal: checklist/dee#1 after checklist/ann#1
  14  the network makes a copy of cal -> south: ack checklist/ann#1
  15  south -> cal: checklist/dee#1 after checklist/ann#1
  15  cal applies checklist/dee#1
  15  south -> cal: checklist/dee#1 after checklist/ann#1
  15  cal -> south: ack checklist/ann#1
  15  cal -> south: ack checklist/ann#1
  15  the network makes a copy of cal -> south: ack checklist/dee#1
  16  cal -> south: ack checklist/dee#1
  16  cal -> south: ack checklist/dee#1
== Tick 17 ==
relay north has applied 4 updates
relay south has applied 4 updates

ann at north sees checklist, harbor
  received  checklist/dee#1  after harbor/ann#1
  applied   checklist/ann#1  Reserve the investigator for Monday
            harbor/ann#1     The investigator is busy on Monday
            checklist/dee#1  Reserve the investigator for Tuesday too
  waiting   nothing

bo at north sees harbor, orchard
  received  harbor/ann#1  after nothing
  applied   harbor/ann#1  The investigator is busy on Monday
            orchard/bo#1  Move the site visit to Tuesday
  waiting   nothing

dee at south sees checklist, orchard
  received  checklist/ann#1  after nothing
            orchard/bo#1     after checklist/ann#1
  applied   checklist/ann#1  Reserve the investigator for Monday
            orchard/bo#1     Move the site visit to Tuesday
            checklist/dee#1  Reserve the investigator for Tuesday too
  waiting   nothing

cal at south sees checklist
  received  checklist/dee#1  after checklist/ann#1 (3 copies)
            checklist/ann#1  after nothing (2 copies)
  applied   checklist/ann#1  Reserve the investigator for Monday
            checklist/dee#1  Reserve the investigator for Tuesday too
  waiting   nothing

