== Tick 3 ==
relay north has applied 3 updates

ann at north sees checklist, harbor
  received  nothing
  applied   checklist/ann#1  Book the interview room
            harbor/ann#1     The ferryman won't testify
            checklist/ann#2  Cancel the interview room
  waiting   nothing

cal at north sees checklist
  received  checklist/ann#2  after checklist/ann#1
  applied   nothing
  waiting   checklist/ann#2  for checklist/ann#1

