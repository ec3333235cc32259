== Tick 6 ==
relay north has applied 3 updates

ann at north sees checklist, harbor
  received  checklist/bo#1  after harbor/ann#1
  applied   checklist/ann#1  Book the interview room
            harbor/ann#1     The ferryman won't testify
            checklist/bo#1   Cancel the interview room
  waiting   nothing

bo at north sees checklist, harbor
  received  checklist/ann#1  after nothing
            harbor/ann#1     after checklist/ann#1
  applied   checklist/ann#1  Book the interview room
            harbor/ann#1     The ferryman won't testify
            checklist/bo#1   Cancel the interview room
  waiting   nothing

cal at north sees checklist
  received  checklist/bo#1  after checklist/ann#1
  applied   nothing
  waiting   checklist/bo#1  for checklist/ann#1

== Tick 9 ==
relay north has applied 3 updates

ann at north sees checklist, harbor
  received  checklist/bo#1  after harbor/ann#1
  applied   checklist/ann#1  Book the interview room
            harbor/ann#1     The ferryman won't testify
            checklist/bo#1   Cancel the interview room
  waiting   nothing

bo at north sees checklist, harbor
  received  checklist/ann#1  after nothing
            harbor/ann#1     after checklist/ann#1
  applied   checklist/ann#1  Book the interview room
            harbor/ann#1     The ferryman won't testify
            checklist/bo#1   Cancel the interview room
  waiting   nothing

cal at north sees checklist
  received  checklist/bo#1   after checklist/ann#1
            checklist/ann#1  after nothing
  applied   checklist/ann#1  Book the interview room
            checklist/bo#1   Cancel the interview room
  waiting   nothing

