0417: complete

okafor_ben: incomplete
  Missing: Teaching statement
    statements.txt could fill this, but is needed for Research statement
  Missing: 1 of 2 reference letters
  Filed elsewhere: perez_ana/scan0003.txt (Reference letter) seems to belong here
  Duplicate: CV final.txt has the same text as CV final (1).txt
  Uncertain: statements.txt as Research statement
    evidence: heading "Current work", phrase "my research"
    doubt: it also resembles Teaching statement, by heading "Teaching philosophy"

perez_ana: incomplete
  Missing: Teaching statement
  Missing: 1 of 2 reference letters
  Wrong applicant: scan0003.txt (Reference letter) seems to belong to okafor_ben
  Same referee: ref2.txt (J. Smith) repeats ref1.txt (Jane Smith)
  Not counted: teaching.txt as Teaching statement: it has 4 words, and the minimum is 15

wei-lin-2027: complete, but needs a look
  Uncertain: teaching_v2.txt as Teaching statement
    evidence: file name "teaching"
    doubt: there's little to go on
  Uncertain: rao.txt as Reference letter from Raj Rao
    evidence: phrase "recommend", phrase "I have known", phrase "to recommend", signature "Raj Rao"
    doubt: it names another applicant: perez_ana

4 packets: 1 complete, 1 to look at, 2 incomplete
