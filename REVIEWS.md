# Reviews

## 2027-01-08, at 831210b

I ran the built program on about 150 small searches: optional documents, decisions, signatures,
forwarded mail, namesakes, copies, one packet inside another, encodings, links, pipes and a decisions
file cut short. Some 40,000 files of random names and punctuation caused no panic. A file of a million
words, a packet of 1,000 letters and 900 applicants with three surnames each took 2 s or less.

Below, `\n` is a line break, and "a letter signed X" is `I recommend Ana Perez.\n\nSincerely,\nX\n`, in
perez_ana. Bugs 1 and 2 use the search `{"documents": [], "letters": {"count": 2}}`.

### Bugs, worst first

1. **A line such as "Electronically Signed" is taken for the referee, who then counts twice.**
   - Input: a.txt is a letter signed `Jane Smith`, and b.txt one signed
     `Electronically Signed\nJane Smith`.
   - Right: one letter is missing, since two from the same referee count once (SPEC.md).
   - Got: `perez_ana: complete`, with no doubt, and exit code 0. `--all` shows
     `Filled: b.txt as Reference letter from Electronically Signed`. "Digitally Signed", "Signature On
     File" and "Signature Redacted" also give "complete".
   - With that line above `Ana Perez`, the applicant's own letter is a sure reference. With it above
     `Raj Rao` in one letter and `Jane Smith` in the other, they're the "Same referee", and a letter is
     called missing.

2. **A forwarded letter with no closing counts for whoever forwarded it, as a sure match.**
   - Input: a.txt is a letter signed `Jane Smith`, and b.txt is
     `From: Mary Jones <mj@x.edu>\nSubject: Fwd: letter\n\nFrom: Jane Smith <js@y.edu>\n\nI recommend Ana Perez.\n\nJane Smith\n`.
   - Right: both are Jane Smith's, so one letter is missing. At the least, a file whose `From:` lines
     name two people is uncertain, as one with two signatures is.
   - Got: `perez_ana: complete`, and exit code 0. b.txt is `Filled` as a letter from Mary Jones.
   - It's the same with `Referee: Jane Smith` under the forwarder's `From:` line, and when the letter
     closes with "With gratitude," or "Yours ever,". Two referees' letters that Mary Jones forwarded in
     this way count once.

3. **A referee whose name contains the applicant's is called the applicant, and no decision mends it.**
   - Input: a search for one letter. wang_wei/l.txt is
     `I recommend Wei Wang.\n\nSincerely,\nWei-Ming Wang\n`.
   - Right: it counts, as uncertain. That's what happens if it's signed "Weiming Wang", and by rule 9
     a hyphen doesn't change who is meant.
   - Got: `Missing: 1 of 1 reference letter`, and
     `Not counted: l.txt as Reference letter: the applicant signed it`. That stays after deciding it
     `--from "Wei-Ming Wang"` or `--from "Weiming Wang"`. "Min-Jun Kim" for kim_min, "Li Wei Zhang" for
     li_wei and "James Thomas Wilson" for james_thomas are refused too.
   - The other way round, a CV headed "Wei-Ming Wang" is a sure match for wang_wei, even if it's `named`.

4. **A file's broken length limit isn't reported if the file fills some other document.**
   - Input: a search for no letters, `{"name": "Teaching statement", "max_words": 10}` and
     `{"name": "Diversity statement", "headings": ["Outreach"], "optional": true}`. t.txt is
     `Teaching statement\nOutreach\n` and 30 more words.
   - Right: "The requirement is called missing, and the report names the file and its length"
     (NOTES.md). Without the second document, it does say `it has 33 words, and the limit is 10`.
   - Got: `Missing: Teaching statement` with no details, and `Uncertain: t.txt as Diversity statement`,
     which "also resembles Teaching statement". No line says that it's too long. It's the same if
     that document isn't optional.
   - Likewise, an overlong file titled "Diversity statement" that has a teaching statement's heading
     fills that requirement, as uncertain, with no word of its length. The ticket says that a file
     that's too long for an optional document is reported.

### Gaps, for the owner to decide

README.md or NOTES.md gives each of these, or a rule that it follows from. I saw each happen.

These give no warning, so the packet can be "complete":
- Should a letter that isn't a reference count? A coordinator's request for "a letter of
  recommendation" does, and so does "I can't write a reference for Ana Perez".
- Should a receipt with the line "Research statement: not received" fill that document? It does.
- Should a file's name, or its subfolder, show whose it is? perez_ana/Okafor_Ben_teaching.txt, with no
  name inside, is Ana's sure teaching statement, even with the same text in okafor_ben.
- Should more of a file show whose it is? Ben Okafor's statement is Ana's if it's headed "B. Okafor" or
  "Ben Okafor, postdoctoral research fellow, Department of Geology, University of Utah". So is a letter
  headed "Re: Ana Perez" that goes on to speak only of "Dr. Okafor" and "Ben".
- Should `named` ask for the author? Carla Mendes's CV with "Adviser: Ana Perez" at its top is Ana's
  sure CV. A note headed "Re: Ana Perez" from "Prof. Smith" is her sure cover letter.
- Should these count as two referees? "Jane Smith" and a letter signed only "Vice Provost" do. So do
  "Hale Bob" and "Hale Robert", and two letters decided as from "Hans Müller" and "Hans Mueller".
- Should a letter count if the applicant signed on the line below the referee? It does.
- Should a verdict be able to reach the report? "Truly Dreadful", above the signature, is quoted as the
  referee's name under `--all`.

These are flagged, but can mislead:
- Should `--from` be able to part two referees? "Zhang Wei-Ming" and "Wei Zhang" count once even when
  both are decided, so the packet stays incomplete.
- Should an optional document take a file that fits a requirement better? A file titled "Teaching
  statement", with an "Outreach" heading, becomes the diversity statement if a stray note that says "my
  students" can be the teaching statement. Both are uncertain.
- Should one file that holds several documents be pointed out? A CV followed by both statements is a
  sure CV, and they're called missing with no mention of it.
- Should one person's two folders be noticed? perez_ana and "perez_ana (2)" are both incomplete, and
  the only hint is a doubt that a letter "names another applicant".
