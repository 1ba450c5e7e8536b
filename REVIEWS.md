# Reviews

## 2027-01-08, at 831210b

I ran the built program on about 150 small searches: optional documents, decisions, signatures,
forwarded mail, namesakes, copies, one packet inside another, encodings, links, pipes and a decisions
file cut short. Some 40,000 files of random names and punctuation caused no panic. A file of a million
words, a packet of 1,000 letters and 900 applicants with three surnames each took 2 s or less.

Below, `\n` is a line break, and "a letter signed X" is `I recommend Ana Perez.\n\nSincerely,\nX\n`, in
perez_ana. Bugs 1 and 2 use the search `{"documents": [], "letters": {"count": 2}}`.

### Bugs, worst first

Bugs 1 to 3 have since been fixed, except for the CV at the end of bug 3.

1. **A line such as "Electronically Signed" is taken for the referee, who then counts twice.**
   - Input: a.txt is a letter signed `Jane Smith`, and b.txt one signed
     `Electronically Signed\nJane Smith`.
   - Right: one letter is missing, since two from the same referee count once (SPEC.md).
   - Got: `perez_ana: complete`, with no doubt, and exit code 0. `--all` shows
     `Filled: b.txt as Reference letter from Electronically Signed`. "Digitally Signed", "Signature On
     File" and "Signature Redacted" also give "complete".
   - With that line above `Ana Perez`, the applicant's own letter is a sure reference. With it above
     `Raj Rao` in one letter and `Jane Smith` in the other, they're the "Same referee", and a letter is
     called missing.

2. **A forwarded letter with no closing counts for whoever forwarded it, as a sure match.**
   - Input: a.txt is a letter signed `Jane Smith`, and b.txt is
     `From: Mary Jones <mj@x.edu>\nSubject: Fwd: letter\n\nFrom: Jane Smith <js@y.edu>\n\nI recommend Ana Perez.\n\nJane Smith\n`.
   - Right: both are Jane Smith's, so one letter is missing. At the least, a file whose `From:` lines
     name two people is uncertain, as one with two signatures is.
   - Got: `perez_ana: complete`, and exit code 0. b.txt is `Filled` as a letter from Mary Jones.
   - It's the same with `Referee: Jane Smith` under the forwarder's `From:` line, and when the letter
     closes with "With gratitude," or "Yours ever,". Two referees' letters that Mary Jones forwarded in
     this way count once.

3. **A referee whose name contains the applicant's is called the applicant, and no decision mends it.**
   - Input: a search for one letter. wang_wei/l.txt is
     `I recommend Wei Wang.\n\nSincerely,\nWei-Ming Wang\n`.
   - Right: it counts, as uncertain. That's what happens if it's signed "Weiming Wang", and by rule 9
     a hyphen doesn't change who is meant.
   - Got: `Missing: 1 of 1 reference letter`, and
     `Not counted: l.txt as Reference letter: the applicant signed it`. That stays after deciding it
     `--from "Wei-Ming Wang"` or `--from "Weiming Wang"`. "Min-Jun Kim" for kim_min, "Li Wei Zhang" for
     li_wei and "James Thomas Wilson" for james_thomas are refused too.
   - The other way round, a CV headed "Wei-Ming Wang" is a sure match for wang_wei, even if it's `named`.

4. **A file's broken length limit isn't reported if the file fills some other document.**
   - Input: a search for no letters, `{"name": "Teaching statement", "max_words": 10}` and
     `{"name": "Diversity statement", "headings": ["Outreach"], "optional": true}`. t.txt is
     `Teaching statement\nOutreach\n` and 30 more words.
   - Right: "The requirement is called missing, and the report names the file and its length"
     (NOTES.md). Without the second document, it does say `it has 33 words, and the limit is 10`.
   - Got: `Missing: Teaching statement` with no details, and `Uncertain: t.txt as Diversity statement`,
     which "also resembles Teaching statement". No line says that it's too long. It's the same if
     that document isn't optional.
   - Likewise, an overlong file titled "Diversity statement" that has a teaching statement's heading
     fills that requirement, as uncertain, with no word of its length. The ticket says that a file
     that's too long for an optional document is reported.

### Gaps, for the owner to decide

README.md or NOTES.md gives each of these, or a rule that it follows from. I saw each happen.

These give no warning, so the packet can be "complete":
- Should a letter that isn't a reference count? A coordinator's request for "a letter of
  recommendation" does, and so does "I can't write a reference for Ana Perez".
- Should a receipt with the line "Research statement: not received" fill that document? It does.
- Should a file's name, or its subfolder, show whose it is? perez_ana/Okafor_Ben_teaching.txt, with no
  name inside, is Ana's sure teaching statement, even with the same text in okafor_ben.
- Should more of a file show whose it is? Ben Okafor's statement is Ana's if it's headed "B. Okafor" or
  "Ben Okafor, postdoctoral research fellow, Department of Geology, University of Utah". So is a letter
  headed "Re: Ana Perez" that goes on to speak only of "Dr. Okafor" and "Ben".
- Should `named` ask for the author? Carla Mendes's CV with "Adviser: Ana Perez" at its top is Ana's
  sure CV. A note headed "Re: Ana Perez" from "Prof. Smith" is her sure cover letter.
- Should these count as two referees? "Jane Smith" and a letter signed only "Vice Provost" do. So do
  "Hale Bob" and "Hale Robert", and two letters decided as from "Hans Müller" and "Hans Mueller".
- Should a letter count if the applicant signed on the line below the referee? It does.
- Should a verdict be able to reach the report? "Truly Dreadful", above the signature, is quoted as the
  referee's name under `--all`.

These are flagged, but can mislead:
- Should `--from` be able to part two referees? "Zhang Wei-Ming" and "Wei Zhang" count once even when
  both are decided, so the packet stays incomplete.
- Should an optional document take a file that fits a requirement better? A file titled "Teaching
  statement", with an "Outreach" heading, becomes the diversity statement if a stray note that says "my
  students" can be the teaching statement. Both are uncertain.
- Should one file that holds several documents be pointed out? A CV followed by both statements is a
  sure CV, and they're called missing with no mention of it.
- Should one person's two folders be noticed? perez_ana and "perez_ana (2)" are both incomplete, and
  the only hint is a doubt that a letter "names another applicant".

## 2027-01-08, a second review, at 1c7d0de

I ran the built program on about 130 small searches, where the review above didn't look: documents that
also resemble letters, covering notes, letters signed for somebody else, other spellings of names, odd
folder names, file names that aren't UTF-8, odd search files and decided copies. Nothing panicked. The
slowest input took 8 s: a 4 MB list of papers, each of which names 100 of the 300 applicants.

The notation is as above. Bugs 1, 2 and 6 use a search for two letters and no documents, and bugs 3 and
7 a search for one.

### Bugs, worst first

Bugs 1 and 7 have since been fixed, and so has the form of the first review's bug that follows them.
The list in bug 2 still counts, but as uncertain.

1. **A letter signed on a referee's behalf counts for the assistant, so the referee counts twice.**
   - Input: a.txt is a letter signed `Jane Smith`, and b.txt one signed
     `Mary Jones, on behalf of Prof. Jane Smith`.
   - Right: both are Jane Smith's, so one letter is missing (SPEC.md). At the least, b.txt is uncertain.
   - Got: `perez_ana: complete`, and exit code 0. b.txt is `Filled` as a letter from Mary Jones.
   - It's the same with "on behalf of" on the next line, with `Mary Jones (for Jane Smith)`, and with
     `Referee: Jane Smith` at the top. A letter signed on behalf of Ana Perez is her sure reference. Two
     referees' letters that Mary Jones signed for them count once.

2. **The applicant's own list of referees counts as a letter from the first of them.**
   - Input: a.txt is a letter signed `Raj Rao`, and referees.txt is
     `Ana Perez\nPeople who will send a recommendation\n\nReferee: Jane Smith\nReferee: Raj Rao\n`.
   - Right: one letter is missing, since Jane Smith has sent nothing. At the least, a file that's headed
     with the applicant's name, and lists two referees, is uncertain.
   - Got: `perez_ana: complete`, and exit code 0. referees.txt is `Filled` as a letter from Jane Smith.

3. **A letter about another applicant is a sure match, if it's below a signed covering note.**
   - Input: okafor_ben is an applicant too, and perez_ana/x.txt is
     `My letter for Ana Perez is below.\n\nBest,\nJane Smith\n\nI recommend Ben Okafor. Ben Okafor was my student.\n\nJane Smith\n`.
   - Right: it's Ben's, since it names him, and more often than Ana (NOTES.md). The program says so if
     "Sincerely," is put above the last line.
   - Got: `perez_ana: complete`, with no doubt, and nothing in Ben's section. It's the same if the
     letter ends `Sincerely,\nJane`.

4. **Two applicants' swapped CVs are sure matches, if a hyphen parts their given names.**
   - Input: a search for no letters and `{"name": "Curriculum vitae", "named": true}`.
     kim_ji-min/cv.txt is `Min-Ji Kim\nCurriculum Vitae\n`, and kim_min-ji/cv.txt is
     `Ji-Min Kim\nCurriculum Vitae\n`.
   - Right: each is under the wrong applicant. The program says so if the folders are kim_jimin and
     kim_minji, and by rule 9, parting a name's words never changes whose file it is.
   - Got: both packets are `complete`, and the exit code is 0.

5. **An applicant's own statement, headed with her name, is said to be a coauthor's.**
   - Input: a search for no letters and `{"name": "Research statement"}`. okafor_ben is an applicant too,
     and perez_ana/r.txt is
     `Research Statement\nAna Perez\n\nI study what to recommend, and when a recommendation is fair.\nWith Ben Okafor I built a test, which Okafor and I then ran on three sites.\n`.
   - Right: it fills her statement, perhaps as uncertain. A file that isn't a letter is another
     applicant's "only if their name is at its top or in its signature, the folder's applicant's isn't"
     (NOTES.md). With "show" and "choice" for "recommend" and "recommendation", it's a sure match.
   - Got: `Missing: Research statement`, and
     `Wrong applicant: r.txt (Research statement) seems to belong to okafor_ben`. Ben's section claims it.
   - A CV with such words in its papers' titles goes the same way. With the example's search, one "in
     support of" is enough, in a statement with no title.
   - The other way round, a statement or cover letter that Ben signed isn't called misfiled in Ana's
     folder, if it has such words and mentions her once. It counts as her statement or her reference,
     as uncertain, and Ben's section doesn't point to it.

6. **A referee counts twice if the surname is spaced differently, and one signature has an initial.**
   - Input: a.txt is a letter signed `Eva DeLuca`, and b.txt one signed `Eva M. De Luca`.
   - Right: one letter is missing, or b.txt is uncertain. Either difference alone gives "Same referee".
   - Got: `perez_ana: complete`, and exit code 0.
   - So do "Eva DeLuca" with "E. De Luca", and "Jan Vanderberg" with "J. van der Berg". The kind of
     apostrophe is enough by itself: "Lei Ka'ai" with "Lei Kaʻai" (U+02BB), or "Sean O'Neil" with
     "Sean OʼNeil" (U+02BC).

7. **Some ordinary full names can't sign a letter, and both of README.md's remedies fail.**
   - Input: a.txt is a letter signed `Maria das Neves`.
   - Right: it counts, since that's a full name, with no title or honour.
   - Got: `Missing: 1 of 1 reference letter`, and "no signature with a full name was found". That stays
     with `Referee: Maria das Neves` at the top, and `--from "Maria das Neves"` is refused with "isn't a
     full name". Misspelling it as "Maria Das Neves" works, but nothing says so.
   - "Juan de los Santos", "João do Nascimento", "Siti binti Ahmad" and "Gerard 't Hooft" are unsigned
     too.

Bug 1 of the review above has a commoner form. A letter that ends
`Thank you for your consideration.\n\nWith Gratitude,\nJane Smith\n` is a sure letter from "With
Gratitude", and counts beside her other one. "Warmest Personal Regards," does the same.

### Gaps, for the owner to decide

Each follows from a rule in README.md or NOTES.md, and I saw each happen. All but the last give no warning.

- Should a middle initial tell applicants apart? Swapped CVs headed "John A. Smith" and "John B. Smith"
  are sure matches in smith_john_b and smith_john_a, even if they're `named`.
- Should a folder such as "anaperez" get a "No name" line? Its name never matches "Ana Perez". So swapped
  CVs in anaperez and benokafor are sure matches, unless they're `named`.
- Should a folder with only a surname be trusted? In "young", a letter about Carla Mendes is sure if she
  "won a Young Investigator Award".
- Should ø match oe, as ö does? "Søren Møller" and "Soeren Moeller" count as two referees, and his CV in
  Ana's folder is hers, though moeller_soeren applied.
- Should a line be trusted as the signer if a one-word signature stands above it? Letters signed
  `王伟\nMarine Biology` or `jane\nMarine Biology` are sure letters from "Marine Biology".
- Should two letters with the same words be pointed out? They count as independent letters if
  they're signed by Raj Rao in one file and Jane Smith in the other, or by "Raj Rao and Jane Smith" and
  "Jane Smith and Raj Rao".
- Should a document with nothing in it count? A file with only the title "Research Statement" does,
  unless `min_words` is set. So does a saved mail with "Recommendation for Ana Perez" as its subject,
  and only an encoded PDF as its body.
- Should a folder's other words be part of the name? In "Perez Ana - Marine Biology", a letter signed
  "Jane Smith, Marine Biology" is refused because "the applicant signed it", even after `--from`. And a
  CV headed `Carla Mendes\nMarine Biology` is Ana's sure `named` CV, with no warning. Listing the folder
  under `applicants` mends the letter, but nothing in the report suggests that.
