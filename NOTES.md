# Notes

## Rules that must always hold
1. Nothing counts twice, whatever was decided. One text fills at most one of a packet's requirements or
   optional documents, even if it was uploaded twice. Two letters from the same referee count once, even
   if one is a joint letter, and no two count under one referee's name.
2. A file that belongs to another applicant, or breaks a length limit, fills no requirement and no
   optional document.
3. A requirement is called missing only when no assignment of eligible files could fill more
   requirements. An optional document isn't one. It never takes a file that a requirement needs, it's
   never called missing, and its absence alone never needs attention.
4. Nothing in the report rates an applicant's merit.
5. Checking never changes an applicant's files.
6. Adding known titles or honours to a signature, or putting "Electronically Signed" above it, never
   changes whether its letter counts, or whom it counts for. They're still words of the file, so rule 2's
   length limits come first.
7. A joint letter counts for its first signer, or for whom that person signed, or for the signer that
   `--from` names, and for that one alone.
8. A letter never counts for an applicant whose full name is on its signature's line as a signer, unless
   that signer's name has another word too, and `--from` names that signer. No decision makes a letter
   count that's signed with just the applicant's name, however it's joined or parted.
9. Joining or parting neighbouring words of an applicant's name, or writing ä, ö and ü as ae, oe and
   ue, never changes whose file it is. Limit: README.md's kim_ji-min and kim_min-ji are told apart only
   while their given names are joined.
10. A document marked `named` is never a sure match unless its top or signature names the folder's
    applicant, or the coordinator decided that the file is that document.
11. An undecided letter is never sure while another counted referee's name has a line of its own under
    its closing.
12. A decision never applies to a file whose bytes have changed, and never changes what fills another
    packet's requirements or optional documents.

## Other rules that a user would notice
README.md gives the main ones, and these are the rest.

### Files and folders
- Files may be UTF-8, UTF-16 with a byte-order mark, or Windows-1252. Anything else, a link, or a file
  that can't be opened is listed as unreadable, and fills nothing. Subfolders are read, and hidden
  files are skipped. In a file that shows it's UTF-8, only the stray bytes are read as Windows-1252.
- An entry of the top folder that can't be looked up is reported as a packet that's unreadable.
- Packets are printed in the order of their folders' names.
- Words are counted between spaces, and need a letter or a digit. Both limits are inclusive.
- Files with the same letters and digits in the same order are copies, whatever their case, accents,
  spacing and punctuation. Copies are looked for within a packet, so one text can count in two packets.
- One copy is read for them all: the one that was decided last, or else one that shows it's another
  applicant's, or else one that shows it's a reference that the applicant signed, or else the one that
  could fill the most kinds of requirement, or else the most optional documents, or else the first.

### A file's kind
- A file scores 10 for a document's name as a title in its first six lines, 5 for each heading, 2
  for each phrase and 2 for its file name. The report shows the clues, and never the points.
- A title or a heading may have two more words, if it starts with a capital. Such a title may also be
  the document's name, or "Reference letter", then "of", "for" or "by", then up to five words, with no
  last dot. After a document's name, those words are part of the file's top, however long the line is.
- A file with any sign of being a reference gets 10 more as one if somebody else signed it, or 5 if
  a word that could be the signer's surname is in the applicant's name.
- "On behalf of" is a sign of a reference. But if it's only under the closing, or in a header, of a file
  that somebody else signed, it's left out of the evidence, unless the file has no other such sign.
- A file may be any kind that scores at least half of its best. A match is uncertain if it scores
  under 5, if the file may be another kind, or if its subject or signer is in doubt.

### The assignment
- Among the assignments that fill the most, and after decided files, higher scores win, and so do letters
  with no doubts of their own. That two signers share a name, or that one is under the other's closing,
  plays no part in the choice.
- The report gives the length of a file that fills nothing because of a length limit.
- A Missing line's details never say that a file is needed for an optional document, or that it could be
  a missing letter if its referee already counts.
- A letter beyond those needed is spare, and needs no attention, unless its subject is in doubt or it
  repeats another letter's referee.

### Whose file it is
- An applicant's name is any two of its words, in any order, with at most one unknown word among
  them. A word in lower case counts only as part of a name that has its letters, as in "Juan de los
  Santos". Where several applicants fit, those who fit the most words do. A particle or an initial
  that stands alone isn't counted, so "Eva de la Cruz" is shared by cruz_eva and delacruz_eva.
- An initial with a dot is never joined to a name, and a single letter never passes from one word to
  the next. So "Paul A. Jones" isn't Paula Jones, and "Lin An" isn't Li Nan. "Muller" isn't "Mueller",
  though "Müller" is both.
- Limit: rule 9 doesn't reach a part of a name, since a name must keep two words. "Min-Jun" alone, or in
  "Min-Jun Park", names kim_min_jun but not kim_minjun, and "Minjun" names neither.
- A letter is another applicant's if it names them, and refers to them more often than to the
  folder's applicant. If it names them no more often, or never gives the applicant's full name, it's
  uncertain.
- A letter in the wrong folder counts for nobody until it's moved. Its packet points to it, and so
  does that of every applicant whom it fits.
- Any other file is another applicant's only if their name is at its top or in its signature, the
  folder's applicant's isn't, and it refers to them more often. Its top is its first six lines, but
  for sentences, and for prose of more than eight words between any bars or bullets.
- One name at a document's top, or in its signature, that fits both its applicant and another raises no
  doubt.
- `named` only adds a doubt, after any others, and changes no assignment. Part of a longer name meets
  it only by standing alone: "Dr. Maria Garcia" does for Maria Garcia Lopez, and "Ana Garcia Lopez"
  doesn't. In a folder whose applicant has no known name, nothing meets it.
- Limit: `named` doesn't need the name to be the author's. So a short reference with "Re: Ana Perez" at
  its top, and no readable signer, can still be her sure cover letter.

### The name under a closing
- No name has the word "signed", "signature", "gratitude", "appreciation" or "regards", in any case. A
  line with one is passed over, unless it has a name too: after "by" or "Signature of", set off by
  punctuation, or beside wording that's known, as in "Jane Smith Electronically Signed". "With
  gratitude" and "With appreciation" are closings, but "Gratitude" alone isn't.
- Limit: two unknown words with capitals, straight after such a word, are read as a name, since "Signature
  Pending Approval" has the shape of "Signed Jane Smith".
- A short name above the signature's line is passed over only if the line below repeats it, as "Jane
  Smith" does "Dr. Smith". Otherwise the letter is unsigned, since that line may be a department. Rule
  6 reaches no further. A line of one bare word is always passed over.
- A "/s/" is left out, and so is one aside in brackets before the name is full, as in "Prof. (Dr.)
  Raj Rao" or "Robert (Bob) Hale". A line that's all in brackets is passed over, unless it's one such as
  "[Signed by Jane Smith]".
- A line with only a post, or only a title and a surname, is no signature. A surname takes in the
  lower-case particles before it, as in "de la Cruz, Eva". Any other two words before a comma are
  read as a full name, so "Garcia Lopez, Maria" counts beside "Maria Garcia Lopez", as uncertain,
  and "Van Dam, Eva" and "Van Dam, Tom" count once.
- The report quotes a signer's name, since the coordinator needs it. Common verdicts, such as "Highly
  Recommended", are never read as a name. Limit: one in other words is, if it's capitalized and stands
  where the signature should.
- Limit: but for "Mba" and "Habil", a name that's spelled like a known title or honour isn't read as
  one. "PETER MBA" and "Smith, R. N." are unsigned.
- A mail with several signatures is the last signer's, as uncertain. That suits a forwarded letter.
  Limit: a reply that quotes a signed request has to be trimmed by hand.
- A letter is uncertain if the first name under any closing doesn't fit its author's, as with a
  covering note, a quoted mail, "Jane" above "Marine Biology", or "Bob" above "Robert Hale".
- A counted letter has the same doubt, once, if another line under its first closing, however far down,
  reads as the signature of the applicant or of another counted referee. Initials that could be that
  referee's are enough.

### Headers
- A `Referee:`, `Recommender:` or `From:` line counts however far down it is in a file that resembles a
  letter, or was decided to be one. In any other file it has to be among the first ten lines, since a CV
  may list its referees.
- A letter has the doubt "its headers name more than one person" if its signer is from such a line, and
  another of the same sort names somebody else. A line with no full name is passed over, but raises
  that doubt if it would have been taken, and has another short name or, after `From:`, another address.
- Limit: a reply with no closing, which quotes somebody's request under their `From:` line, is taken for
  the requester's, as uncertain. If that's the applicant, rule 8 bars it, whatever is decided.

### Several names on a signature's line
- "On behalf of" changes whose letter it is only if a full name follows, which doesn't start with "the".
  That name may be on the line below. The words may also stand above the signer's name, or with no
  signer at all, or in a header or `--from`. "Signed for Jane Smith" means the same.
- In a signature or a header, the first signer's name ends at "and", in any case, or at "&", except in a
  word such as "A&M". It also ends at a tab, or three or more spaces, after a full name. Two titled
  surnames side by side are no signature.
- A name that stops at an initial or a particle isn't full before "and", as in "Jane Q. and John
  Smith", or before a gap and one more word, as in "Jane Q.    Smith".
- The applicant is a signer anywhere on that line, even after a comma, a semicolon, a bar or a slash,
  and even if the first signer can't be read. They aren't if they're alone in brackets, after a label
  such as "Applicant:", or only spoken of, as in "Adviser to Ana Perez" or "Ana Perez Lab". A document
  that an outsider signed before them is uncertain.
- A joint letter's addresses are all taken as its first signer's, so that nobody counts twice. But they
  never join it to a letter from somebody else on its signature's line.

### Telling referees apart
- Letters are independent if different people signed them, and the applicant didn't. Advisers and
  colleagues of one department all count.
- The "de" of "Jan de Vries" isn't a name that two signers share. Different referees both count, but as
  uncertain if they share an address, or a word that could be either's surname. That's any but the first,
  or the first too if initials end the name. For this, "Müller" and "Mueller" are one word. "Hale Bob" and
  "Hale Robert" raise no doubt.
- Das, do, los, las, binti, bint, ibn and 't are particles only in lower case, so "João do Nascimento"
  and "Lan Do" raise no doubt about each other. A folder's name that has no capitals is read both ways,
  so das_anil_kumar is "Anil Das" or "Anil Kumar".
- A surname of one word may come first without a comma, as in "Müller H." or "Zhang Wei", unless an
  initial shows otherwise, as in "Thomas J. Miller". A further word at the end isn't taken for a
  middle name, so "Maria Garcia" and "Maria Garcia Lopez" both count, as uncertain.
- Where it's unclear, rule 1 comes first, and the report shows the names under "Same referee". So these
  count once, though they may be several people:
  - "J. Thomas" and "Thomas Jones", since "W. Zhang" and "Zhang Wei" have the same shape.
  - "Jane A. Smith" and "Jane B. Smith", if a third letter is from "Jane Smith".
  - "David Lee" and "David Cohen", if both give one address, even on a cc line, since a surname may
    change.
- Limit: the "JA" of "JA Smith" is a given name, as the "MA" of "Wei MA" is a surname. So it counts
  beside "Jane A. Smith", as uncertain.

### Decisions
- `--decide` takes a path just as the report spells it, after its packet's folder and a slash. A hidden
  file, a link and a file outside any packet aren't a packet's files. `--all` and `--decisions` have
  no effect beside it.
- Every line of a decisions file is checked, even one that a later line replaces or whose file is gone.
  It's malformed if it has any other field, a null, `"ignore":false`, or a hash that isn't 64 digits of
  lower-case hex. Blank lines count toward a line's number.
- A file that can't be opened has no hash, so it's unreadable whatever was decided, and isn't called
  changed. Changed lines come in order of name.
- A decided letter doesn't count if any of its copies shows that the applicant signed it, by rule 8. If
  no signature can be read, the applicant is looked for on its `From:` lines and the like too, and under
  its last closing as "AnaPerez", "ana perez" or a word to a line.
- `--from` names the same signer if the two names would be one referee's, so "Weiming Wang" does for
  "Wei-Ming Wang", and "W. Wang" doesn't. A typed name that only may be the applicant's counts on a
  letter that's unsigned, or has somebody else's signature.
- Limit: "Wei-Wei Wang" has no word that Wei Wang lacks, so no decision makes that letter count.
- A decided letter's addresses are those of its signature, and any in the name as it was typed. If no
  signature can be read, they're those under its last closing, or else on its `From:` lines and the like.
- A decided joint letter keeps its other signers, so their addresses don't make it theirs.
- If addresses would tie two decided referees together through undecided letters, those letters don't
  count, as each could repeat more than one referee. The decided ones do.
