# Notes

## Open questions about the spec
- Is a file outside its length limits eligible? Here it isn't. The requirement is called missing,
  and the report names the file and its length.
- Does a letter in the wrong folder count for the applicant that it's about? Here it counts for
  nobody until it's moved. Both packets point to it.
- What makes letters independent? Here, only that different people signed them, and that the
  applicant didn't. Advisers and colleagues of one department all count.
- Does a letter count if its author can't be found? Here it doesn't, since it could repeat a referee.

## Rules that must always hold
1. One file never fills two requirements, even if it was uploaded twice.
2. Two letters from the same referee count once.
3. A requirement is called missing only when no assignment of eligible files could fill more.
4. A file that belongs to another applicant, or breaks a length limit, fills nothing.
5. Nothing in the report rates an applicant's merit.
6. Checking never changes an applicant's files.
