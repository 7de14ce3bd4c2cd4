# Notes

## Open questions
1. **What are the two servers' real APIs?** SPEC.md gives neither, so README.md defines both.
   Rules 1 and 5 lean on the new service applying a request whole or not at all, and refusing one
   that was planned from an older revision of the cemetery.
2. **What makes two rows one person?** A row that says it's a reburial of another. Rows that only
   look alike, by name and dates, are held until staff link them or mark them as namesakes. Two
   rows of one name with different burial dates, and no birth or death date to compare, are taken
   for two people.
3. **Should a record with a vague location hold back every grave it might be in?** One blank
   location would then stop the whole conversion. So those graves are created with their room
   withheld, and the record is added to its grave once it's corrected.
4. **Which side is right when a finished grave and the register disagree?** The command can't tell,
   so it reports the grave, withholds its room and leaves its burials alone. That includes a burial
   that was entered only in the new service.

## Rules that must always hold
1. Each person has exactly one current resting place.
2. A grave is never shown as having room while any record that might belong to it is unresolved.
3. Names and partial dates are copied without invented detail, and a depth order is never guessed.
4. A grave whose records contradict each other is held back whole, and staff are told why.
5. A later run adds the corrected graves and never repeats a finished one, however the last run
   ended.
6. Nobody is shown as removed from the cemetery, and no room is offered for it, on a `removed_to`
   that README.md calls a problem.
7. A grave never shows more room than is left above its top coffin.
8. No value in a cell other than `id` stops the run.

## Other rules
- Only a section that the service has, or that `--section` names, is recognized in a location.
- A location such as `Section A`, `grave 12` or `A/12 or A/13` withholds room in the graves that it
  could mean. One that's blank, has a question mark or isn't understood withholds it in every grave.
- A location that clearly names one grave is believed, even if that grave has a contradiction.
- Graves that reburials join are held back together, and saved in one request.
- A date in another style, such as 03/04/1890, or in the future, is a problem and is never guessed at.
- An earlier burial lies deeper. Burials that neither dates nor depths put in order hold the grave.
- A lowered coffin is taken to have been lowered as soon as those under it had gone, along with any
  that rest below it. One that was buried on it before then stays up, unless it has a depth too.
- A former burial's depth can only take room away, and gives no count to a grave that has none.
- Dates of birth and death aren't used to tell who lay under whom.
- An exhumation needs a reburial or a `removed_to`. A reburial needs no date of exhumation.
- Names are compared without regard to case, punctuation or word order. A reburial has to have the
  same name as the burial before it, and no other birth or death date.
- Two rows look alike if they have one name, no birth or death dates that differ, and either one of
  those in common or burial dates that could be the same. Both have to be marked as namesakes.
- A later run rewrites a saved grave only to add to it: a burial, a move or a fuller date. For any
  other difference, staff change one side to match the other, and that person isn't added elsewhere
  until they have.
- The register decides the count of places in each grave that it has records of. An empty plot that
  only the service has keeps its count, but has its room withheld like any other.
- If either server's list is incomplete, repeats an entry or visibly changes as it's read, nothing is
  saved.
- A grave that the service refuses is listed as a problem, and the run carries on.
- A grave is listed with the first contradiction in its depths or capacity, so correcting that may
  show another.
