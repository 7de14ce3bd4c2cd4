# Notes

## Open questions
1. **What are the two servers' real APIs?** SPEC.md gives neither, so this project defines both.
   Rules 1 and 5 lean on the new service applying a request whole or not at all, and refusing one
   that was planned from an older revision of the cemetery.
2. **What makes two rows one person?** A row that says it's a reburial of another. Rows that only
   look alike, by name and dates, are held until staff link them or mark them as namesakes.
3. **Should a record with a vague location hold back every grave it might be in?** One blank
   location would then stop the whole conversion. So those graves are created with their room
   withheld, and the record is added to its grave once it's corrected.
4. **Which side is right when a finished grave and the register disagree?** The command can't tell,
   so it reports the grave, withholds its room and leaves its burials alone. That includes a burial
   that was entered only in the new service.

## Rules that must always hold
1. Each person has exactly one current resting place.
2. A grave is never shown as having room while any record that might belong to it is unresolved.
3. Names and partial dates are copied without invented detail, and a depth order is never guessed.
4. A grave whose records contradict each other is held back whole, and staff are told why.
5. A later run adds the corrected graves and never repeats a finished one, however the last run
   ended.
