# Notes

## Open questions
None.

## Rules that must always hold
1. Each person has exactly one current resting place.
2. A grave is never shown as having room while any record that might belong to it is unresolved.
3. Names and partial dates are copied without invented detail, and a depth order is never guessed.
4. A grave whose records contradict each other is held back whole, and staff are told why.
5. A later run adds the corrected graves and never repeats a finished one, however the last run
   ended.
6. Nobody is shown as removed from the cemetery, and no room is offered for it, on a `removed_to`
   that README.md calls a problem.
7. A grave never shows more room than is left above its top coffin, whether its count comes from the
   register or from a probe.
8. No value in a cell other than `id` stops the run. But a page that isn't sound JSON in UTF-8, or
   that repeats one of its own keys or a row's, does.
9. Nothing is sent unless two whole readings of the register agree.
10. Nobody gets two resting places because an accent was typed in only one row.
11. No burial is ever both in a grave and on the untraced list, and none that was saved ends up in
    neither, however a run ends.
12. A grave that an untraced burial might be in shows only room that was measured after that burial.
13. No finding shows room while a record that might belong to the grave is unresolved.
14. With `--only`, no burial is saved in a grave outside the chosen sections.
15. If the register and findings stay the same, and every run knows the same sections, any runs with
    `--only` and then a full run leave the same burials, and show the same room, as the full run
    alone.
16. No section or findings file that staff name is silently dropped.
17. Two coffins that were certainly in a grave together, at depths that contradict, hold it back.

## Other rules
- README.md defines both servers' APIs. Rules 1 and 5 lean on the new service applying a request
  whole or not at all, and refusing one that was planned from an older revision of the cemetery.
- Staff must start one run at a time. If runs do overlap, the revision still keeps rules 1 and 5.
- Two rows are one person only if one says that it's a reburial of the other. Rows that just look
  alike are held until staff link them or mark them as namesakes. Two rows of one name with
  different burial dates, and no birth or death date to compare, are two people.
- A record with a vague location doesn't hold back the graves that it might be in. They're created
  with their room withheld, and the record is added to its grave once it's corrected.
- When a finished grave and the register disagree, the grave is reported, its room is withheld and
  its burials are left alone. That includes a burial that was entered only in the new service.
- A false removal that's already saved stays, despite rule 6, until staff correct both servers.
  Meanwhile its grave is reported and its room withheld.
- Any text in `removed_to` that README.md doesn't call a problem is believed, as it warns.
- A `removed_to` with half of a character withholds room in every grave, as a list does.
- Accents count in a section's name, so `Eglise 7` isn't understood if the section is Église.
- Only a section that the service has, or that `--section` names, is recognized in a location. If
  the service has two that are spelled alike, such as `A` and `Section A`, both are unclear.
- `--section "Sec A"`, with no full stop, is refused beside `A`, though a location may be typed so.
  `--section A` is also refused if the service has both A and A'. Only the first clash is named.
- A location such as `Section A`, `grave 12` or `A/12 or A/13` withholds room in the graves that it
  could mean. One that's blank, has a question mark or isn't understood withholds it in every grave.
- `12a/b` also means `12a or 12b` as one side of an `or`. If the two letters are a section's name,
  as in `12, R.C.`, it's still unclear, and R.C./12 has its room withheld as well, for rule 2.
- A location that clearly names one grave is believed, even if that grave has a contradiction.
- Graves that reburials join are held back together, and saved in one request.
- A date in another style, such as 03/04/1890, or in the future, is a problem and is never guessed at.
- `3.`, `3,0` and `3e0` can't be read as a depth or a capacity, and `1890.0` can't as a date.
- An earlier burial lies deeper. Burials that neither dates nor depths put in order hold the grave.
- Two coffins were certainly together if neither can have left before the other came. That goes by
  their dates of burial and exhumation, and by a reburial's, which only says when one had gone by.
- A lowered coffin is taken to have been lowered as soon as those under it had gone, along with any
  that rest below it. One that was buried on it before then stays up, unless it has a depth too.
- A coffin that was lowered to a former one's recorded depth holds the grave until that's cleared.
- A former burial's depth can only take room away, and gives no count to a grave that has neither a
  count nor a probe.
- Dates of birth and death aren't used to tell who lay under whom.
- An exhumation needs a reburial or a `removed_to`. A reburial needs no date of exhumation.
- Names are compared without regard to case, Latin accents, punctuation, spacing or word order.
  Marks in other scripts count, and so do letters such as æ, ð and ħ. A reburial has to have the
  same name as the burial before it, and no other birth or death date.
- Two rows look alike if they have one name, no birth or death dates that differ, and either one of
  those in common or burial dates that could be the same. Both have to be marked as namesakes.
- A later run rewrites a saved grave only to add to it: a burial, a move or a fuller date. For any
  other difference, staff change one side to match the other, and that person isn't added elsewhere
  until they have.
- When the register doesn't bear out a saved person, a row that looks like theirs is held as them
  typed again, marked or not. But it isn't if the service has that row's id, in a grave or on the
  untraced list, and any of its person's rows is marked as a namesake.
- If the register gives a saved reburial to someone else, both people's graves are held back.
- Someone whom the service has as a former burial is never put back in the grave, even if it doesn't
  say where they went.
- The register decides the count of places in each grave that it has records of. An empty plot that
  only the service has keeps its count, but has its room withheld like any other.
- Room that's showing is withheld or corrected before anything else is sent, and withheld room is
  released last, so a run that stops partway has done the urgent part.
- If either server's list is incomplete, repeats an entry, visibly changes as it's read or has a
  page of over 16 MiB, nothing is saved.
- The two readings are compared by the text of their cells. So `1890` agrees with `"1890"`, and a
  missing cell with a null or empty one, but `3` doesn't with `3.0`.
- A grave that the service refuses is listed as a problem, and the run carries on. A room that it
  refuses is listed too, and the run stops once it has tried the other rooms of that step.
- A grave is listed with the first contradiction in its depths or capacity, so correcting that may
  show another.
- The findings' columns may be in any order, and other columns and empty rows are skipped. Spaces
  around a cell, and the case of a heading or of `untraced` and `probed`, don't matter. Places may
  end in a point and zeros. A blank subject, or a row that's not as long as the first, is malformed.
- A findings file that can't be read, or that `--report` would overwrite, also exits with 2.
- Each line of an unused finding is listed. One that a later finding replaces isn't unused.
- An untraced burial that's held with a grave, or that the service refuses, is unresolved.
- An untraced row with no burial date counts as buried on its finding's day, or on its date of death
  if that's later, for rule 12.
- While the grave that a listed person was traced to is held, their entry counts as an untraced
  burial, with its saved location and date. While their row is unclear and unresolved, room is
  withheld wherever the row's or the saved location could mean.
- Changes to the untraced list are sent before other graves. If one is refused, room is withheld
  wherever that request's new or saved locations could mean.
- A location that isn't text is saved on the list as its JSON, and half of a character as U+FFFD.
- A probe loses a place for a former burial too, unless it was made or had gone certainly before the
  probe's day. A resting burial with no date always takes a place.
- A probe replaces an empty plot's count, even with a higher one.
- A saved grave gets its probe's date in a run's first step, even if it's held or its room withheld.
- A missing probe holds no grave back. One that's rewritten meanwhile keeps the probe's date.
- An `--only` that two of the service's sections are spelled like exits with 2.
- Graves and untraced burials that reburials join wait together if one that the service lacks, or
  has to have rewritten, is outside the chosen sections. Those that are finished stay finished.
- A reburial into a section that isn't chosen holds the chosen grave, and the run exits with 1.
- Room that `--only` takes away in another section isn't listed.
- A listed person waits or not by their row's location. While they wait, their entry counts as an
  untraced burial, with its saved location and date. That alone isn't listed as a problem.
- The summary counts an untraced burial by its row's location, and not by its saved one.
- Outside the chosen sections, a saved grave still gets its probe's date, and one that's showing
  with no count gets its count. Someone who's both in a finished grave and on the list is taken off
  the list, for rule 11.
- Whatever the service refuses is listed, in any section.
