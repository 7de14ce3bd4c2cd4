# Notes

## Open questions
None.

## Rules that must always hold
1. Each person has exactly one current resting place, even if an accent was typed in only one of
   their rows.
2. A grave is never shown as having room while any record that might belong to it is unresolved,
   whatever the findings say.
3. Names and partial dates are copied without invented detail, and a depth order is never guessed.
4. A grave whose records contradict each other is held back whole, and staff are told why. That
   includes the depths of two coffins that were certainly in it together.
5. A later run adds the corrected graves and never repeats a finished one, however the last run
   ended.
6. Nobody is shown as removed from the cemetery, and no room is offered for it, on a `removed_to`
   that README.md calls a problem.
7. A grave never shows more room than is left above its top coffin, whether its count comes from the
   register or from a probe. If an untraced burial might be in it, it shows only room that was
   measured after that burial.
8. No value in a cell other than `id` stops the run. But a page that isn't sound JSON in UTF-8, or
   that repeats one of its own keys or a row's, does.
9. Nothing is sent unless two whole readings of the register agree.
10. No burial is ever both in a grave and on the untraced list, and none that was saved ends up in
    neither, however a run ends.
11. With `--only`, no burial is saved in a grave outside the chosen sections.
12. If the register and findings stay the same, and every run knows the same sections, any runs with
    `--only` and then a full run leave the same burials, and show the same room, as the full run
    alone.
13. No section or findings file that staff name is silently dropped.

## Other rules

### Reading the servers
- If either server's list is incomplete, repeats an entry, visibly changes as it's read or has a
  page of over 16 MiB, nothing is saved.
- The two readings are compared by the text of their cells. So `1890` agrees with `"1890"`, and a
  missing cell with a null or empty one, but `3` doesn't with `3.0`.

### Cells
- A date in another style, such as 03/04/1890, or in the future, is a problem.
- `3.`, `3,0` and `3e0` can't be read as a depth or a capacity, and `1890.0` can't as a date.

### Locations and sections
- A location such as `Section A`, `grave 12` or `A/12 or A/13` withholds room in the graves that it
  could mean. One that's blank, has a question mark or isn't understood withholds it in every grave.
  Those graves are still created, and the record is added to its own once it's corrected.
- `12a/b` also means `12a or 12b` as one side of an `or`. If the two letters are a section's name,
  as in `12, R.C.`, it's still unclear, and R.C./12 has its room withheld as well, for rule 2.
- A location that clearly names one grave is believed, even if that grave has a contradiction.
- Accents count in a section's name, so `Eglise 7` isn't understood if the section is Église.
- If the service has two sections that are spelled alike, such as `A` and `Section A`, a location in
  either is unclear, and an `--only` for either exits with 2.
- `--section "Sec A"`, with no full stop, is refused beside `A`, though a location may be typed so.
  `--section A` is also refused if the service has both A and A'. Only the first clash is named.

### People
- Two rows are one person only if one says that it's a reburial of the other. A reburial has to have
  the same name as the burial before it, and no other birth or death date.
- Two rows look alike if they have one name, no birth or death dates that differ, and either one of
  those in common or burial dates that could be the same. They're held until staff link them, or
  mark both as namesakes. A mark on any of a person's rows counts.
- Spacing doesn't count in a name. Marks in scripts other than Latin do, and so do letters such as
  æ, ð and ħ.
- An exhumation needs a reburial or a `removed_to`. A reburial needs no date of exhumation.
- Graves that reburials join are held back together, and saved in one request.

### Depths and room
- An earlier burial lies deeper. Burials that neither their dates nor their depths put in order hold
  the grave. Dates of birth and death aren't used to tell who lay under whom.
- Two coffins were certainly together if neither can have left before the other came. That goes by
  their dates of burial and exhumation, and by a reburial's, which only says when one had gone by.
- A grave is listed with the first contradiction in its depths or capacity, so correcting that may
  show another.
- A lowered coffin is taken to have been lowered as soon as those under it had gone, along with any
  that rest below it. One that was buried on it before then stays up, unless it has a depth too.
- A former burial's depth can only take room away, and gives no count to a grave that has neither a
  count nor a probe.
- The register decides the count of places in each grave that it has records of. An empty plot that
  only the service has keeps its count, but has its room withheld like any other.

### What's saved already
- A later run rewrites a saved grave only to add to it: a burial, a move or a fuller date. For any
  other difference, even a burial that was entered only in the new service, the grave is reported,
  its room is withheld and its burials are left alone. That person isn't added elsewhere until staff
  have changed one side to match the other.
- So a false removal that's already saved stays, despite rule 6, until staff correct both servers.
- If the register gives a saved reburial to someone else, both people's graves are held back.
- Someone whom the service has as a former burial is never put back in the grave, even if it doesn't
  say where they went.

### Sending
- Room that's showing is withheld or corrected before anything else is sent, and withheld room is
  released last, so a run that stops partway has done the urgent part.
- Changes to the untraced list are sent before other graves. If one is refused, its burials are
  unresolved, and room is withheld wherever that request's new or saved locations could mean.
- Whatever the service refuses is listed, in any section. After a refused grave, the run carries on.
  After a refused room, it stops once it has tried the other rooms of that step.

### Findings
- The findings' columns may be in any order, and other columns and empty rows are skipped. Spaces
  around a cell, and the case of a heading or of `untraced` and `probed`, don't matter. Places may
  end in a point and zeros. A blank subject, or a row that's not as long as the first, is malformed.
- A findings file that can't be read, or that `--report` would overwrite, exits with 2.
- Each line of an unused finding is listed. One that a later finding replaces isn't unused.

### Untraced burials
- An untraced burial that's held with a grave is unresolved.
- An untraced row with no burial date counts as buried on its date of death, if that's later than
  its finding's day, for rule 7.
- While the grave that a listed person was traced to is held, or while they wait for another
  section, their entry counts as an untraced burial, with its saved location and date. That alone
  isn't listed as a problem. While their row is unclear and unresolved, room is withheld wherever
  the row's or the saved location could mean.
- A location that isn't text is saved on the list as its JSON, and half of a character as U+FFFD.

### Probes
- A probe loses a place for a former burial too, unless it was made or had gone certainly before the
  probe's day. A resting burial with no date always takes a place.
- A probe replaces an empty plot's count, even with a higher one.
- A saved grave gets its probe's date in a run's first step, even if it's held, its room is withheld
  or its section isn't chosen.
- A missing probe holds no grave back. One that's rewritten meanwhile keeps the probe's date, and
  is sent withheld with the register's count. If it has none, but a former coffin has a depth, it's
  sent with any older probe's places, as far as that depth allows.

### With `--only`
- Graves and untraced burials that reburials join wait together if one that the service lacks, or
  has to have rewritten, is outside the chosen sections.
- Whether a listed person waits, and whether the summary counts them, goes by their row's location
  and not by their saved one.
- Outside the chosen sections, a grave that's showing with no count gets its count. Someone who's
  both in a finished grave there and on the list is taken off the list, for rule 10.
